#!/usr/bin/env python3
"""Checks that no process waits for typing at the command's terminal, or is suspended for using it."""
import os
import subprocess
import time


def run(*command):
    """Returns the exit code and the log without its stamps. A command that hangs gets 124."""
    watched = [os.environ["PROGRAM"], "--stall", "3s", *command]
    done = subprocess.run(watched, stdin=subprocess.DEVNULL, stdout=subprocess.PIPE, timeout=20)
    return done.returncode, [line[11:] for line in done.stdout.decode().splitlines()]


def log_of_quick_script(script):
    began = time.monotonic()
    code, log = run("sh", "-c", script)
    assert code == 0 and time.monotonic() - began < 1, (script, code, log)
    return log


assert log_of_quick_script('timeout 10 sh -c "read x </dev/tty"; echo after')[-1] == "| after"
assert log_of_quick_script("stty sane </dev/tty; read x </dev/tty; echo after")[-1] == "| after"
assert log_of_quick_script("timeout 10 stty -echo <&1; echo $?") == ["| 0"]
