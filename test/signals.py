#!/usr/bin/env python3
"""Sends real signals to the built program, and reads its log while the command runs."""
import os
import signal
import subprocess
import time


def start(script):
    return subprocess.Popen([os.environ["PROGRAM"], "sh", "-c", script], stdout=subprocess.PIPE)


def next_entry(process):
    return process.stdout.readline().decode()[11:].rstrip("\n")


def is_running(pid):
    try:
        with open(f"/proc/{pid}/stat") as stat:
            return stat.read().split()[2] != "Z"
    except (FileNotFoundError, ProcessLookupError):
        return False


def wait_until_gone(pid):
    while is_running(pid):
        time.sleep(0.05)


signal.alarm(50)  # A hang fails the test.

# sed buffers its output in a pipe, but here its line comes long before it ends.
process = start("(echo hello; sleep 40) | sed s/h/H/")
assert next_entry(process) == "| Hello"
process.send_signal(signal.SIGINT)
assert process.wait(10) == -signal.SIGINT

# A command that handles the signal has its last words logged, and its exit code passed on.
process = start("trap 'echo cleaning up; exit 7' TERM; sleep 40 & echo ready; wait")
assert next_entry(process) == "| ready"
process.terminate()
assert next_entry(process) == "| cleaning up"
assert process.wait(10) == 7

# The command doesn't outlive a wrapper that's killed, or one whose reader has gone.
process = start("echo $$; exec sleep 40")
pid = int(next_entry(process)[2:])
process.kill()
wait_until_gone(pid)

process = start("echo $$; exec yes")
pid = int(next_entry(process)[2:])
process.stdout.close()
assert process.wait(10) == 141
wait_until_gone(pid)

# That holds even if it ignores the request to stop.
process = start("trap '' TERM HUP; echo $$; while :; do echo y; sleep 0.1; done")
pid = int(next_entry(process)[2:])
process.stdout.close()
assert process.wait(10) == 141
wait_until_gone(pid)

# If nobody reads the log, one signal still ends the command, and a second ends the wrapper.
process = start("echo $$; exec yes")
pid = int(next_entry(process)[2:])
time.sleep(1)
process.terminate()
wait_until_gone(pid)
time.sleep(0.5)
process.terminate()
assert process.wait(10) == 125

# A slow reader loses nothing of a command that ended long before.
process = start("seq 5000")
time.sleep(2)
assert process.stdout.read().decode().split()[2::3] == [str(n) for n in range(1, 5001)]
assert process.wait(10) == 0
