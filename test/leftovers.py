#!/usr/bin/env python3
"""Tries commands that leave a process running, with the terminal still open."""
import os
import subprocess
from concurrent.futures import ThreadPoolExecutor


def run(script, *arguments):
    command = [os.environ["PROGRAM"], "bash", "-c", script, "bash", *arguments]
    done = subprocess.run(command, stdout=subprocess.PIPE, timeout=15)
    return done.returncode, [line[11:] for line in done.stdout.decode().splitlines()]


def try_all(check, cases):
    with ThreadPoolExecutor(4) as pool:
        list(pool.map(lambda case: check(*case), cases))


# It stops by itself once the terminal has closed.
CHATTER = """
import os, sys, time
try:
    while True:
        os.write(1, sys.argv[1].encode())
        time.sleep(float(sys.argv[2]))
except OSError:
    pass
"""


def ends_with_the_command(text, pause):
    script = 'trap "" HUP; echo built; python3 -c "$@" & sleep 0.5; exit 3'
    code, log = run(script, CHATTER, text, str(pause))
    assert (code, log[0]) == (3, "| built"), (text, pause, code, log[:3])


try_all(
    ends_with_the_command,
    [(text, pause) for text in [".", "more\n", "\r|"] for pause in [0, 0.0001, 0.002, 0.3]],
)
