#!/usr/bin/env python3
"""Tries commands that leave a process running, with the terminal still open."""
import os
import subprocess
import time
from concurrent.futures import ThreadPoolExecutor


def run(script, *arguments):
    command = [os.environ["PROGRAM"], "bash", "-c", script, "bash", *arguments]
    done = subprocess.run(command, stdout=subprocess.PIPE, timeout=15)
    return done.returncode, [line[11:] for line in done.stdout.decode().splitlines()]


def try_all(check, cases):
    with ThreadPoolExecutor(4) as pool:
        list(pool.map(lambda case: check(*case), cases))


# It stops by itself once the terminal has closed.
CHATTER = """
import os, sys, time
try:
    while True:
        os.write(1, sys.argv[1].encode())
        time.sleep(float(sys.argv[2]))
except OSError:
    pass
"""


def ends_with_the_command(text, pause):
    script = 'trap "" HUP; echo built; python3 -c "$@" & sleep 0.5; exit 3'
    code, log = run(script, CHATTER, text, str(pause))
    assert (code, log[0]) == (3, "| built"), (text, pause, code, log[:3])


try_all(
    ends_with_the_command,
    [(text, pause) for text in [".", "more\n", "\r|"] for pause in [0, 0.0001, 0.002, 0.3]],
)


def goes_on_as_without_unspin(n, start, ending):
    """The helper prints once the command has ended, and works on after unspin has."""
    helper = f"(while [ ! -e ended{n} ]; do sleep 0.01; done; sleep 0.05; echo late; {{}})"
    work = f"sleep 1; touch worked{n}"
    script = f"{start.format(helper.format(work))} sleep 0.1; touch ended{n}; {ending[0]}"
    assert run(script) == (ending[1], ["| late"]), script

    deadline = time.monotonic() + 15
    while not os.path.exists(f"worked{n}"):
        assert time.monotonic() < deadline, script
        time.sleep(0.05)


STARTS = ["{} &", "exec > >({});", "(true | {} &);"]
ENDINGS = [("exit 0", 0), ("exit 3", 3), ("kill -KILL $$", 137), ("kill -TERM $$", -15)]
cases = [(start, ending) for start in STARTS for ending in ENDINGS]
try_all(goes_on_as_without_unspin, [(n, *case) for n, case in enumerate(cases)])
