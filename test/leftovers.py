#!/usr/bin/env python3
"""Tries commands that leave a process running, with the terminal still open."""
import os
import time

from harness import run, try_all

# It stops by itself once the terminal has closed.
CHATTER = """
import os, sys, time
try:
    while True:
        os.write(1, sys.argv[1].encode())
        time.sleep(float(sys.argv[2]))
except OSError:
    pass
"""


def ends_with_the_command(case):
    text, pause = case
    script = 'trap "" HUP; echo built; python3 -c "$@" & sleep 0.5; exit 3'
    code, log = run("bash", "-c", script, "bash", CHATTER, text, str(pause), timeout=15)
    assert (code, log[0]) == (3, "| built"), (text, pause, code, log[:3])


try_all(
    ends_with_the_command,
    [(text, pause) for text in [".", "more\n", "\r|"] for pause in [0, 0.0001, 0.002, 0.3]],
)


def goes_on_as_without_unspin(case):
    """The helper prints once the command has ended, and works on after unspin has."""
    n, (start, ending) = case
    helper = f"(while [ ! -e ended{n} ]; do sleep 0.01; done; sleep 0.05; echo late; {{}})"
    work = f"sleep 1; touch worked{n}"
    script = f"{start.format(helper.format(work))} sleep 0.1; touch ended{n}; {ending[0]}"
    assert run("bash", "-c", script, timeout=15) == (ending[1], ["| late"]), script

    deadline = time.monotonic() + 15
    while not os.path.exists(f"worked{n}"):
        assert time.monotonic() < deadline, script
        time.sleep(0.05)


STARTS = ["{} &", "exec > >({});", "(true | {} &);"]
ENDINGS = [("exit 0", 0), ("exit 3", 3), ("kill -KILL $$", 137), ("kill -TERM $$", -15)]
cases = [(start, ending) for start in STARTS for ending in ENDINGS]
try_all(goes_on_as_without_unspin, enumerate(cases))
