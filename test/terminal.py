#!/usr/bin/env python3
"""Checks that no process waits for typing at its terminal, or is suspended for using it."""
import itertools
import sys
import time

from harness import run, try_all


def run_watched(*command):
    """A command that hangs is stopped, and gets the exit code 124."""
    return run("--stall", "3s", *command)


def log_of_quick_script(script):
    began = time.monotonic()
    code, log = run_watched("sh", "-c", script)
    assert code == 0 and time.monotonic() - began < 1, (script, code, log)
    return log


PROMPTS = ['timeout 10 sh -c "read x <{0}"; echo after', "stty sane <{0}; read x <{0}; echo after"]
for prompt in PROMPTS:
    # /dev/tty can't be opened, so a prompt there fails before it reads.
    *complaints, last = log_of_quick_script(prompt.format("/dev/tty"))
    assert complaints and all("/dev/tty" in line for line in complaints), complaints
    assert last == "| after"

    # /dev/stderr can, and a read of it finds the end of input.
    assert log_of_quick_script(prompt.format("/dev/stderr")) == ["| after"]

assert log_of_quick_script("timeout 10 stty -echo <&1; echo $?") == ["| 0"]

# What unspin types to end a read isn't echoed.
assert log_of_quick_script("stty echo -icanon min 9 <&1; sleep 0.2; echo after") == ["| after"]

# Any process, with any modes, and any way to reach the terminal

# Sets the modes, finds that /dev/tty can't be opened, and then reads to the end by another route, in
# several processes at once. A supervisor, as a shell is, says whether each ended or was suspended.
READERS = """
import errno, os, select, sys, termios, time
place, modes, route, way = sys.argv[1:]

def reach():
    if route.isdigit():
        return int(route)
    return os.open(os.ttyname(1) if route == "by name" else route, os.O_RDWR)

def expect_no_dev_tty():
    try:
        os.open("/dev/tty", os.O_RDWR)
    except OSError as error:
        assert error.errno == errno.ENXIO, error
    else:
        assert False, "/dev/tty was opened"

def set_modes(terminal):
    found = termios.tcgetattr(terminal)
    found[3] &= ~termios.ICANON
    if modes.startswith("lines"):
        found[3] |= termios.ICANON | termios.TOSTOP
    for which, value in {
        "lines": {},
        "lines with no EOF key": {termios.VEOF: 0},
        "lines with Ctrl-D to interrupt": {termios.VINTR: 4},
        "keys": {termios.VMIN: 1},
        "many keys": {termios.VMIN: 200},
        "no keys": {termios.VMIN: 0},
        "slow keys": {termios.VMIN: 0, termios.VTIME: 200},
    }[modes].items():
        found[6][which] = bytes([value])
    termios.tcsetattr(terminal, termios.TCSANOW, found)

def read_to_end():
    if place.endswith("group"):
        os.setpgid(0, 0)
    if modes != "as given":
        set_modes(1)
    expect_no_dev_tty()
    terminal = reach()
    try:
        if way == "when ready":
            select.select([terminal], [], [])
        data = b"".join(iter(lambda: os.read(terminal, 999), b""))
    except OSError:
        return
    # README.md allows these before the end, but only for a terminal that's opened again for keys.
    assert not (data.strip(b"\\0\\4") if "keys" in modes and not route.isdigit() else data), data

def start(work):
    pid = os.fork()
    if pid == 0:
        work()
        os._exit(0)
    return pid

def expect_end(pid):
    status = os.waitpid(pid, os.WUNTRACED)[1]
    if os.WIFSTOPPED(status):
        os.kill(pid, 9)
    assert status == 0, status

def supervise():
    if place.startswith("new session"):
        os.setsid()
        os.open(os.ttyname(1), os.O_RDWR)  # This would take a terminal that had no session.
    for pid in [start(read_to_end) for _ in range(3)]:
        expect_end(pid)

expect_end(start(supervise))
assert os.isatty(1) and os.isatty(2)
time.sleep(0.1)  # for any echo to reach the log
print("ended")
"""

PLACES = ["in place", "new group", "new session", "new session and group"]
MODES = [
    "as given", "lines", "lines with no EOF key", "lines with Ctrl-D to interrupt", "keys",
    "many keys", "no keys", "slow keys",
]
ROUTES = ["1", "2", "/dev/stderr", "by name"]
WAYS = ["at once", "when ready"]


def outcome(case):
    return case, run_watched(sys.executable, "-S", "-c", READERS, *case)


outcomes = try_all(outcome, itertools.product(PLACES, MODES, ROUTES, WAYS), at_once=8)
wrong = [(case, found) for case, found in outcomes if found != (0, ["| ended"])]
assert not wrong, (f"{len(wrong)} of {len(outcomes)} went wrong", wrong[0])
