"""Runs the built program and reads its log, for the scripts here. An entry is a line of the log
without its stamp."""
import os
import subprocess
from concurrent.futures import ThreadPoolExecutor

PROGRAM = os.environ["PROGRAM"]
STREAMS = {"stdin": subprocess.DEVNULL, "stdout": subprocess.PIPE}


def entries(log):
    assert log.endswith(b"\n") or not log, log[-500:]
    return [line.split(" ", 1)[1] for line in log.decode().splitlines()]


def run(*arguments, timeout=20, **options):
    """Returns the exit code and the entries."""
    done = subprocess.run([PROGRAM, *arguments], timeout=timeout, **STREAMS, **options)
    return done.returncode, entries(done.stdout)


def entries_for(output, *options):
    """Returns the entries for a command that prints this all at once."""
    with open("output", "w", encoding="utf-8") as file:
        file.write(output)
    code, log = run(*options, "cat", "output", timeout=50)
    expect(code, 0)
    return log


def start(*arguments):
    """Nothing limits the time of what this starts, so a script that calls it sets an alarm."""
    return subprocess.Popen([PROGRAM, *arguments], **STREAMS)


def next_entry(process):
    return entries(process.stdout.readline())[0]


def finish(process):
    """Returns the exit code and the entries that haven't been read yet."""
    log = entries(process.stdout.read())
    return process.wait(10), log


def state_of(pid):
    """Returns a process's state, such as "S" or "Z", or else "gone"."""
    try:
        with open(f"/proc/{pid}/stat") as stat:
            return stat.read().split()[2]
    except (FileNotFoundError, ProcessLookupError):
        return "gone"


def text_of(path):
    with open(path, encoding="utf-8") as file:
        return file.read()


def expect(found, expected):
    assert found == expected, (str(found)[:500], str(expected)[:500])


def try_all(check, cases, at_once=4):
    """Returns what the check gives for each case."""
    with ThreadPoolExecutor(at_once) as pool:
        return list(pool.map(check, cases))
