#!/usr/bin/env python3
"""Tries --stall and --heartbeat on real commands, with real signals and slow readers."""
import os
import re
import signal
import subprocess
import time
from concurrent.futures import ThreadPoolExecutor

STOPPING = "* stopping (idle for 1s)"


def start(script, options="--stall 1s"):
    command = [os.environ["PROGRAM"], *options.split(), "bash", "-c", script]
    return subprocess.Popen(command, stdout=subprocess.PIPE, stdin=subprocess.DEVNULL)


def finish(process):
    """Returns the exit code and the log, without its stamps or the tenths of its durations."""
    lines = process.stdout.read().decode().splitlines()
    return process.wait(), [re.sub(r"\.\ds\)", "s)", line[11:]) for line in lines]


def expect(found, expected):
    assert found == expected, (str(found)[:500], str(expected)[:500])


def state_of(pid_file):
    try:
        with open(pid_file) as pid, open(f"/proc/{pid.read().strip()}/stat") as stat:
            return stat.read().split()[2]
    except (FileNotFoundError, ProcessLookupError):
        return "gone"


def last_words_are_logged():
    script = "trap 'echo; echo cleaning up; exit 0' TERM; printf 'Continue? [y/N] '; sleep 30 & wait"
    log = [f"{STOPPING}: Continue? [y/N]", "| Continue? [y/N]", "| cleaning up"]
    expect(finish(start(script)), (124, log))


def one_that_ignores_the_signal_is_killed_with_its_group():
    began = time.monotonic()
    expect(finish(start("trap '' TERM; sleep 30 & echo $! > ignoring; wait")), (124, [STOPPING]))
    assert 3 <= time.monotonic() - began < 5
    time.sleep(0.2)
    assert state_of("ignoring") in ("gone", "Z")


def a_late_advance_does_not_save_it():
    script = "trap 'for n in $(seq 99); do echo on; sleep 0.2; done' TERM; sleep 30 & wait"
    code, log = finish(start(script))
    expect((code, log[0], set(log[1:])), (124, STOPPING, {"| on"}))
    assert len(log) <= 12


def a_suspended_one_is_stopped_and_may_clean_up():
    expect(finish(start("sleep 0.2; kill -STOP $$; sleep 30")), (124, [STOPPING]))
    script = "trap 'echo bye; exit' TERM; sleep 0.2; kill -STOP $PPID $$; sleep 30"
    expect(finish(start(script)), (124, [STOPPING, "| bye"]))


def one_that_has_closed_its_output_is_stopped():
    expect(finish(start("exec sleep 30 >&- 2>&-")), (124, [STOPPING]))


def one_that_ends_in_time_keeps_its_code_though_it_leaves_the_terminal_open():
    expect(finish(start("sleep 3 & sleep 0.7; exit 3")), (3, []))


def a_slow_reader_is_not_the_commands_fault():
    process = start("seq 200000", "--stall 1s --heartbeat 1s")
    time.sleep(3)
    expect(finish(process), (0, [f"| {n}" for n in range(1, 200_001)]))


def nor_is_a_suspension():
    process = start("echo start; sleep 3.4; echo end")
    process.stdout.readline()
    process.send_signal(signal.SIGSTOP)
    time.sleep(3)
    process.send_signal(signal.SIGCONT)
    expect(finish(process), (0, ["| end"]))


def a_stuck_reader_does_not_put_off_the_kill():
    script = "echo $$ > flooding; trap 'exec yes' TERM; sleep 30 & wait"
    process = start(script)
    time.sleep(5)
    expect(state_of("flooding"), "gone")
    code, log = finish(process)
    expect((code, log[0]), (124, STOPPING))


def a_flood_of_spinner_frames_is_idle():
    code, log = finish(start(r"""yes $'\r| a\r/ a' | tr -d '\n'"""))
    expect((code, [line[0] for line in log]), (124, ["*", "="]))


def heartbeats_come_while_the_command_runs():
    process = start("sleep 30", "--heartbeat 1s")
    for seconds in "12":
        assert f" * still running (idle for {seconds}." in process.stdout.readline().decode()
    process.terminate()
    expect(process.wait(), -signal.SIGTERM)


CHECKS = [
    last_words_are_logged,
    one_that_ignores_the_signal_is_killed_with_its_group,
    a_late_advance_does_not_save_it,
    a_suspended_one_is_stopped_and_may_clean_up,
    one_that_has_closed_its_output_is_stopped,
    one_that_ends_in_time_keeps_its_code_though_it_leaves_the_terminal_open,
    a_slow_reader_is_not_the_commands_fault,
    nor_is_a_suspension,
    a_stuck_reader_does_not_put_off_the_kill,
    heartbeats_come_while_the_command_runs,
]

signal.alarm(55)  # A hang fails the test.
with ThreadPoolExecutor(4) as pool:
    list(pool.map(lambda check: check(), CHECKS))
a_flood_of_spinner_frames_is_idle()  # alone, since it keeps several cores busy
