#!/usr/bin/env python3
"""Tries --stall and --heartbeat on real commands, with real signals and slow readers."""
import os
import re
import signal
import time

from harness import expect, finish, next_entry, start, state_of, text_of, try_all

STOPPING = "* stopping (idle for 1s)"


def watch(script, options="--stall 1s"):
    return start(*options.split(), "bash", "-c", script)


def outcome(process):
    """Returns the exit code and the entries, without the tenths of their durations."""
    code, log = finish(process)
    return code, [re.sub(r"\.\ds\)", "s)", entry) for entry in log]


def a_stopped_commands_last_words_are_logged():
    script = "trap 'echo; echo cleaning up; exit 0' TERM; printf 'Continue? [y/N] '; sleep 30 & wait"
    log = [f"{STOPPING}: Continue? [y/N]", "| Continue? [y/N]", "| cleaning up"]
    expect(outcome(watch(script)), (124, log))


def a_command_that_ignores_the_signal_is_killed_with_its_group():
    began = time.monotonic()
    expect(outcome(watch("trap '' TERM; sleep 30 & echo $! > ignoring; wait")), (124, [STOPPING]))
    assert 3 <= time.monotonic() - began < 5
    time.sleep(0.2)
    assert state_of(int(text_of("ignoring"))) in ("gone", "Z")


def the_rest_of_its_group_is_spared_if_the_command_ends_in_time():
    began = time.monotonic()
    script = '(trap "" TERM; sleep 4; touch spared) & sleep 30'
    expect(outcome(start("--stall", "1s", "sh", "-c", script)), (124, [STOPPING]))
    assert time.monotonic() - began < 3
    while not os.path.exists("spared"):
        assert time.monotonic() - began < 10
        time.sleep(0.05)


def a_late_advance_does_not_call_off_the_stop():
    script = "trap 'for n in $(seq 99); do echo on; sleep 0.2; done' TERM; sleep 30 & wait"
    code, log = outcome(watch(script))
    expect((code, log[0], set(log[1:])), (124, STOPPING, {"| on"}))
    assert len(log) <= 12


def a_suspended_command_is_stopped_and_may_clean_up():
    expect(outcome(watch("sleep 0.2; kill -STOP $$; sleep 30")), (124, [STOPPING]))
    script = "trap 'echo bye; exit' TERM; sleep 0.2; kill -STOP $PPID $$; sleep 30"
    expect(outcome(watch(script)), (124, [STOPPING, "| bye"]))


def a_command_that_has_closed_its_output_is_stopped():
    expect(outcome(watch("exec sleep 30 >&- 2>&-")), (124, [STOPPING]))


def a_command_that_ends_in_time_keeps_its_code_though_it_leaves_the_terminal_open():
    expect(outcome(watch("sleep 3 & sleep 0.7; exit 3")), (3, []))


def a_slow_reader_is_not_the_commands_fault():
    process = watch("seq 200000", "--stall 1s --heartbeat 1s")
    time.sleep(3)
    expect(outcome(process), (0, [f"| {n}" for n in range(1, 200_001)]))


def time_that_unspin_is_suspended_is_not_idle_time():
    process = watch("echo start; sleep 3.4; echo end")
    next_entry(process)
    process.send_signal(signal.SIGSTOP)
    time.sleep(3)
    process.send_signal(signal.SIGCONT)
    expect(outcome(process), (0, ["| end"]))


def a_stuck_reader_does_not_put_off_the_kill():
    script = "echo $$ > flooding; trap 'exec yes' TERM; sleep 30 & wait"
    process = watch(script)
    time.sleep(5)
    expect(state_of(int(text_of("flooding"))), "gone")
    code, log = outcome(process)
    expect((code, log[0]), (124, STOPPING))


def a_flood_of_spinner_frames_is_idle():
    code, log = outcome(watch(r"""yes $'\r| a\r/ a' | tr -d '\n'"""))
    expect((code, [line[0] for line in log]), (124, ["*", "="]))


def heartbeats_come_while_the_command_runs():
    process = watch("sleep 30", "--heartbeat 1s")
    for seconds in "12":
        assert next_entry(process).startswith(f"* still running (idle for {seconds}.")
    process.terminate()
    expect(process.wait(), -signal.SIGTERM)


CHECKS = [
    a_stopped_commands_last_words_are_logged,
    a_command_that_ignores_the_signal_is_killed_with_its_group,
    the_rest_of_its_group_is_spared_if_the_command_ends_in_time,
    a_late_advance_does_not_call_off_the_stop,
    a_suspended_command_is_stopped_and_may_clean_up,
    a_command_that_has_closed_its_output_is_stopped,
    a_command_that_ends_in_time_keeps_its_code_though_it_leaves_the_terminal_open,
    a_slow_reader_is_not_the_commands_fault,
    time_that_unspin_is_suspended_is_not_idle_time,
    a_stuck_reader_does_not_put_off_the_kill,
    heartbeats_come_while_the_command_runs,
]

signal.alarm(55)  # A hang fails the test.
try_all(lambda check: check(), CHECKS)
a_flood_of_spinner_frames_is_idle()  # alone, since it keeps several cores busy
