#!/usr/bin/env python3
"""Sends real signals to the built program, and reads its log while the command runs."""
import signal
import time

from harness import expect, finish, next_entry, start, state_of


def start_script(script):
    return start("sh", "-c", script)


def pid_from(process):
    return int(next_entry(process).removeprefix("| "))


def wait_until_gone(pid):
    while state_of(pid) not in ("gone", "Z"):
        time.sleep(0.05)


signal.alarm(50)  # A hang fails the test.

# sed buffers its output in a pipe, but here its line comes long before it ends.
process = start_script("(echo hello; sleep 40) | sed s/h/H/")
assert next_entry(process) == "| Hello"
process.send_signal(signal.SIGINT)
assert process.wait(10) == -signal.SIGINT

# A command that handles the signal has its last words logged, and its exit code passed on.
process = start_script("trap 'echo cleaning up; exit 7' TERM; sleep 40 & echo ready; wait")
assert next_entry(process) == "| ready"
process.terminate()
assert next_entry(process) == "| cleaning up"
assert process.wait(10) == 7

# The same goes for each other signal that's passed on.
for name in ["USR1", "USR2", "QUIT", "HUP"]:
    process = start_script(f'trap "echo got it; exit 7" {name}; echo ready; sleep 5 & wait')
    assert next_entry(process) == "| ready"
    process.send_signal(signal.Signals[f"SIG{name}"])
    code, log = finish(process)
    expect((code, log[-1]), (7, "| got it"))

# The command doesn't outlive a wrapper that's killed, or one whose reader has gone.
process = start_script("echo $$; exec sleep 40")
pid = pid_from(process)
process.kill()
wait_until_gone(pid)

process = start_script("echo $$; exec yes")
pid = pid_from(process)
process.stdout.close()
assert process.wait(10) == 141
wait_until_gone(pid)

# That holds even if it ignores the request to stop.
process = start_script("trap '' TERM HUP; echo $$; while :; do echo y; sleep 0.1; done")
pid = pid_from(process)
process.stdout.close()
assert process.wait(10) == 141
wait_until_gone(pid)

# If nobody reads the log, one signal still ends the command, and a second ends the wrapper.
process = start_script("echo $$; exec yes")
pid = pid_from(process)
time.sleep(1)
process.terminate()
wait_until_gone(pid)
time.sleep(0.5)
process.terminate()
assert process.wait(10) == 125

# A slow reader loses nothing of a command that ended long before.
process = start_script("seq 5000")
time.sleep(2)
expect(finish(process), (0, [f"| {n}" for n in range(1, 5001)]))
