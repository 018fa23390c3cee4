#!/usr/bin/env python3
"""Sends large outputs through a real terminal, and checks the whole log."""
import re

from harness import entries_for


def log_of(output, *options):
    return [re.sub(r" \(took \S+\)$", "", entry) for entry in entries_for(output, *options)]


def without_progress(log):
    """How many progress lines there are depends on the machine's speed, but it's never many."""
    assert sum(line.startswith("~") for line in log) <= 10
    return [line for line in log if not line.startswith("~")]


lines = [f"cc -c module{n % 1000}.c" for n in range(200_000)]
assert log_of("".join(line + "\n" for line in lines)) == ["| " + line for line in lines]

frames = "".join(f"\r\x1b[K{'⠋⠙⠹'[n % 3]} get {n / 2000:.1f}%" for n in range(200_001))
assert without_progress(log_of(frames)) == ["= ⠹ get 100.0%"]

above_a_bar = "".join(f"\x1b[K{line}\nBuilding {n + 1}/200000\r" for n, line in enumerate(lines))
expected = ["| " + line for line in lines] + ["= Building 200000/200000"]
assert without_progress(log_of(above_a_bar)) == expected

long_line = "word 12 " * 1_000_000 + "end"
assert without_progress(log_of(long_line + "\n")) == ["| " + long_line]

# A command that keeps advancing isn't stopped while unspin works through its output.
assert without_progress(log_of(above_a_bar, "--stall", "1s")) == expected
assert without_progress(log_of(long_line + "\n", "--stall", "1s")) == ["| " + long_line]

# --no-progress leaves out every progress line, however short the interval.
assert log_of(frames, "--no-progress", "-i", "1ms") == ["= ⠹ get 100.0%"]
assert log_of(above_a_bar, "--no-progress", "-i", "1ms") == expected
assert log_of(long_line + "\n", "--no-progress", "-i", "1ms") == ["| " + long_line]

for frame in ["\r\x1b[K{}", "\x1b[A\x1b[K{}\n"]:
    files = "".join(frame.format(f"reading f{n}.py") for n in range(100_000))
    log = without_progress(log_of(files))
    assert len(log) <= 5 and log[-1].endswith("reading f99999.py"), log

tallies = "a 0 errors " * 500_000 + "end"
assert without_progress(log_of(tallies + "\n")) == ["| " + tallies]
