#!/usr/bin/env python3
"""Checks that a line's time grows with its length, and no faster, whatever it's made of."""
import resource

from harness import entries_for

PIECES = [
    "word ", "a.b-c/", "12 ", "1.2,3:", "3/10 ", "45% ", "1.5 MB/s ", "a.c:3:15 ", "a: ", "⠋", "==> ",
    "界", "e\u0301", "'", "';", "error ", "0 errors ", "2 failed ", "failed=0 ", "errors: 1 ", "\tx",
    "1% error=0.5 ", "a: -1e-5/", "a=1.1x", "a=  1e+3kbits/s ", "1% err=2a ", "1 failed on page ",
]


def cpu_seconds():
    usage = resource.getrusage(resource.RUSAGE_CHILDREN)
    return usage.ru_utime + usage.ru_stime


def seconds_for(piece, count):
    line = piece * count + "end"
    before = cpu_seconds()
    assert entries_for(line + "\n")[-1] == f"| {line}", piece
    return cpu_seconds() - before


# 16 times the length would take 256 times as long, if the time grew with its square.
for piece in PIECES:
    short, long = seconds_for(piece, 10_000), seconds_for(piece, 160_000)
    assert long < 64 * short + 1, (piece, short, long)
