#!/usr/bin/env python3
"""Runs the built program on ten million events, in two million million gates of a nanosecond, and
compares the curve with one that's worked out in exact arithmetic."""
import array
from fractions import Fraction

from support import analyze

# Events come in simultaneous pairs, at a steady period, on a clock that started long before.
PAIRS, PERIOD, START = 5_000_000, 3 << 17, 1 << 62
SPAN = (PAIRS - 1) * PERIOD

timestamps = array.array("Q", bytes(16 * PAIRS))
timestamps[0::2] = timestamps[1::2] = array.array("Q", range(START, START + SPAN + 1, PERIOD))
ran = analyze(timestamps, "--dead-time 0", gate="1ns", fit_from="1ms", fit_to="1s")
assert ran.returncode == 1 and "no significant excess" in ran.stderr, ran

rows = [line.split() for line in ran.stdout.split("Y_fitted\n")[1].splitlines()]
assert len(rows) == SPAN.bit_length() - 1, ran.stdout
for level, row in enumerate(rows):
    width = 1 << level
    gates = SPAN // width
    pairs = -(-gates * width // PERIOD)

    # Every gate has the same number of pairs, or one more.
    fewest, fuller = divmod(pairs, gates)
    squares = 4 * ((gates - fuller) * fewest**2 + fuller * (fewest + 1) ** 2)
    mean = Fraction(2 * pairs, gates)
    excess = (squares - gates * mean**2) / (gates - 1) / mean - 1

    assert Fraction(row[0]) * 1000 == width and row[1:3] == [str(gates), str(2 * pairs)], row
    assert abs(Fraction(row[3]) - excess) < 1e-6, (row, float(excess))
