#!/usr/bin/env python3
"""Runs the built program on five million events from all 256 tubes."""
from support import TIME_BITS, analyze

# The tubes take turns each microsecond, up to the clock's last tick.
TURNS = 20_000
START = TIME_BITS - 1000 * (256 * TURNS - 1)
events = (at % 256 << 56 | START + 1000 * at for at in range(256 * TURNS))
ran = analyze(events, "--tubes 1-255:128us", gate="1ns", fit_from="1ms", fit_to="1s")
lines = ran.stdout.splitlines()
assert ran.returncode == 1 and lines[0].startswith("5100000 events in 5.119998 s"), ran
assert lines[1] == "The detector was dead for 50.000% of the time", lines[1]
assert lines[2:259] == [
    "Tube 0: 20000 events, left out",
    *(f"Tube {n}: 20000 events, dead for 50.000%, shortest interval 256 us" for n in range(1, 256)),
    "",
], ran.stdout
