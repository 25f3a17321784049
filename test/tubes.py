#!/usr/bin/env python3
"""Runs the built program on README.md's example of several tubes, and on a long file of all 256."""
import array
import os
import pathlib
import re
import subprocess
import sys

PROJECT = pathlib.Path(__file__).parent.parent
TIME_BITS = (1 << 56) - 1


def feynman(*arguments):
    return subprocess.run([os.environ["PROGRAM"], *arguments], capture_output=True, text=True)


def analyze(events, options):
    with open("tubes.run", "wb") as file:
        array.array("Q", events).tofile(file)
    return feynman("tubes.run", *options)


# The example prints what README.md shows, where "..." stands for some lines.
readme = (PROJECT / "README.md").read_text()
example = r"    python3 (.*) > tmp/tubes.run\n    tmp/main tmp/tubes.run (.*)\n\n```\n((?s:.*?))```"
simulate, options, shown = re.search(example, readme).groups()
options = options.split()
events = array.array("Q", subprocess.check_output([sys.executable, *simulate.split()], cwd=PROJECT))
ran = analyze(events, options)
assert ran.returncode == 0 and not ran.stderr, ran
assert re.fullmatch("(?s:.*)".join(map(re.escape, shown.split("...\n"))), ran.stdout), ran.stdout

alpha, error = map(float, re.search(r"^alpha += (\S+) \+/- (\S+)", ran.stdout, re.M).groups())
assert error < 10 and abs(alpha - 500) < 3 * error, ran.stdout

# The pulser changes only its own line.
without_pulser = analyze((event for event in events if event >> 56 != 20), options)
assert without_pulser.stdout == ran.stdout.replace("Tube 20: 15000 events, left out\n", "")

# Tube 2 trips halfway.
ran = analyze((e for e in events if e >> 56 != 2 or e & TIME_BITS < 150 * 10**9), options)
assert ran.returncode == 1 and "alpha" not in ran.stdout, ran
assert "tube 2 is silent for 150.000952294 s" in ran.stderr and ran.stderr in readme, ran.stderr

# Five million events, from tubes that take turns each microsecond, up to the clock's last tick.
TURNS = 20_000
START = TIME_BITS - 1000 * (256 * TURNS - 1)
events = (at % 256 << 56 | START + 1000 * at for at in range(256 * TURNS))
ran = analyze(events, "--gate 1ns --tubes 1-255:128us --fit-from 1ms --fit-to 1s".split())
lines = ran.stdout.splitlines()
assert ran.returncode == 1 and lines[0].startswith("5100000 events in 5.119998 s"), ran
assert lines[1] == "The detector was dead for 50.000% of the time", lines[1]
assert lines[2:259] == [
    "Tube 0: 20000 events, left out",
    *(f"Tube {n}: 20000 events, dead for 50.000%, shortest interval 256 us" for n in range(1, 256)),
    "",
], ran.stdout
