#!/usr/bin/env python3
"""Runs the built program on README.md's example of several tubes, and on spoiled copies of it."""
import array
import re
import subprocess
import sys

from support import (IMPRECISE, PROJECT, SECOND, TIME_BITS, UNSTEADY, analyze, expect_close_events,
                     expect_no_fit, expect_true_alpha)

TUBES = "--tubes 0-13:4us,15:2.5us"

# The example prints what README.md shows, where "..." stands for some lines.
readme = (PROJECT / "README.md").read_text()
example = r"    python3 (.*) > tmp/tubes.run\n    tmp/main tmp/tubes.run (.*)\n\n```\n((?s:.*?))```"
simulate, options, shown = re.search(example, readme).groups()
events = array.array("Q", subprocess.check_output([sys.executable, *simulate.split()], cwd=PROJECT))
ran = analyze(events, options)
expect_true_alpha(ran)
assert re.fullmatch("(?s:.*)".join(map(re.escape, shown.split("...\n"))), ran.stdout), ran.stdout

# The pulser changes only its own line.
without_pulser = analyze((event for event in events if event >> 56 != 20), TUBES)
assert without_pulser.stdout == ran.stdout.replace("Tube 20: 15000 events, left out\n", "")


def tripped_halfway(tubes):
    return (e for e in events if e >> 56 not in tubes or e & TIME_BITS < 150 * SECOND)


# A tube that trips is named, if it has enough events. Otherwise the count rate gives it away.
ran = analyze(tripped_halfway([2]), TUBES)
expect_no_fit(ran, "tube 2 is silent for 150.000952294 s")
assert ran.stderr in readme, ran.stderr
expect_no_fit(analyze(tripped_halfway(range(7)), f"{TUBES} --start 149s --stop 151s"), UNSTEADY)

# The range ends at half of 1 / alpha.
expect_no_fit(analyze(events, f"{TUBES} --start 220s --stop 222s", fit_to="1100us"), IMPRECISE)

# Tube 3's events are recorded twice.
doubled = (event for event in events for _ in range(2 if event >> 56 == 3 else 1))
ran = analyze(doubled, TUBES, fit_from="1ms")
expect_close_events(ran, "events of tube 3 are 0 us", "577.5 +/- 8.9")
