#!/usr/bin/env python3
"""Runs the built program on README.md's example of several tubes, and on spoiled copies of it."""
from support import (IMPRECISE, README, SECOND, TIME_BITS, UNSTEADY, analyze, expect_alpha,
                     expect_close_events, expect_no_fit, expect_true_alpha, read_events,
                     run_readme_examples)

TUBES = "--tubes 0-13:4us,15:2.5us"

assert run_readme_examples(about_tubes=True) == 2
events = read_events("tmp/tubes.run")
ran = analyze(events, TUBES)
expect_true_alpha(ran)

# The pulser changes only its own line.
without_pulser = analyze((event for event in events if event >> 56 != 20), TUBES)
assert without_pulser.stdout == ran.stdout.replace("Tube 20: 15000 events, left out\n", "")


def tripped_halfway(tubes):
    return (e for e in events if e >> 56 not in tubes or e & TIME_BITS < 150 * SECOND)


# A tube that trips is named, if it has enough events. Otherwise the count rate gives it away.
SILENT = "tube 2 is silent for 150.000952294 s"
expect_no_fit(analyze(tripped_halfway([2]), TUBES), SILENT)
assert SILENT in README
expect_no_fit(analyze(tripped_halfway(range(7)), f"{TUBES} --start 149s --stop 151s"), UNSTEADY)

# The rest give a good answer without it.
expect_alpha(analyze(tripped_halfway([2]), "--tubes 0-1:4us,3-13:4us,15:2.5us"), "504.0 +/- 7.6")

# The range ends at half of 1 / alpha.
expect_no_fit(analyze(events, f"{TUBES} --start 220s --stop 222s", fit_to="1100us"), IMPRECISE)

# Tube 3's events are recorded twice.
doubled = (event for event in events for _ in range(2 if event >> 56 == 3 else 1))
ran = analyze(doubled, TUBES, fit_from="1ms")
expect_close_events(ran, "events of tube 3 are 0 us", "577.5 +/- 8.9")

# These are README.md's wrong alphas that pass, from a tube that slows and two that keep stopping.
slowed = (e for at, e in enumerate(events)
          if e >> 56 != 2 or e & TIME_BITS < 150 * SECOND or at % 10 == 0)
expect_alpha(analyze(slowed, TUBES), "496.5 +/- 7.3")
flickering = (e for e in events if e >> 56 > 1 or (e & TIME_BITS) % SECOND < SECOND // 2)
expect_alpha(analyze(flickering, TUBES), "468.1 +/- 6.9")
