#!/usr/bin/env python3
"""Checks that background counts can't hide a run's lack of chains."""
import random

from support import IMPRECISE, SECOND, analyze, expect_no_fit
from simulate import Assembly, one_channel

# Ten hours of long, rare chains, with 200 unrelated counts a second.
HOURS_10 = 36_000
chains = one_channel(HOURS_10, Assembly(source=5, detection=3500, fission=3000), dead_time_ns=0)
random.seed(2)
background = (int(random.random() * (HOURS_10 * SECOND)) for _ in range(200 * HOURS_10))
mixed = sorted(time for own in (chains, background) for time in own if time < 10_000 * SECOND)

# These three minutes would give an alpha of 769 +/- 47, in place of 500.
expect_no_fit(analyze(mixed, "--dead-time 0 --start 162m --stop 165m"), IMPRECISE)
