#!/usr/bin/env python3
"""Runs the built program on README.md's example of one channel, and on spoiled copies of it."""
from support import SECOND, UNSTEADY, analyze, expect_close_events, expect_no_fit
from simulate import one_channel

demo = one_channel(300)

# Every seventh event is lost from halfway.
fallen = (time for at, time in enumerate(demo) if time < 150 * SECOND or at % 7)
expect_no_fit(analyze(fallen, "--dead-time 2us"), UNSTEADY)

# The dead time is five times too long, or else every event is recorded twice.
ran = analyze(demo, "--dead-time 10us", fit_from="1ms")
expect_close_events(ran, "events are 2 us", "556.1 +/- 8.7")
ran = analyze((time for time in demo for _ in range(2)), "--dead-time 2us", fit_from="2ms")
expect_close_events(ran, "events are 0 us", "683 +/- 12")
