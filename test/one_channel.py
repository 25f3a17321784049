#!/usr/bin/env python3
"""Runs the built program on README.md's example of one channel, and on spoiled copies of it."""
from support import (SECOND, UNSTEADY, analyze, expect_alpha, expect_close_events, expect_no_fit,
                     read_events, run_readme_examples)
from simulate import DEAD_TIME_NS, counted

assert run_readme_examples(about_tubes=False) == 9
demo = read_events("tmp/demo.run")

# Every seventh event is lost from halfway.
fallen = (time for at, time in enumerate(demo) if time < 150 * SECOND or at % 7)
expect_no_fit(analyze(fallen, "--dead-time 2us"), UNSTEADY)

# The dead time is five times too long, or else every event is recorded twice.
ran = analyze(demo, "--dead-time 10us", fit_from="1ms")
expect_close_events(ran, "events are 2 us", "556.1 +/- 8.7")
ran = analyze((time for time in demo for _ in range(2)), "--dead-time 2us", fit_from="2ms")
expect_close_events(ran, "events are 0 us", "683 +/- 12")

# The rest are README.md's wrong alphas that pass, in its order. They keep its figures true.
interrupted = (time + time // SECOND * 20_000_000 for time in demo)
expect_alpha(analyze(interrupted, "--dead-time 2us"), "418.2 +/- 5.7")
fallen = (time for at, time in enumerate(demo) if time < 150 * SECOND or at % 15)
expect_alpha(analyze(fallen, "--dead-time 2us"), "490.4 +/- 7.6")
wavering = (time for at, time in enumerate(demo) if time // (10 * SECOND) % 2 == 0 or at % 7)
expect_alpha(analyze(wavering, "--dead-time 2us"), "420.7 +/- 8.3")
bursts = [(10 * burst + 5) * SECOND + 10_000 * at for burst in range(30) for at in range(100)]
noisy = (time for time, _ in counted(sorted([*demo, *bursts]), {0: DEAD_TIME_NS}))
expect_alpha(analyze(noisy, "--dead-time 2us"), "586 +/- 15")
expect_alpha(analyze(demo, "--dead-time 2.2us"), "517.9 +/- 7.6")
expect_alpha(analyze(demo, "--dead-time 4us", fit_from="512us"), "528.9 +/- 7.4")
doubled = (time for time in demo for _ in range(2))
expect_alpha(analyze(doubled, "--dead-time 0", fit_from="2ms"), "675 +/- 12")
