#!/usr/bin/env python3
"""Runs the built program on README.md's example of one channel, and on spoiled copies of it.

These checks share a script so that the run is simulated only once."""
import shutil

from support import (SECOND, UNSTEADY, analyze, expect_alpha, expect_bad_file, expect_close_events,
                     expect_no_fit, expect_true_alpha, feynman, read_events, run_readme_examples)
from add_pause import with_pause
from simulate import DEAD_TIME_NS, counted

DEAD_TIME = "--dead-time 2us"


def check_the_fit_is_right(demo):
    ran = analyze(demo, DEAD_TIME)
    expect_true_alpha(ran)
    assert "Fitted to 12 widths, from 16 to 32768 us" in ran.stdout, ran.stdout

    rows = [line.split()[4:] for line in ran.stdout.split("Y_fitted\n")[1].splitlines()]
    fitted = [list(map(float, row)) for row in rows if row[2] != "-"]
    assert len(fitted) == 12, ran.stdout
    assert all(abs(corrected - curve) < 3 * error for corrected, error, curve in fitted), ran.stdout


def check_a_narrow_range_is_refused(demo):
    reason = "the fitting range has fewer than three usable gate widths"
    expect_no_fit(analyze(demo, DEAD_TIME, fit_to="32us"), reason)


def check_a_wrong_dead_time_misses_a_point(demo):
    """It puts the narrow gates above the fitted curve, or below it."""
    for dead_time, errors in ("3us", 22.4), ("0", 50.4):
        reason = (f"the fitted curve misses the point at 16 us by {errors} errors, "
                  "so check the dead time and the fitting range")
        expect_no_fit(analyze(demo, f"--dead-time {dead_time}"), reason)


def check_a_stretch_matches_a_file_cut_by_hand():
    paused = read_events("tmp/paused.run")
    for part, stretch in ((paused[:594182], "--stop 149.999366225s"),
                          (paused[594182:], "--start 449.999721435s")):
        cut, chosen = analyze(part, DEAD_TIME), feynman("tmp/paused.run", f"{DEAD_TIME} {stretch}")
        assert cut.returncode == 0 and chosen.stdout == cut.stdout, (cut, chosen)


def check_a_stray_first_event_is_a_pause(demo):
    reason = "the run has a pause of 3600.000115242 s after event 1, at 0 s"
    expect_no_fit(analyze(with_pause(demo, 1, 3600), DEAD_TIME), reason)


def check_late_disorder_is_found(demo):
    reason = f"event {len(demo) + 1} is earlier than the one before it"
    for extra in demo[:1], demo:
        expect_bad_file(analyze(demo + extra, DEAD_TIME), reason)


def check_a_name_in_latin_1_is_opened():
    shutil.copy("tmp/demo.run", b"r\xe9acteur.run")
    expect_true_alpha(feynman(b"r\xe9acteur.run", DEAD_TIME))


def check_a_fall_in_the_count_rate_is_refused(demo):
    fallen = (time for at, time in enumerate(demo) if time < 150 * SECOND or at % 7)
    expect_no_fit(analyze(fallen, DEAD_TIME), UNSTEADY)


def check_close_events_get_a_caution(demo):
    """The dead time is five times too long, or else every event is recorded twice."""
    ran = analyze(demo, "--dead-time 10us", fit_from="1ms")
    expect_close_events(ran, "events are 2 us", "556.1 +/- 8.7")
    ran = analyze((time for time in demo for _ in range(2)), DEAD_TIME, fit_from="2ms")
    expect_close_events(ran, "events are 0 us", "683 +/- 12")


def check_the_known_limits(demo):
    """These are README.md's wrong alphas that pass, in its order. This keeps its figures true."""
    interrupted = (time + time // SECOND * 20_000_000 for time in demo)
    expect_alpha(analyze(interrupted, DEAD_TIME), "418.2 +/- 5.7")
    fallen = (time for at, time in enumerate(demo) if time < 150 * SECOND or at % 15)
    expect_alpha(analyze(fallen, DEAD_TIME), "490.4 +/- 7.6")
    wavering = (time for at, time in enumerate(demo) if time // (10 * SECOND) % 2 == 0 or at % 7)
    expect_alpha(analyze(wavering, DEAD_TIME), "420.7 +/- 8.3")
    bursts = [(10 * burst + 5) * SECOND + 10_000 * at for burst in range(30) for at in range(100)]
    noisy = (time for time, _ in counted(sorted([*demo, *bursts]), {0: DEAD_TIME_NS}))
    expect_alpha(analyze(noisy, DEAD_TIME), "586 +/- 15")
    expect_alpha(analyze(demo, "--dead-time 2.2us"), "517.9 +/- 7.6")
    expect_alpha(analyze(demo, "--dead-time 4us", fit_from="512us"), "528.9 +/- 7.4")
    doubled = (time for time in demo for _ in range(2))
    expect_alpha(analyze(doubled, "--dead-time 0", fit_from="2ms"), "675 +/- 12")


assert run_readme_examples(about_tubes=False) == 9
example = read_events("tmp/demo.run")
check_the_fit_is_right(example)
check_a_narrow_range_is_refused(example)
check_a_wrong_dead_time_misses_a_point(example)
check_a_stretch_matches_a_file_cut_by_hand()
check_a_stray_first_event_is_a_pause(example)
check_late_disorder_is_found(example)
check_a_name_in_latin_1_is_opened()
check_a_fall_in_the_count_rate_is_refused(example)
check_close_events_get_a_caution(example)
check_the_known_limits(example)
