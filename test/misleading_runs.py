#!/usr/bin/env python3
"""Runs the built program on full-size runs whose fits look good, but are far from their true alpha
of 500 per second."""
import array
import os
import pathlib
import random
import subprocess
import sys

SIMULATOR = (pathlib.Path(__file__).parent.parent / "tools/simulate.py").read_text()
TIME_BITS = (1 << 56) - 1
HALFWAY = 150 * 10**9
TUBES = "--tubes 0-13:4us,15:2.5us"


def simulate(*arguments, simulator=SIMULATOR):
    output = subprocess.check_output([sys.executable, "-c", simulator, *arguments])
    return array.array("Q", output)


def analyze(events, options, fit_from="16us", fit_to="50ms"):
    with open("misleading.run", "wb") as file:
        array.array("Q", events).tofile(file)
    options = f"--gate 4us --fit-from {fit_from} --fit-to {fit_to} {options}".split()
    command = [os.environ["PROGRAM"], "misleading.run", *options]
    return subprocess.run(command, capture_output=True, text=True)


def expect_refusal(ran, reason):
    assert ran.returncode == 1 and ran.stderr == f"feynman: no decay constant: {reason}\n", ran
    assert "alpha" not in ran.stdout and "Y_corrected" in ran.stdout, ran.stdout


def expect_caution(ran, events, alpha):
    caution = f"feynman: caution: two {events} apart, which is under half the dead time\n"
    assert ran.returncode == 0 and ran.stderr == caution and f"= {alpha} per s" in ran.stdout, ran


demo, tubes = simulate("300"), simulate("300", "--tubes")

# Every seventh event is lost from halfway, or else tubes 0 to 6 stop there.
UNSTEADY = "the count rate isn't steady, so take a shorter stretch or end the range lower"
fallen = (time for at, time in enumerate(demo) if time < HALFWAY or at % 7)
expect_refusal(analyze(fallen, "--dead-time 2us"), UNSTEADY)
tripped = (event for event in tubes if event >> 56 > 6 or event & TIME_BITS < HALFWAY)
expect_refusal(analyze(tripped, f"{TUBES} --start 149s --stop 151s"), UNSTEADY)

# The range ends at half of 1 / alpha.
IMPRECISE = "Y_infinity is less than ten times its error, so take a longer run or end the range higher"
expect_refusal(analyze(tubes, f"{TUBES} --start 220s --stop 222s", fit_to="1100us"), IMPRECISE)

# Ten hours of long, rare chains, with 200 unrelated counts a second. Three minutes have too few.
weak = SIMULATOR.replace("2000, 1000, 500", "5, 3500, 3000").replace("_NS = 2000", "_NS = 0")
random.seed(2)
background = (int(random.random() * 36e12) for _ in range(7_200_000))
mixed = sorted(time for own in (simulate("36000", simulator=weak), background) for time in own
               if time < 10**13)
expect_refusal(analyze(mixed, "--dead-time 0 --start 162m --stop 165m"), IMPRECISE)

# The dead time is five times too long, or else events are recorded twice.
ran = analyze(demo, "--dead-time 10us", fit_from="1ms")
expect_caution(ran, "events are 2 us", "556.1 +/- 8.7")
ran = analyze((time for time in demo for _ in range(2)), "--dead-time 2us", fit_from="2ms")
expect_caution(ran, "events are 0 us", "683 +/- 12")
doubled = (event for event in tubes for _ in range(2 if event >> 56 == 3 else 1))
expect_caution(analyze(doubled, TUBES, fit_from="1ms"), "events of tube 3 are 0 us", "577.5 +/- 8.9")
