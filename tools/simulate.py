"""Writes a simulated run to standard output: simulate.py SECONDS [--tubes] > FILE

The assembly's decay constant is 500 per second, its Y_infinity is 4, and the detector counts about
4,000 events a second with a dead time of 2 microseconds.

With --tubes, each neutron reaches one of 15 tubes. Tubes 0 to 13 are dead for 4 microseconds, and
tube 15 for 2.5. There's also a pulser on tube 20, which fires 50 times a second.
"""
import array
import random
import sys
from typing import NamedTuple


class Assembly(NamedTuple):
    """Rates per second. Each neutron is detected, or causes a fission that frees two."""

    source: float
    detection: float
    fission: float


EXAMPLE = Assembly(source=2000, detection=1000, fission=500)
DEAD_TIME_NS = 2000
TUBE_DEAD_TIMES_NS = {**dict.fromkeys(range(14), 4000), 15: 2500}
PULSER, PULSER_PERIOD_NS = 20, 20_000_000


def arrivals(assembly, duration):
    removal = assembly.detection + assembly.fission
    now = -0.1  # Chains are already under way when the run starts.
    while now < duration:
        now += random.expovariate(assembly.source)
        births = [now]
        while births:
            end = births.pop() + random.expovariate(removal)
            if random.random() * removal < assembly.fission:
                births += [end, end]
            elif 0 <= end < duration:
                yield int(end * 1e9)


def counted(times, dead_times):
    """Gives each neutron to any tube, and yields the (time, tube) of those that find it live."""
    tubes = list(dead_times)
    live_at = dict.fromkeys(tubes, 0)
    for time in times:
        tube = random.choice(tubes)
        if time >= live_at[tube]:
            yield time, tube
            live_at[tube] = time + dead_times[tube]


def one_channel(duration, assembly=EXAMPLE, dead_time_ns=DEAD_TIME_NS):
    """Returns the timestamps that a whole detector records in this many seconds."""
    random.seed(1)
    times = sorted(arrivals(assembly, duration))
    return array.array("Q", (time for time, _ in counted(times, {0: dead_time_ns})))


def with_tubes(duration):
    """Returns the events that the tubes and the pulser record in this many seconds."""
    random.seed(1)
    times = sorted(arrivals(EXAMPLE, duration))
    pulses = [(time, PULSER) for time in range(0, int(duration * 1e9), PULSER_PERIOD_NS)]
    events = sorted([*counted(times, TUBE_DEAD_TIMES_NS), *pulses])
    return array.array("Q", (tube << 56 | time for time, tube in events))


if __name__ == "__main__":
    if len(sys.argv) < 2 or sys.argv[2:] not in ([], ["--tubes"]):
        sys.exit(__doc__)
    record = with_tubes if sys.argv[2:] else one_channel
    record(float(sys.argv[1])).tofile(sys.stdout.buffer)
