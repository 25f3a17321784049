"""Writes a simulated run to standard output: simulate.py SECONDS > FILE

The assembly's decay constant is 500 per second, its Y_infinity is 4, and the detector counts about
4,000 events a second with a dead time of 2 microseconds.
"""
import random
import struct
import sys

# Rates per second. Each neutron is detected, or causes a fission that frees two.
SOURCE, DETECTION, FISSION = 2000, 1000, 500
DEAD_TIME_NS = 2000


def arrivals(duration):
    now = -0.1  # Chains are already under way when the run starts.
    while now < duration:
        now += random.expovariate(SOURCE)
        births = [now]
        while births:
            end = births.pop() + random.expovariate(DETECTION + FISSION)
            if random.random() * (DETECTION + FISSION) < FISSION:
                births += [end, end]
            elif 0 <= end < duration:
                yield int(end * 1e9)


random.seed(1)
live_at = 0
for arrival in sorted(arrivals(float(sys.argv[1]))):
    if arrival >= live_at:
        sys.stdout.buffer.write(struct.pack("<q", arrival))
        live_at = arrival + DEAD_TIME_NS
