#!/usr/bin/env python3
"""Checks that the built program analyzes the run that's named, whatever bytes are in its path."""
import os
import random
import struct

from support import feynman

random.seed(1)
BYTES = [bytes([byte]) for byte in range(1, 256) if byte not in b"./"]

# Characters of each length, and those around the ones that Stet uses as escapes.
CODES = [0xE9, 0x4E2D, 0xFFFD, 0x1F600, 0x10FDFF, 0x10FE00, 0x10FE2F, 0x10FE7F, 0x10FE80, 0x10FEE9,
         0x10FEFF, 0x10FF00]
CHARACTERS = [chr(code).encode() for code in CODES]
FRAGMENTS = [character[:end] for character in CHARACTERS for end in range(1, len(character) + 1)]

names = BYTES + FRAGMENTS
names += [b"".join(random.choices(BYTES[::16] + FRAGMENTS, k=5)) for _ in range(50)]

# Each run has its own number of events, so opening another's would show.
paths = [b"./%s/%s" % (name, name) for name in dict.fromkeys(names)]
for events, path in enumerate(paths, 3):
    os.mkdir(os.path.dirname(path))
    with open(path, "wb") as file:
        file.write(struct.pack(f"<{events}q", *range(events)))

for events, path in enumerate(paths, 3):
    ran = feynman(path, "--dead-time 0", gate="1ns", fit_from="1ns", fit_to="1ns")
    assert ran.returncode == 1 and ran.stdout.startswith(f"{events} events in "), ran
