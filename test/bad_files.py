#!/usr/bin/env python3
"""Runs the built program on files that the C code has to refuse, and that a fake can't stand for."""
import os

from support import expect_bad_file, feynman

expect_bad_file(feynman("missing.run", "--dead-time 2us"), "No such file")

# Opening a named pipe mustn't wait for a writer.
os.mkfifo("pipe")
expect_bad_file(feynman("pipe", "--dead-time 2us"), "isn't a regular file")

# The C code maps a run and doesn't copy it, so it can open a terabyte at once. This one is a 1 and
# then a hole, so it takes no room on disk and is refused at its second event.
with open("huge.run", "wb") as file:
    file.write(b"\1")
    file.truncate(1 << 40)
expect_bad_file(feynman("huge.run", "--dead-time 2us"), "event 2 is earlier than the one before it")
os.remove("huge.run")
