"""Puts a pause into a run of one channel: add_pause.py EVENT SECONDS < FILE > NEW_FILE

The pause comes after the event with that number, counting from 1.
"""
import array
import sys


def with_pause(timestamps, event, seconds):
    later = (timestamp + seconds * 10**9 for timestamp in timestamps[event:])
    return timestamps[:event] + array.array("Q", later)


if __name__ == "__main__":
    if len(sys.argv) != 3:
        sys.exit(__doc__)
    run = array.array("Q", sys.stdin.buffer.read())
    with_pause(run, *map(int, sys.argv[1:])).tofile(sys.stdout.buffer)
