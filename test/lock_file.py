#!/usr/bin/env python3
"""Looks up a path that very many items have had, in a busy folder, in a journal with many gaps.

A lock file is made and deleted over and over, with a new number each time. Where a gap hides one of
those entries, that lock file is guessed to exist for the rest of the journal, or from its start.
"""
import json
import os
import struct
import subprocess
import zlib

LOCK_COUNT = 200_000
LOST_EVERY = 1_000
CREATED, CHANGED, DELETED = 1, 2, 5


def encode(sequence, action, item, parent, name):
    body = struct.pack("<BQQQBH", 0xFE, sequence, item, parent, action, len(name)) + name
    return body + struct.pack("<I", zlib.crc32(body))


def run(*arguments):
    """Returns the output, and the processor time that it took."""
    before = os.times()
    done = subprocess.run([os.environ["PROGRAM"], *arguments], capture_output=True, check=True)
    after = os.times()
    seconds = after.children_user + after.children_system - before.children_user - before.children_system
    print(f"{seconds:.2f} s:", *arguments)
    return done.stdout.decode(), seconds


entries = []
for lock in range(2, LOCK_COUNT + 2):
    entries += [(CREATED, lock, 1, b"lock"), (CHANGED, 1, 0, b"Data"), (DELETED, lock, 1, b"lock")]

with open("journal", "wb") as file:
    kept = [encode(at, *entry) for at, entry in enumerate(entries, start=1) if at % LOST_EVERY != 0]
    file.write(b"CHGJRNL1" + b"".join(kept))

with open("snapshot", "w") as file:
    json.dump({"last_entry": len(entries), "items": [{"number": 1, "parent": 0, "name": "Data"}]}, file)

_, seconds_to_print = run("events", "journal", "-s", "snapshot")
found, seconds_to_find = run("find", "journal", "/Data/lock", "-s", "snapshot")
assert sum(not line.startswith(" ") for line in found.splitlines()) == LOCK_COUNT
assert seconds_to_find < 8 * seconds_to_print, "find should take about as long as printing everything"
