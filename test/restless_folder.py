#!/usr/bin/env python3
"""Extracts a folder that a large subfolder keeps entering and leaving.

What's in the subfolder has no entry, apart from a file that's made each time it's outside. The next
move brings that file in, so only the last one was never in the folder.
"""
import json
import os
import struct
import subprocess
import zlib

TRIP_COUNT = 40_000
INNER_COUNT = 40_000
CREATED, MOVED_FROM, MOVED_TO = 1, 3, 4
APOLLO, ARCHIVE, SUB = 1, 2, 3


def encode(sequence, action, item, parent, name):
    body = struct.pack("<BQQQBH", 0xFE, sequence, item, parent, action, len(name)) + name.encode()
    return body + struct.pack("<I", zlib.crc32(body))


def run(*arguments):
    """Returns how the command ended, and the processor time that it took."""
    before = os.times()
    done = subprocess.run([os.environ["PROGRAM"], *arguments], capture_output=True, text=True)
    after = os.times()
    seconds = after.children_user + after.children_system - before.children_user - before.children_system
    print(f"{seconds:.2f} s:", *arguments)
    return done, seconds


def add_row(parent, name):
    rows.append({"number": len(rows) + 1, "parent": parent, "name": name})
    return len(rows)


rows, entries = [], []
add_row(0, "Apollo")
add_row(0, "Archive")
add_row(ARCHIVE, "Sub")
for inner in range(INNER_COUNT):
    add_row(add_row(SUB, f"inner-{inner}"), "plan")

for trip in range(TRIP_COUNT):
    entries += [(MOVED_FROM, SUB, ARCHIVE, "Sub"), (MOVED_TO, SUB, APOLLO, "Sub")]
    entries += [(MOVED_FROM, SUB, APOLLO, "Sub"), (MOVED_TO, SUB, ARCHIVE, "Sub")]
    entries.append((CREATED, add_row(SUB, f"new-{trip}"), SUB, f"new-{trip}"))

with open("journal", "wb") as file:
    file.write(b"CHGJRNL1" + b"".join(encode(at, *entry) for at, entry in enumerate(entries, start=1)))

with open("snapshot", "w") as file:
    json.dump({"last_entry": len(entries), "items": rows}, file)

_, seconds_to_print = run("events", "journal", "-s", "snapshot")
extracted, seconds_to_extract = run("extract", "journal", "/Apollo", "-s", "snapshot", "-o", "apollo")
assert extracted.stdout == f"wrote {4 * TRIP_COUNT:,} events to apollo\n"
assert seconds_to_extract < 10 * seconds_to_print, "extract shouldn't list the subfolder at each move"

for name in ["inner-0/plan", f"new-{TRIP_COUNT - 2}"]:
    found, _ = run("find", "apollo", f"/Apollo/Sub/{name}")
    assert found.stdout.endswith(f"  now at /Archive/Sub/{name}\n"), found

assert run("find", "apollo", f"/Archive/Sub/new-{TRIP_COUNT - 1}")[0].returncode == 3
