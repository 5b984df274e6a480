#!/usr/bin/env python3
"""Accounts for a folder that a large subfolder keeps entering and leaving, deep in the tree.

The journal has a million entries and ten gaps. The subfolder's old files have no entry, so each is
followed across every gap. New ones are made and deleted while it's outside, and one is left for
the next move to bring in.
"""
import json
import os
import struct
import subprocess
import zlib

TRIP_COUNT = 10_000
SCRATCH_PER_TRIP = 47
OLD_COUNT = 200_000
DEPTH = 20
GAP_COUNT = 10
CREATED, CHANGED, MOVED_FROM, MOVED_TO, DELETED = range(1, 6)


def encode(sequence, action, item, parent, name):
    body = struct.pack("<BQQQBH", 0xFE, sequence, item, parent, action, len(name)) + name.encode()
    return body + struct.pack("<I", zlib.crc32(body))


def run(*arguments):
    """Returns how the command ended, and the processor time that it took."""
    before = os.times()
    done = subprocess.run([os.environ["PROGRAM"], *arguments], capture_output=True, text=True, check=True)
    after = os.times()
    seconds = after.children_user + after.children_system - before.children_user - before.children_system
    print(f"{seconds:.2f} s:", *arguments)
    return done, seconds


def add_row(parent, name):
    rows.append({"number": len(rows) + 1, "parent": parent, "name": name})
    return len(rows)


rows, entries, lost = [], [], set()
top, top_path = 0, "/d" * DEPTH
for _ in range(DEPTH):
    top = add_row(top, "d")

apollo, archive = add_row(top, "Apollo"), add_row(top, "Archive")
sub = add_row(archive, "Sub")
for old in range(OLD_COUNT // 2):
    add_row(add_row(sub, f"old-{old}"), "plan")

scratch = 10**9
for trip in range(TRIP_COUNT):
    entries += [(MOVED_FROM, sub, archive, "Sub"), (MOVED_TO, sub, apollo, "Sub")]
    entries += [(MOVED_FROM, sub, apollo, "Sub"), (MOVED_TO, sub, archive, "Sub")]
    last_inside = len(entries) - 1
    entries.append((CREATED, add_row(sub, f"new-{trip}"), sub, f"new-{trip}"))
    entries.append((CHANGED, apollo, top, "Apollo"))
    if trip % (TRIP_COUNT // GAP_COUNT) == 1:
        lost.add(len(entries))

    entries += [(CREATED, scratch, sub, "scratch"), (DELETED, scratch, sub, "scratch")] * SCRATCH_PER_TRIP

with open("journal", "wb") as file:
    kept = [encode(at, *entry) for at, entry in enumerate(entries, start=1) if at not in lost]
    file.write(b"CHGJRNL1" + b"".join(kept))

with open("snapshot", "w") as file:
    json.dump({"last_entry": len(entries), "items": rows}, file)

_, seconds_to_print = run("events", "journal", "-s", "snapshot")
account, seconds = run("account", "journal", f"{top_path}/Apollo", "-s", "snapshot")
assert seconds < 8 * seconds_to_print, "account shouldn't list the subfolder at each move or gap"
assert account.stderr.endswith(f"pathfinder: {GAP_COUNT} gaps may hide other items\n")

# The subfolder, its old files and all the new ones but the last. Only those that were made since the
# last gap are sure.
*lines, totals = account.stdout.splitlines()
count, sure = 1 + OLD_COUNT + TRIP_COUNT - 1, TRIP_COUNT // GAP_COUNT - 3
assert totals == f"{count:,} items: 0 inside, {count:,} moved, 0 deleted, 0 lost; {count - sure:,} doubtful", totals
assert lines[0] == f"moved?\t{sub}@{last_inside}\t{top_path}/Apollo/Sub\tnow\t{top_path}/Archive/Sub"
for line in lines:
    _, item_id, path, _, path_now = line.split("\t")
    assert item_id.endswith(f"@{last_inside}") and path_now == path.replace("Apollo", "Archive")

relative, relative_seconds = run("account", "journal", f"{top_path}/Apollo", "-s", "snapshot", "--relative")
assert relative_seconds < 8 * seconds_to_print, "--relative shouldn't make an account much slower"
assert (relative.stdout, relative.stderr) == (account.stdout.replace(f"{top_path}/Apollo", "."), account.stderr)

run("extract", "journal", f"{top_path}/Apollo", "-s", "snapshot", "-o", "apollo")
standalone, _ = run("account", "apollo", f"{top_path}/Apollo")
assert (standalone.stdout, standalone.stderr) == (account.stdout, account.stderr)
