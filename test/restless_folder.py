#!/usr/bin/env python3
"""Extracts a folder that a large subfolder keeps entering and leaving.

What's in the subfolder has no entry, apart from a file that's made each time it's outside. The next
move brings that file in, so only the last one was never in the folder.
"""
from harness import run
from restless_server import RestlessServer

TRIP_COUNT = 40_000
OLD_COUNT = 80_000

server = RestlessServer(0, OLD_COUNT)
for trip in range(TRIP_COUNT):
    server.make_trip(f"new-{trip}")

server.save()

seconds_to_print = run("events", "journal", "-s", "snapshot").seconds
extracted = run("extract", "journal", "/Apollo", "-s", "snapshot", "-o", "apollo")
assert extracted.stdout == f"wrote {4 * TRIP_COUNT:,} events to apollo\n"
assert extracted.seconds < 10 * seconds_to_print, "extract shouldn't list the subfolder at each move"

for name in ["old-0/plan", f"new-{TRIP_COUNT - 2}"]:
    found = run("find", "apollo", f"/Apollo/Sub/{name}")
    assert found.stdout.endswith(f"  now at /Archive/Sub/{name}\n"), found

run("find", "apollo", f"/Archive/Sub/new-{TRIP_COUNT - 1}", exit_code=3)
