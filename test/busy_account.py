#!/usr/bin/env python3
"""Accounts for a folder that a large subfolder keeps entering and leaving, deep in the tree.

The journal has a million entries and ten gaps. The subfolder's old files have no entry, so each is
followed across every gap. New ones are made and deleted while it's outside, and one is left for
the next move to bring in.
"""
from harness import CHANGED, CREATED, DELETED, run
from restless_server import RestlessServer

TRIP_COUNT = 10_000
SCRATCH_PER_TRIP = 47
OLD_COUNT = 200_000
DEPTH = 20
GAP_COUNT = 10
SCRATCH = 10**9

server, lost = RestlessServer(DEPTH, OLD_COUNT), set()
for trip in range(TRIP_COUNT):
    last_inside = server.make_trip(f"new-{trip}")
    harmless = server.write(CHANGED, server.apollo, server.top, "Apollo")
    if trip % (TRIP_COUNT // GAP_COUNT) == 1:
        lost.add(harmless)

    for _ in range(SCRATCH_PER_TRIP):
        server.write(CREATED, SCRATCH, server.sub, "scratch")
        server.write(DELETED, SCRATCH, server.sub, "scratch")

server.save(lost)
apollo, archive = f"{server.top_path}/Apollo", f"{server.top_path}/Archive"

seconds_to_print = run("events", "journal", "-s", "snapshot").seconds
account = run("account", "journal", apollo, "-s", "snapshot")
assert account.seconds < 8 * seconds_to_print, "account shouldn't list the subfolder at each move or gap"
assert account.stderr.endswith(f"pathfinder: {GAP_COUNT} gaps may hide other items\n")

# The subfolder, its old files and all the new ones but the last. Only those that were made since the
# last gap are sure.
*lines, totals = account.lines()
count, sure = 1 + OLD_COUNT + TRIP_COUNT - 1, TRIP_COUNT // GAP_COUNT - 3
assert totals == f"{count:,} items: 0 inside, {count:,} moved, 0 deleted, 0 lost; {count - sure:,} doubtful", totals
assert lines[0] == f"moved?\t{server.sub}@{last_inside}\t{apollo}/Sub\tnow\t{archive}/Sub"
for line in lines:
    _, item_id, path, _, path_now = line.split("\t")
    assert item_id.endswith(f"@{last_inside}") and path_now == path.replace("Apollo", "Archive")

relative = run("account", "journal", apollo, "-s", "snapshot", "--relative")
assert relative.seconds < 8 * seconds_to_print, "--relative shouldn't make an account much slower"
assert (relative.stdout, relative.stderr) == (account.stdout.replace(apollo, "."), account.stderr)

run("extract", "journal", apollo, "-s", "snapshot", "-o", "apollo")
standalone = run("account", "apollo", apollo)
assert (standalone.stdout, standalone.stderr) == (account.stdout, account.stderr)
