#!/usr/bin/env python3
"""Looks up a path that very many items have had, in a busy folder, in a journal with many gaps.

A lock file is made and deleted over and over, with a new number each time. Where a gap hides one of
those entries, that lock file is guessed to exist for the rest of the journal, or from its start.
"""
from harness import CHANGED, CREATED, DELETED, run, save_journal, save_snapshot

LOCK_COUNT = 200_000
LOST_EVERY = 1_000

entries = []
for lock in range(2, LOCK_COUNT + 2):
    entries += [(CREATED, lock, 1, "lock"), (CHANGED, 1, 0, "Data"), (DELETED, lock, 1, "lock")]

save_journal("journal", [(at, *entry) for at, entry in enumerate(entries, start=1) if at % LOST_EVERY != 0])
save_snapshot("snapshot", len(entries), [(1, 0, "Data")])

seconds_to_print = run("events", "journal", "-s", "snapshot").seconds
found = run("find", "journal", "/Data/lock", "-s", "snapshot")
assert sum(not line.startswith(" ") for line in found.lines()) == LOCK_COUNT
assert found.seconds < 8 * seconds_to_print, "find should take about as long as printing everything"
