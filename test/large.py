#!/usr/bin/env python3
"""Runs each command on a long journal from a simulated server, which knows the true paths.

An argument sets the number of entries.
"""
import random
import sys

from harness import CHANGED, CREATED, DELETED, MOVED_FROM, MOVED_TO, run, save_journal, save_snapshot

ENTRY_COUNT = int(sys.argv[1]) if len(sys.argv) > 1 else 200_000

rng = random.Random(1)
places = {}  # Each item's parent and name.
folders, files, free_numbers = [0], [], []
entries = []  # Each entry, and its item's true path.


def numbers_up_from(item):
    while item != 0:
        yield item
        item = places[item][0]


def path_of(item):
    return "".join("/" + places[number][1] for number in reversed(list(numbers_up_from(item))))


def write(action, item):
    entries.append(((len(entries), action, item, *places[item]), path_of(item)))


def create(kind, parent, name):
    item = free_numbers.pop() if free_numbers else len(places) + 1
    places[item] = (parent, name)
    kind.append(item)
    write(CREATED, item)


def move(item, parent, name):
    if item != 0 and item not in numbers_up_from(parent):
        write(MOVED_FROM, item)
        places[item] = (parent, name)
        write(MOVED_TO, item)


def delete_file():
    index = rng.randrange(len(files))
    files[index], files[-1] = files[-1], files[index]
    item = files.pop()
    write(DELETED, item)
    del places[item]
    free_numbers.append(item)


def paths_in(lines):
    return [line.split(maxsplit=3)[3] for line in lines if not line.startswith("gap")]


create(folders, 0, "Projects")
while len(entries) < ENTRY_COUNT:
    roll, name = rng.random(), f"name-{len(entries)}"
    if roll < 0.02:
        create(folders, rng.choice(folders), name)
    elif roll < 0.35 or not files:
        create(files, rng.choice(folders), name)
    elif roll < 0.5:
        delete_file()
    elif roll < 0.6:
        move(rng.choice(folders if roll < 0.505 else files), rng.choice(folders), name)
    else:
        write(CHANGED, rng.choice(files))

save_snapshot("snapshot", len(entries) - 1, [(item, *place) for item, place in places.items()])
save_journal("whole", [entry for entry, _ in entries])
assert paths_in(run("events", "whole", "-s", "snapshot").lines()) == [path for _, path in entries]
assert run("find", "whole", "/Projects", "-s", "snapshot").lines()[1] == f"  now at {path_of(1)}"

kept = entries[:1] + [entry for entry in entries[1:] if rng.random() > 0.0001]
save_journal("gaps", [entry for entry, _ in kept])
lines = run("events", "gaps", "-s", "snapshot").lines()
for shown, (_, truth) in zip(paths_in(lines), kept, strict=True):
    _, mark, unmarked = shown.rpartition("?")
    assert (unmarked and truth.endswith(unmarked)) if mark else shown == truth, (shown, truth)

run("extract", "gaps", "1@0", "-s", "snapshot", "-o", "folder")
standalone = run("events", "folder").lines()
assert standalone == run("events", "gaps", "-s", "snapshot", "-f", "1@0").lines()
assert paths_in(standalone) and set(standalone) <= set(lines)

run("extract", "gaps", "/", "-s", "snapshot", "-o", "everything")
assert run("events", "everything").lines() == lines

*rows, _ = run("account", "whole", "/", "-s", "snapshot").lines()
present = [row.split("\t")[4] for row in rows if row.startswith("inside\t")]
assert present == sorted(path_of(item) for item in places)
assert len(rows) == sum(action == CREATED for (_, action, *_), _ in entries)
assert run("account", "folder", "1@0").lines() == run("account", "gaps", "1@0", "-s", "snapshot").lines()
