#!/usr/bin/env python3
"""Checks that a large answer takes about as long with thousands of gaps as with ten."""
from harness import CHANGED, CREATED, DELETED, MOVED_FROM, MOVED_TO, run, save_journal, save_snapshot


def save(name, entries, last_entry, rows):
    save_journal(f"{name}.journal", entries)
    save_snapshot(f"{name}.json", last_entry, rows)


def run_both(command, *arguments):
    """Returns the output with many gaps, once it's known to have come about as fast as with few."""
    few = run(command, "few.journal", *arguments, "-s", "few.json", timeout=60)
    many = run(command, "many.journal", *arguments, "-s", "many.json", timeout=60)
    assert many.seconds < 4 * few.seconds + 1, "gaps shouldn't multiply the time"
    return many.lines()


def files_in(folder, file_count, subfolder_count):
    first = 10**6
    subfolders = [(first + index, folder, f"sub{index}") for index in range(subfolder_count)]
    parents = [number for number, _, _ in subfolders] or [folder]
    return subfolders + [(n, parents[n % len(parents)], f"f{n}") for n in range(10, 10 + file_count)]


def quiet_share(gap_count, contents):
    """Nothing moves, so each file is followed across every gap."""
    entries = [(at, CHANGED, *contents[-1]) for at in range(1, 2 * gap_count + 2, 2)]
    return entries, entries[-1][0], [(1, 0, "Share")] + contents


def restless_share(gap_count, contents):
    """The same, but the folder above is renamed and back between each gap and the next."""
    trip = [(MOVED_FROM, "Top"), (MOVED_TO, "Away"), (MOVED_FROM, "Away"), (MOVED_TO, "Top")]
    entries = [
        (5 * count + step, action, 2, 0, name)
        for count in range(gap_count + 1)
        for step, (action, name) in enumerate(trip, start=1)
    ]
    return entries, entries[-1][0], [(2, 0, "Top"), (1, 2, "Share")] + contents


def hidden_copy(gap_count, contents):
    """The last gap hides a bulk copy, so each file is a guess that every earlier gap cuts."""
    entries = [(at, CHANGED, 2, 0, "log") for at in range(1, 2 * gap_count, 2)]
    entries.append((2 * gap_count, CREATED, 1, 0, "New"))
    return entries, 2 * gap_count + len(contents), [(2, 0, "log"), (1, 0, "New")] + contents


POST = [(1, 0, "Share"), (2, 1, "Office"), (3, 2, "Post"), (4, 3, "In"), (5, 3, "Done")]
SCAN_COUNT = 100_000


def scanner(gap_count):
    """Each file is created under one name, and then followed across every later gap."""
    entries, done, at = [], [], 1
    for count in range(1, SCAN_COUNT + 1):
        scan, filed = (10 + count, 4, "scan.pdf"), (10 + count, 5, f"scan-{count}.pdf")
        entries += [(at, CREATED, *scan), (at + 1, MOVED_FROM, *scan), (at + 2, MOVED_TO, *filed)]
        done.append(filed)
        at += 4 if count % (SCAN_COUNT // gap_count) == 0 else 3

    return entries, at - 1, POST + done


def lossy_scanner(gap_count):
    """Each file is deleted at once, in a busy folder. A gap hides either its start or its end, and
    it's then guessed to have the path for all the rest of the journal."""
    entries = []
    for count in range(1, SCAN_COUNT + 1):
        at, scan = 3 * count, (10 + count, 4, "scan.pdf")
        kept = [(at, CREATED, *scan), (at + 1, DELETED, *scan), (at + 2, CHANGED, *POST[3])]
        gap, rest = divmod(count, SCAN_COUNT // gap_count)
        if rest == 0:
            del kept[gap % 2]

        entries += kept

    return entries, entries[-1][0], POST


def check_find(server):
    save("few", *server(10))
    save("many", *server(10_000))
    lines = run_both("find", "/Share/Office/Post/In/scan.pdf")
    assert len({line.split("@")[0] for line in lines if not line.startswith(" ")}) == SCAN_COUNT
    return lines


def check_accounts(server, gap_count, folder, contents):
    save("few", *server(10, contents))
    entries, last_entry, rows = server(gap_count, contents)
    save("many", entries, last_entry, rows)
    for chosen, count in [(folder, len(contents)), ("/", len(rows))]:
        for since in ["0", "20"]:
            totals = run_both("account", chosen, "--since", since)[-1]
            assert totals == f"{count:,} items: {count:,} inside, 0 moved, 0 deleted, 0 lost; {count:,} doubtful"


for subfolder_count in [0, 20_000]:
    check_accounts(quiet_share, 10_000, "/Share", files_in(1, 200_000, subfolder_count))
    check_accounts(hidden_copy, 1_000, "/New", files_in(1, 100_000, subfolder_count))

check_accounts(restless_share, 10_000, "/Top/Share", files_in(1, 100_000, 20_000))

fates = check_find(scanner)[1::2]
assert fates == [f"  now at /Share/Office/Post/Done/scan-{count}.pdf" for count in range(1, SCAN_COUNT + 1)]
check_find(lossy_scanner)
