# pathfinder

Pathfinder is a command for the administrator of a file server, who has to find out where a vanished
folder and its files went: what to move back, and what to restore from a backup.

The server writes a change journal, but that has no paths. It gives only a file's number, its parent's
number, its name and what happened, and numbers get reused. Pathfinder starts from a later snapshot of
the server's folders and works backward, to recover the full path that each file had at each moment.
[FORMATS.md](FORMATS.md) describes both files.

## Finding a vanished folder
Build the program, and run these examples from the top of this project. In the example's journal,
/Projects/Apollo has vanished.

    stet build -o tmp/pathfinder

First ask `find` where the folder went. You can give it any path that the folder ever had.

    $ tmp/pathfinder find examples/server.journal /Projects/Apollo -s examples/snapshot.json
    pathfinder: #3 is followed across a gap, in which it may have been replaced
    3@6 /Projects/Apollo
      now at /Archive/Apollo 2026

So it was moved and renamed. The first line is a warning that some of the journal is missing, so the
program can't be sure that it's the same folder throughout. Then ask `account` what became of its files.

    $ tmp/pathfinder account examples/server.journal /Projects/Apollo -s examples/snapshot.json
    pathfinder: #3 is followed across a gap, in which it may have been replaced
    pathfinder: 1 gap may hide other items
    deleted	5@10	/Archive/Apollo 2026/budget.xls	10	/Archive/Apollo 2026/budget.xls
    inside?	4@13	/Archive/Apollo 2026/plan.txt	now	/Archive/Apollo 2026/plan.txt
    2 items: 1 inside, 0 moved, 1 deleted, 0 lost; 1 doubtful

The file budget.xls was deleted at the journal's entry 10, so it has to be restored. The file plan.txt is
still inside the folder, and its `?` is the same warning.

## Terms
- An *item* is a file or a folder. `#3` is an item's number, which may go to another once it's deleted.
- An *entry* is one record in the journal. Entries are numbered in order and have no clock time, so
  "when" is always an entry's number. The snapshot counts as the entry after the server's last.
- An *id* names one item, and can stand in for a path: `3@6` is whatever had number 3 at entry 6.
- A *gap* is a run of entries that are missing from the journal. Anything may have happened in one.
- Where a gap leaves an item's place unknown, the program guesses it. That part of the path is then
  *doubtful*, and is *marked* with a `?` at its end.
- An item's *trail*, or *history*, is the run of entries through which the program follows it as one
  item. It goes across a gap only if the item has the same full path on both sides. A trail is *lost*
  if it ends before the snapshot, and no entry deletes the item.

## The commands
Each prints its warnings to standard error, and they begin with `pathfinder:`.

### events
`events` prints each entry's number, what happened, the item's number and its path at the time.

    $ tmp/pathfinder events examples/server.journal -s examples/snapshot.json
    1       created     #3       /Projects?/Apollo
    2       created     #4       /Projects?/Apollo/plan.txt
    gap     entries 3 to 5 are missing
    6       created     #5       /Projects/Apollo/budget.xls
    7       moved-from  #3       /Projects/Apollo
    8       moved-to    #3       /Archive/Apollo 2026
    9       changed     #4       /Archive/Apollo 2026/plan.txt
    10      deleted     #5       /Archive/Apollo 2026/budget.xls
    11      created     #5       /Projects/Gemini
    12      created     #6       /Projects/Gemini/notes.txt

Here Projects is doubtful at first, since the missing entries may have renamed it. A path that begins
`#7?/` is in folder number 7, whose place can't even be guessed.

### find
`find` lists each item that ever had a path, with its id, and says where it is now, when it was deleted
or where its trail is lost.

If a trail is lost at a guess, the item may have gone in an earlier gap. So if its own name is marked
there, and was unmarked earlier on that trail, the next line gives the last entry at which it was.
This journal has a file that's seen at entry 1, and is gone after two gaps.

    $ tmp/pathfinder find examples/lost.journal /Projects/memo.txt -s examples/snapshot.json
    pathfinder: #7 is followed across a gap, in which it may have been replaced
    7@5 /Projects?/memo.txt?
      trail lost after entry 5 at /Projects?/memo.txt?
      last certain at entry 1 as /Projects?/memo.txt

### account
`account` says what became of everything that was ever beneath a folder. `--since ENTRY` leaves out the
entries before that one.

    $ tmp/pathfinder account examples/server.journal /Projects -s examples/snapshot.json
    pathfinder: #1 is followed across a gap, in which it may have been replaced
    pathfinder: 1 gap may hide other items
    moved?	3@7	/Projects/Apollo	now	/Archive/Apollo 2026
    deleted	5@7	/Projects/Apollo/budget.xls	10	/Archive/Apollo 2026/budget.xls
    moved?	4@7	/Projects/Apollo/plan.txt	now	/Archive/Apollo 2026/plan.txt
    inside	5@13	/Projects/Gemini	now	/Projects/Gemini
    inside	6@13	/Projects/Gemini/notes.txt	now	/Projects/Gemini/notes.txt
    5 items: 2 inside, 2 moved, 1 deleted, 0 lost; 2 doubtful

A row has five fields, with tabs between them. The first is the outcome: the snapshot has the item
`inside` the folder or has it `moved` elsewhere, or it was `deleted`, or its trail is `lost`. Then come
its id and path at the last entry at which it was beneath the folder. The last two are `now` or the
entry that deleted it, and its path then. For a lost trail, that entry is the last certain one if `find`
gives one, and else the one after which it's lost. Rows are in order of the id's entry, then of the
third field's bytes, then of the item's number.

A gap counts unless it ends before `--since`, or before the entry that creates the folder. An outcome
ends in `?` if the item is followed across such a gap, in which it may have been replaced. The gap may
also hide a file altogether. A row is counted as doubtful if its first or third field has a `?`.

A trail on which the item's own name is marked from start to end is only a guess, and gets no row.
`find` still follows it.

If `--since` is above 0 and below the first entry that can be read, the last warning is, for example,
`the journal has nothing before entry 1500`, even for a folder that was created later. With no entry at
all, it names the one that the snapshot counts as.

To restore a folder into a new place, add `--relative`. It shortens the folder's own path to `.`,
wherever the folder was at the time. A place outside the folder keeps its full path. The other fields,
the order, the totals and the warnings stay the same.

    $ tmp/pathfinder account examples/server.journal /Projects -s examples/snapshot.json --relative
    pathfinder: #1 is followed across a gap, in which it may have been replaced
    pathfinder: 1 gap may hide other items
    moved?	3@7	./Apollo	now	/Archive/Apollo 2026
    deleted	5@7	./Apollo/budget.xls	10	/Archive/Apollo 2026/budget.xls
    moved?	4@7	./Apollo/plan.txt	now	/Archive/Apollo 2026/plan.txt
    inside	5@13	./Gemini	now	./Gemini
    inside	6@13	./Gemini/notes.txt	now	./Gemini/notes.txt
    5 items: 2 inside, 2 moved, 1 deleted, 0 lost; 2 doubtful

If anything in the folder's own path is doubtful, even a folder above it or a leading `#7?`, the `.`
takes the mark: `/Public?/salaries` becomes `.?/salaries`, since that file may have been in another
folder. So a script has to cut off `.?/` as well as `./`. In the account of `/`, a path that begins
`#7?/` stays as it is.

### extract
`extract` writes a folder's events to a *standalone journal*, which all four commands read with no snapshot.
To just print those events, use `events --folder FOLDER`. From a standalone journal, you can only
extract or account for its folder, or what was always inside that.

    $ tmp/pathfinder extract examples/server.journal /Projects/Gemini -s examples/snapshot.json -o tmp/gemini.journal
    wrote 2 events to tmp/gemini.journal
    $ tmp/pathfinder events tmp/gemini.journal
    gap     entries 3 to 5 are missing
    11      created     #5       /Projects/Gemini
    12      created     #6       /Projects/Gemini/notes.txt

`find` there knows whatever was ever in the folder. If the server's journal had damaged bytes or
contradictions, each command first says how many. `events` also repeats `extract`'s warnings about gaps.
`account` gives the same rows and warnings as from the server's journal. But **an older file may lack
rows,** for what left with a subfolder, or the warning that the journal starts after `--since`, and so may
one that's extracted from it. Nothing says so, so if in doubt, extract it again from the server's journal.

**Before you hand on a standalone journal,** know that it reveals more than `events` prints. Whoever
has the file can read:
- The name of everything that was ever beneath the folder, even briefly. That includes guesses, so
  after a gap it may have files from another folder that had the same number.
- Every name and place that those items had outside the folder, before they came and after they left,
  and the entries at which they were created, moved and deleted.
- The same for each outside folder that ever held one of them, or held such a folder. If folders are
  often moved, that can be thousands.
- Where the server's journal starts, all its gaps, and its counts of damaged bytes and contradictions.

## Limits
- A name with a character from U+10FE80 to U+10FEFF, which are for private use, can't be given in a path.
  Give that item, or anything beneath it, by its id, which `account` prints.
- A snapshot that's taken between the two halves of a move must have the item in its old place. With the
  new one, the program reports a contradiction.
- If a subfolder is renamed in a gap, the program may be unable to say where it was for a while. Entries
  that survive from that time are then left out of its parent's standalone journal and account, and the
  only warnings are about gaps. `events` on the server's journal still prints them, with paths like `#2?/f`.
- A server's journal is refused if its first 8 bytes are damaged. Damage anywhere else is skipped.

## Exit codes
| Exit code | Meaning |
|-|-|
| 0 | Done, with or without gaps and warnings |
| 1 | Done, but the server's journal has damaged bytes, or contradicts itself or the snapshot |
| 2 | A wrong command line, a file that can't be used, or output that can't be written |
| 3 | Nothing had that path, or several items did and one is needed |

If `extract` can't print its last line, the file that it wrote stays.

## Time and memory
Everything is held in memory. Two million entries, with paths some 55 folders deep, take about
600 to 800 MB and 2 seconds to load, 20 seconds to print and 10 to 30 to extract from. Extracting
the root takes 1 GB. With 10,000 gaps, `find` takes under a second for a path that 100,000 files had.

`account` takes about a second and 120 MB for 200,000 files, with ten gaps or 10,000. Its time grows with
the rows and their depth: the root of those two million entries has 640,000 rows, and takes 1.3 GB and
20 seconds with ten gaps or 200. With 10,000, so many trails are lost that it has 1,700,000 rows, and
takes 2.7 GB and 80 seconds.

## What's proved
These hold for every input. The proofs about paths and histories start from the entries and the snapshot
once they've been read, and cover the calls that don't crash. They assume that the server writes an entry
for each change, and that anything may have happened inside a gap, as src/truth.stet spells out.

**Paths**
- The gaps are just the entries that are missing between the first one and the snapshot.
- A part of a path that isn't doubtful has the name and the parent that it really had at that time,
  whatever the gaps hid. Each entry is certain for its own item.
- Each part of a path is the parent of the next, going by the places found for that same moment. A
  part counts as doubtful just if its own place, or one below it, is a guess.
- A path's text has a `?` in just the doubtful parts, and at its start if it doesn't reach the root,
  whatever the names are.

**Histories**
- No history that's looked up by a path or an id reaches across an entry that creates or deletes its
  number.
- Apart from the root's, a history crosses a gap only if its full path is the same on both sides. It
  has a warning just if it crosses one.
- At a history's last certain entry, the number really had that name and parent. There's one just if
  the item's own place ends as a guess and wasn't always one, and no later entry of that history is
  certain.

The first two can't see a number that was reused inside a gap, and a guessed path counts as the same.
So a history that has the warning may join two items.

**Accounts**

An account covers just its folder's history, from `--since` on. If a gap cuts that history short, what
the folder held beyond the gap has no row. If the history crosses a gap, even an unmarked row may be
from another folder that had the same number. A warning may be the only sign of either.
- Each item that was beneath the folder in that time, for certain or by a guess, has a row, unless its
  own name is marked all along its trail. Its id is for the last entry at which it was there, or for the
  snapshot.
- No row is for a trail on which the item's own name is marked from start to end.
- Without `--since`, the account of `/` has a row for every item that an entry is about or the snapshot lists.
- No two rows have the same number at the same time.
- A row's item was beneath the folder at the time of its id, for certain or by a guess.
- A row's history keeps the rules above.
- An outcome is marked just if the item's history crosses a gap that counts.
- From a row's id to an unmarked `inside`, `moved` or `deleted`, no entry is missing, and none gives the
  number to another item. For `deleted`, the entry in the row deletes it. The other two last until the
  snapshot, and for any folder but `/`, it's `inside` just if it's beneath the folder there.
- A path that `--relative` shortens has a `?` just if the full path has one. Below the folder, just the
  doubtful parts are marked, and the `.` is marked just if anything that it stands for is.

**Standalone journals**
- A standalone journal has every gap, and every event from the folder's history that has the folder in
  its path.
- Its events, and every other place that it knows, have the same paths and marks as in the journal
  that it came from.
- It knows every item that had the folder above it, for certain or by a guess, at any entry of the
  folder's history or in the snapshot.
- It keeps its source's start and its counts of damage and contradictions, and says which folder it's for.
- It reads back exactly as it was written.

**Files**
- No bytes can crash the reader of the server's journal.
- The only file that's written is a new one.

## What's only tested
Everything else is only tested, mostly against a model server that knows the true paths, reuses numbers
and loses entries.

**Paths**
- With no gap, paths are whole and unmarked, and nothing is guessed where the entries settle it.
- Names are spelled correctly, and each path goes in the right line.

**Histories**
- A path finds every item that had it, and no other.
- `find` doesn't stop a history too soon. It goes on through moves and renames, and across a gap if the
  path is the same. Histories are compared with a plain version that looks at each gap in turn.
- `find` says correctly how a history ends, and prints its warning, its last certain entry and the lead
  that it gives for a lost trail.

**Accounts,** against the model's true identities and against one `find` for each item
- An item gets just one row, though a gap or a contradiction can give it more.
- A row's history is just the one that `find` follows, and its printed path is beneath the folder.
- A lost row's entry, the order of the rows, the totals, the number of gaps and the warning that the
  journal starts after `--since` are right.
- `--relative` shortens the right paths, keeps their names and changes nothing else.

**Standalone journals**
- A standalone journal also has the moves of the folders above and both halves of a move, and no other event.
- It names nothing but what was in its folder, and the folders that held those items.
- `find` gets to each of those items by its path and follows it just as far, and the account is the same.
- The program can tell whether one has all the events of an item that's chosen from it.
- Damage and contradictions are counted and printed, and the warnings about gaps are repeated.

**Files and the command line**
- Contradictions are found. That's tested against a plain replay, on falsified journals and on all
  journals of three entries with two numbers and one name.
- Files are parsed, damage is skipped, and the output and exit codes are as this page says.
- Thousands of gaps don't multiply the time of `find` or `account`.

That entries, gaps and places are in order of time is checked on every run.

## Working on it
src/main.stet is the command line. src/timeline.stet says where each item was at each time,
src/history.stet follows one item, and src/contents.stet finds what a folder held, for src/account.stet
and src/excerpt.stet. Each command's tests are in src/commands, and the scripts in test/ try the built
program on large input. [NOTES.md](NOTES.md) has the rules that a change has to keep. To check one, run:

    stet prove --thorough
    stet test --thorough --scripts
