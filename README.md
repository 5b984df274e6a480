# pathfinder

Recovers the full path that each file had at every entry of a server's change journal, by working
backward from a later directory snapshot. [FORMATS.md](FORMATS.md) describes both files.

    stet build -o tmp/pathfinder

## Using it
**`events`** prints each entry's number, what happened, the item's number and its path at the time.

    $ tmp/pathfinder events examples/server.journal -s examples/snapshot.json
    1       created     #3       /Projects?/Apollo
    2       created     #4       /Projects?/Apollo/plan.txt
    gap     entries 3 to 5 are missing
    6       created     #5       /Projects/Apollo/budget.xls
    7       moved-from  #3       /Projects/Apollo
    8       moved-to    #3       /Archive/Apollo 2026
    9       changed     #4       /Archive/Apollo 2026/plan.txt
    10      deleted     #5       /Archive/Apollo 2026/budget.xls
    11      created     #5       /Projects/Gemini
    12      created     #6       /Projects/Gemini/notes.txt

A part that ends in `?` is doubtful: here, the missing entries may have renamed Projects. A path that
begins `#7?/` is in folder number 7, whose place can't even be guessed.

**`find`** says where something went, given any path that it ever had. It lists each item that had
that path, with an id: `3@6` is whatever had number 3 at entry 6. An id can stand in for a path.

    $ tmp/pathfinder find examples/server.journal /Projects/Apollo -s examples/snapshot.json
    pathfinder: #3 is followed across a gap, in which it may have been replaced
    3@6 /Projects/Apollo
      now at /Archive/Apollo 2026

**`extract`** writes a folder's standalone journal, which all three commands read with no snapshot.
To just print those events, use `events --folder FOLDER`.

    $ tmp/pathfinder extract examples/server.journal /Projects/Gemini -s examples/snapshot.json -o tmp/gemini.journal
    wrote 2 events to tmp/gemini.journal
    $ tmp/pathfinder events tmp/gemini.journal
    gap     entries 3 to 5 are missing
    11      created     #5       /Projects/Gemini
    12      created     #6       /Projects/Gemini/notes.txt

| Exit code | Meaning |
|-|-|
| 0 | Done, with or without gaps |
| 1 | Done, but the journal has damaged bytes, or contradicts itself or the snapshot |
| 2 | A wrong command line, or a file that can't be used |
| 3 | Nothing had that path, or several items did and one is needed |

Everything is held in memory. Two million entries, with paths some 55 folders deep, take about
600 MB and 1 second to load, 15 seconds to print and 30 to 50 to extract from.

## What's proved
- Given one number's entries and the gaps around them, every place that's taken as certain is where
  the item really was, whatever the gaps hid. Each entry is certain for its own item.
- Two owners of a number are kept apart if the journal has a deletion or a creation between them.
- Each part of a path is the parent of the next, going by the places found for that same moment. A
  part counts as doubtful just if its own place, or one below it, is a guess.
- A standalone journal reads back exactly as it was written.
- No bytes can crash the reader of the server's journal.
- The only file that's written is a new one.

## What's only tested
The rest is tested, mostly against a model server that knows the true paths, reuses numbers and loses
entries: finding the gaps, grouping entries by number, that paths are whole and unmarked when there's
no gap, following a history, and choosing a standalone journal's events and keeping their paths.
Parsing, skipping damage and printing are tested too. That entries, gaps and places are in order of
time is checked on every run.
