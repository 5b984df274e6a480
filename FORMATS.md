# File formats

An *item* is a file or a folder. Its number is an unsigned 64-bit integer, which may be given to
another item once it's deleted. Number 0 is the root folder, which never changes. A name is UTF-8,
isn't empty, `.` or `..`, and has no `/` or NUL.

## The server's journal
The file begins with the 8 bytes `CHGJRNL1`, and entries follow. If those 8 bytes are damaged, the whole
file is refused, though damage anywhere else is skipped. Numbers are little-endian.

| Bytes | Field |
|-|-|
| 1 | The marker 0xFE. UTF-8 never has this byte, so a name can't pass for an entry |
| 8 | The sequence number: below 2^62, and one more than the entry before |
| 8 | The item's number |
| 8 | Its parent's number |
| 1 | What happened: 1 created, 2 changed, 3 moved from, 4 moved to, 5 deleted |
| 2 | The size of the name in bytes |
| that size | The name |
| 4 | The CRC-32, as in zip, of all the above |

A move or a rename is two entries in a row: "moved from" has the old parent and name, and "moved to"
the new. What's beneath a moved folder gets no entry. A folder is emptied before it's deleted, with
an entry for each item.

A journal may start at any sequence number. Numbers that are skipped after that are a *gap*.

## The snapshot
A JSON file that lists every item but the root, in any order. `last_entry` is the sequence number of
the last entry that the server wrote before the snapshot. If the journal stops short of that, the
rest is a gap. A snapshot that's taken between the halves of a move must have the item in its old
place. With the new one, it counts as contradicting the journal.

    {"last_entry": 20, "items": [
      {"number": 1, "parent": 0, "name": "Projects"},
      {"number": 7, "parent": 1, "name": "plan.txt"}
    ]}

## A standalone journal
The 8 bytes `FOLDJRN1`, the CRC-32 of the rest, and then a `Timeline` of src/timeline.stet in Stet's
binary encoding. It says which folder it's for, and holds that folder's events, the gaps, and the
whole life of each item that has one of those events or was ever beneath the folder, and of each
folder that has held one: where it was over time, and how it began and ended. It also counts the
damaged bytes and the contradictions in the server's journal, and says at which entry that starts. Only
this program is meant to read it.
