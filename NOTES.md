# Notes

## Rules that must always hold
1. A part of a path that isn't marked is what it really was at the time of that entry. A `.` that
   stands for a folder's path is marked if anything in that path is.
2. A reused number never links a new file to an old file's history, unless a gap hides the reuse. A
   history crosses a gap if the same number has the same full path on both sides, even by a guess, and
   the command then warns that it may have been replaced. So if a gap hides that /Payroll's number went
   to /Public, an earlier event shows as `/Public?/salaries`, and goes into /Public's standalone journal.
   For an item in an account, a `?` on its outcome is that warning, and only a gap that counts gives one.
3. Moving a folder changes the paths of everything beneath it from that entry on, and none before.
4. With no gap, and a snapshot that agrees with the journal, every path is whole and unmarked.
5. A folder's standalone journal shows all of its events, with the paths and marks that they had in
   the server's journal.
6. No existing file is ever changed, since it may be evidence.
7. A standalone journal never looks sounder than the journal that it came from.
8. A standalone journal can find whatever was ever in its folder, with the same paths and marks.
9. At a lost trail's last certain entry, the number really had that name and parent.
10. If no gap counts and the input is sound, a folder's account has exactly one row for each item that
    was beneath it during its history, from `--since` on, and none for anything else.
11. An unmarked `inside`, `moved` or `deleted` is what really became of the item with that id.
12. A standalone journal gives its folder's account with the same rows and warnings as the journal that
    it came from.
13. An account has the same items in the same order, with the same outcomes and ids, with `--relative`
    or without.
14. No account has a row for a trail that's only a guess. Without `--since`, the account of `/` has a row
    for every item that an entry is about or the snapshot lists.

The one exception, to rules 7, 8 and 12, is a standalone journal from an older version of the program,
or one that's extracted from such a file. It still opens, but besides what README.md says that it may lack:
- If it has no counts of flaws, it passes as having none.
- If it doesn't say which folder it's for, `events` doesn't repeat `extract`'s warnings, and each of its
  items is treated as one that wasn't always inside the folder.

## Other rules
### Input
- A journal may begin or end between the halves of a move.
- Two items may have the same name in one folder. That isn't a contradiction.
- In a name in the snapshot, half of a surrogate pair, such as `\ud800`, is read as U+FFFD.
- Damaged bytes in the server's journal are skipped, and the entries that they held become a gap.
  There's no gap before the first entry that can be read.
- These contradictions are reported: a change of place or owner that no entry or gap explains, half of a
  move, a folder inside itself, and an item in a folder that doesn't exist or is being created or deleted.
  That item's path begins `#NUMBER?` until it leaves or a gap comes, even if the number is reused.
- These are refused: entries out of order, a snapshot that's older than the journal or isn't a tree,
  and a standalone journal with any damage.

### Paths and guesses
- In a printed name, `?`, `\` and control characters are escaped, as in `\u{3f}`. A path on the
  command line is written without escapes or marks, and has to match exactly, including case.
- Everything above a doubtful folder is marked too, since the folder may have been somewhere else.
- A folder that has no entry before a gap is guessed to have been where it's next seen, though never
  while its number is known to be unused. One that isn't seen again is guessed to have stayed until
  its number is known to be free. Events inside it then count as its history, with their paths marked.
- A folder may be guessed to be inside one that was created or deleted since the last gap, though it
  has no entry of its own to get it in or out.
- There's no guess between two sightings of a number in different places, and a guess is never put
  inside another owner of its parent's number. The path begins `#NUMBER?` there, as it does where it
  would run in a circle.
- A history doesn't cross a gap if the entries beside it show that a folder above was deleted, created
  or moved into place, even though its path is the same.
- Where `find` loses a trail, it gives a lead: the number's next entry or its row in the snapshot,
  unless that entry creates it. Failing that, the lead is a guess just past the gap, if there is one.

### Standalone journals
- A folder's events are its own, those of whatever was beneath it at the time, both halves of a move
  in or out, and the moves of the folders above it. What its items did outside it isn't among them.
  A file or `/` may be chosen in place of a folder, here and for an account.
- An item counts as having been in the folder even if it has no event there. A file that's created in a
  subfolder after that has left doesn't count.
- `find` answers as from the server's journal, but may lack the lead to a number's next owner, and then
  falls back on a guess.
- If an item wasn't always inside the folder, `events --folder` warns that some of its events may be
  missing, and `extract` and `account` refuse it with exit code 2.
- The counts of flaws are for the whole of the server's journal, and pass to each journal that's extracted
  in turn. Damaged bytes come before contradictions, and a count is written as in "1,200". A standalone
  journal that's given with `--snapshot` is refused before it's read, so without them.
- After those counts, `events` repeats `extract`'s warnings, unless it's given `--folder`.

### Accounts
- An account has a row for each history that's more than a guess, so an item whose trail breaks at a gap
  may have one on each side. Its name may have been unmarked only outside the folder, or before `--since`.
- The folder gets no row, even if it would have been inside itself.
- An account goes by the paths that `find` prints. So where a contradiction makes a path begin
  `#NUMBER?`, the item isn't beneath any folder above that but `/`, even in the snapshot.
- A `--since` that's past the snapshot is refused first. The folder is then chosen, and warned about, from
  the whole journal, and a lost trail's last certain entry may come before `--since` too.
- `--relative` shortens a path only at a time in the folder's history, even one before `--since`. At any
  other time its number may be another folder's, so the path stays in full.
