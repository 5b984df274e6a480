# Reviews

## 2027-01-08, at e61e19f
An entry below is its sequence number, action, item, parent and name.

**Tried,** all through the built program:
- About 20,000 random journals from a model server written for this review, with reused numbers, gaps
  and, in three of ten, falsified entries. Paths, a folder's events, and an account's rows and relative
  paths were checked against the truth, and standalone journals against the server's. Nothing crashed,
  and the only differences came with a warning about the folder (the first two points for the owner).
- Odd names, the longest name, the largest numbers, malformed snapshots, a journal that's cut short or
  doubled, pipes, links, an `--out` that exists, a full disk for the output, and wrong options.
- Large input: 300,000 numbers that differ only in their high bits, a folder of 100,000 files that's
  moved out and back 50,000 times, and 200,000 files with up to 10,000 gaps.

I found no wrong path, row or total, and nothing wrong with `--relative`.

### Bugs
1. **`account` takes minutes on a large folder if the journal has many gaps,** even gaps that don't count.
   - Input: a snapshot at 20001 with `#1 in #0 Share`, and `#N in #1 fN` for N from 2 to 200001. The
     journal has `K changed #2 in #1 f2` for each odd K from 1 to 20001, so 10,000 gaps. Run
     `account JOURNAL /Share -s SNAPSHOT`, and again with `--since 20001`, which leaves no gap that counts.
   - Right: the 200,000 rows in seconds. Nothing ever moves, the same rows take 0.7 s with ten gaps, and
     `events`, `find` and `extract /Share` each take half a second or less on this very input.
   - Seen: the right totals after 337 s, and 335 s with `--since`. With 2,000 gaps it's 58 s. A more
     lifelike share, with 200,000 files in 1,000 subfolders, 100,000 entries and 1,000 gaps, takes 124 s.
     README.md does say that the time grows with the rows times the gaps, but stops at 200 gaps.
2. **Minor: `extract` exits with 101 if it can't print its last line.**
   - Input: `extract JOURNAL FOLDER -s SNAPSHOT -o NEW > /dev/full`, with any sound journal.
   - Right: one of the codes in README.md, which are 0 to 3. The other three commands say
     `pathfinder: standard output: the disk is full`, and exit with 2.
   - Seen: `The program couldn't write its standard output.` and exit code 101. NEW is written, and reads back.

### For the owner to decide
All of these follow README.md or NOTES.md, but could hurt a user.
- **An unmarked row may be from another folder.** Entries `1 changed #1 in #0 A`, `2 changed #2 in #1 old`,
  `6 created #3 in #1 new`, and a snapshot at 6 with #1 and #3. The gap may have deleted /A and made a
  new one. Yet `account 1@1 --since 6` gives `inside 3@7 /A/new` and `0 doubtful`, with only a warning on
  standard error. Should the rows be marked when it's the folder that may have been replaced?
- **A folder that's renamed or moved in a gap may seem to have held nothing.** Entries `1 changed #1 in #0 A`,
  `4 deleted #2 in #1 f`, and a snapshot at 4 with `#1 in #0 B` and `#3 in #1 g`. `account /A` warns that #1
  can't be followed, prints `0 items`, and exits with 0. Only `find /A` gives the lead to /B. Should `account` too?
- **`--since` may ask for more than the journal has, with no warning.** With only `500 deleted #2 in #1 f`,
  `account /A --since 100` gives one row and exits with 0, though it can't see entries 100 to 499.
  A journal that's cut to its first 8 bytes passes as sound in the same way, with nothing moved or deleted.
- **An older standalone journal gives a short account, with no warning.** Entries `1 moved-from #2 in #1 Sub`,
  `2 moved-to #2 in #0 Sub`, and a snapshot at 2 with `#1 in #0 A`, `#2 in #0 Sub` and `#3 in #2 f`. If the
  program of e541903 extracts /A, today's account of that file has no row for f, and exits with 0.
- **A standalone journal may give away another folder's file names.** Entries `1 changed #2 in #1 salaries`,
  `6 created #3 in #1 memo`, and a snapshot at 6 with `#1 in #0 Public` and #3. /Public's file has
  `/Public?/salaries`, though #1 may have been /Payroll then. Should `extract` be able to leave guesses out?

## 2027-01-08, a second review, at fed76ab
The code is as it was for the review above, so that one's bugs are still open.

**Tried,** all through the built program, and chosen for what the first review left out:
- About 34,000 random journals from a new model server, a quarter of them with falsified entries. In
  these, I compared:
  - a subfolder's events and account, from its parent's standalone journal and from one that's extracted
    from that, with the server's;
  - `find` by path with `find` by id, with the standalone journal's answer and, given no gap, with the truth;
  - `account --since` with the whole account;
  - entries that are torn, zeroed or have a flipped bit with the same entries left out.

  There was no difference. Nothing crashed, even on an altered standalone journal with a mended checksum.
- Six `extract`s to one file at once, a limit on the file's size, a dangling link or a name that's 255 bytes
  or isn't UTF-8 as `--out`, a closed or full standard error, and a standalone journal appended to a
  server's. Also a snapshot with a byte order mark, extra fields or a repeated one.
- Large input: 5 million items, a tree that's 500,000 deep, 100 MB of damage, a bulk copy that's lost
  in a gap, and one path that 100,000 files had in turn.

### Bugs
1. **`account /` reports a file that's safe in the snapshot as `lost`, and again for each earlier gap.**
   - Input: `1 changed #1 in #0 log`, the same at 3 and at 5, and `6 created #2 in #0 New`. The snapshot, at 7,
     has those two and `#3 in #2 f`. So a folder was made, and the entry that put a file in it was lost.
     Run `account JOURNAL / -s SNAPSHOT`.
   - Right: three rows, and none `lost`. The journal and the snapshot know of three items, and the snapshot
     has them all. No entry mentions #3, and `find /New/f` says just `now at /New/f`. NOTES.md lets a trail that
     breaks at a gap have a row on each side, but these rows put f in #2 before the entry that creates #2,
     and repeat one guess. No owner would want the number of lost items to multiply by the number of gaps.
   - Seen: two more rows, and the totals `5 items: 3 inside, 0 moved, 0 deleted, 2 lost; 5 doubtful`.

         lost	3@1	#2?/f?	1	#2?/f?
         lost	3@3	#2?/f?	3	#2?/f?

   - At a real size, it buries the answer. Put `log`'s entry at each odd number to 399, create /New at 400, and
     take the snapshot at 100400, with 100,000 files in /New. That's 200 gaps, and the last hides a bulk copy.
     The totals are `20,000,002 items: 100,002 inside, 0 moved, 0 deleted, 19,900,000 lost`, after 842 MB of
     rows and 2.9 GB of memory. README.md gives 1.3 GB for a far larger journal.
   - A folder that's renamed in a gap does the same to its files: each is `lost` once for every run of
     entries from the folder's last entry to its next sighting.
   - `account /New` has the right rows, but its memory grows in the same way: 510 MB there, and 2.3 GB and
     154 s with 1,000 gaps, of which just one counts. Try that too when mending the first review's bug 1.
2. **`find` takes minutes for a path that many files had, if the journal has many gaps.**
   - Input: a scanner's inbox. 100,000 files, each with a new number, are created in turn as
     /Share/Office/Post/In/scan.pdf, and then moved to /Share/Office/Post/Done under names of their own,
     where the snapshot has them. One sequence number is skipped after every tenth file, so there are
     300,000 entries and 10,000 gaps. Run `find JOURNAL /Share/Office/Post/In/scan.pdf -s SNAPSHOT`.
   - Right: seconds. README.md says "With 10,000 gaps, `find` can take 10 seconds for a path that very many
     items had", and `events` prints this whole journal in 0.5 s.
   - Seen: 223 s, and 29 s with 1,000 gaps. For /Mail/in/scan.pdf it's 104 s, against 0.2 s with no gap.
3. **Minor: a name with a character from U+10FE80 to U+10FEFF can't be given in a path.** These are for
   private use, so few will meet this.
   - Input: `1 changed #1 in #0 X` and a snapshot at 1 with that item, where X is U+10FE80. Run `find` on /X.
   - Right: `1@1`, since FORMATS.md allows the name, and the path matches exactly.
   - Seen: `nothing is known as /\x{f4}\x{8f}\x{ba}\x{80}`, and exit code 3. The id `1@1` does find it.

### For the owner to decide
- **A subfolder that's renamed in a gap can take surviving entries out of its parent's journal.** Entries
  `1 changed #2 in #1 Old`, `3 created #3 in #2 f`, `4 deleted #3 in #2 f`, and a snapshot at 5 with `#1 in #0 A`
  and `#2 in #1 New`. #2 is in /A whenever it's seen, but `extract /A` leaves out entries 3 and 4, and
  `account /A` has no row for f. The warnings speak only of gaps, and not of entries that were read but
  couldn't be placed. This follows NOTES.md. Should those entries be kept, or at least counted?
- **One lost entry in a rename makes all that the folder held `lost`.** Entries `1 created #1 in #0 A`,
  `2 created #2 in #1 f`, `3 moved-from #1 in #0 A`, and a snapshot at 4 with `#1 in #0 B` and #2. Entry 4 can only
  be the other half of that move, yet `account /A` calls f `lost`, with `0 doubtful`. One flipped bit is
  enough for this. Should a gap of one entry beside half of a move be filled in?
- **A snapshot between the halves of a move must have the old place.** With `1 moved-from #1 in #0 A`, and a
  snapshot at 1 with `#1 in #0 B` and `#2 in #1 f`, it's a contradiction, with exit code 1. `account /A` then
  calls f `moved`, unmarked, though it never left #1. NOTES.md allows a journal to end there, and FORMATS.md
  doesn't say which place the snapshot has. Should both be accepted?
- **Damage to the first 8 bytes refuses the whole of a server's journal,** as `this isn't a change journal`,
  though every entry has its own checksum, and damage anywhere else is skipped. Should it be read anyway?
