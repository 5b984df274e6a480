# Reviews

## 2027-01-08, at e61e19f
An entry below is its sequence number, action, item, parent and name.

**Tried,** all through the built program:
- About 20,000 random journals from a model server written for this review, with reused numbers, gaps
  and, in three of ten, falsified entries. Paths, a folder's events, and an account's rows and relative
  paths were checked against the truth, and standalone journals against the server's. Nothing crashed,
  and the only differences came with a warning about the folder (the first two points for the owner).
- Odd names, the longest name, the largest numbers, malformed snapshots, a journal that's cut short or
  doubled, pipes, links, an `--out` that exists, a full disk for the output, and wrong options.
- Large input: 300,000 numbers that differ only in their high bits, a folder of 100,000 files that's
  moved out and back 50,000 times, and 200,000 files with up to 10,000 gaps.

I found no wrong path, row or total, and nothing wrong with `--relative`.

### Bugs
1. **`account` takes minutes on a large folder if the journal has many gaps,** even gaps that don't count.
   - Input: a snapshot at 20001 with `#1 in #0 Share`, and `#N in #1 fN` for N from 2 to 200001. The
     journal has `K changed #2 in #1 f2` for each odd K from 1 to 20001, so 10,000 gaps. Run
     `account JOURNAL /Share -s SNAPSHOT`, and again with `--since 20001`, which leaves no gap that counts.
   - Right: the 200,000 rows in seconds. Nothing ever moves, the same rows take 0.7 s with ten gaps, and
     `events`, `find` and `extract /Share` each take half a second or less on this very input.
   - Seen: the right totals after 337 s, and 335 s with `--since`. With 2,000 gaps it's 58 s. A more
     lifelike share, with 200,000 files in 1,000 subfolders, 100,000 entries and 1,000 gaps, takes 124 s.
     README.md does say that the time grows with the rows times the gaps, but stops at 200 gaps.
2. **Minor: `extract` exits with 101 if it can't print its last line.**
   - Input: `extract JOURNAL FOLDER -s SNAPSHOT -o NEW > /dev/full`, with any sound journal.
   - Right: one of the codes in README.md, which are 0 to 3. The other three commands say
     `pathfinder: standard output: the disk is full`, and exit with 2.
   - Seen: `The program couldn't write its standard output.` and exit code 101. NEW is written, and reads back.

### For the owner to decide
All of these follow README.md or NOTES.md, but could hurt a user.
- **An unmarked row may be from another folder.** Entries `1 changed #1 in #0 A`, `2 changed #2 in #1 old`,
  `6 created #3 in #1 new`, and a snapshot at 6 with #1 and #3. The gap may have deleted /A and made a
  new one. Yet `account 1@1 --since 6` gives `inside 3@7 /A/new` and `0 doubtful`, with only a warning on
  standard error. Should the rows be marked when it's the folder that may have been replaced?
- **A folder that's renamed or moved in a gap may seem to have held nothing.** Entries `1 changed #1 in #0 A`,
  `4 deleted #2 in #1 f`, and a snapshot at 4 with `#1 in #0 B` and `#3 in #1 g`. `account /A` warns that #1
  can't be followed, prints `0 items`, and exits with 0. Only `find /A` gives the lead to /B. Should `account` too?
- **`--since` may ask for more than the journal has, with no warning.** With only `500 deleted #2 in #1 f`,
  `account /A --since 100` gives one row and exits with 0, though it can't see entries 100 to 499.
  A journal that's cut to its first 8 bytes passes as sound in the same way, with nothing moved or deleted.
- **An older standalone journal gives a short account, with no warning.** Entries `1 moved-from #2 in #1 Sub`,
  `2 moved-to #2 in #0 Sub`, and a snapshot at 2 with `#1 in #0 A`, `#2 in #0 Sub` and `#3 in #2 f`. If the
  program of e541903 extracts /A, today's account of that file has no row for f, and exits with 0.
- **A standalone journal may give away another folder's file names.** Entries `1 changed #2 in #1 salaries`,
  `6 created #3 in #1 memo`, and a snapshot at 6 with `#1 in #0 Public` and #3. /Public's file has
  `/Public?/salaries`, though #1 may have been /Payroll then. Should `extract` be able to leave guesses out?
