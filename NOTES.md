# Notes

## Open questions about the spec
- Should a read at a point refuse a slow writer above that point? If #5 reads x at #2 and gets #1's
  version, a write by #3 couldn't change the answer. SPEC.md's first sentence would let it through, but
  its rule on refusals (rule 2) wouldn't, since #5 has read the version it would follow. For now it's
  refused.

## Rules that must always hold
1. Committed results are those of running the transactions one at a time, in number order.
2. A write is refused if a higher number has already read the version it would follow, even if that
   read found nothing. No other write is refused.
3. Nobody sees another transaction's unfinished write. They wait, and never for each other.
4. A transaction commits all of its writes or none.
5. A commit that was printed is still there after a kill or a power cut.
6. No number is given twice, even after a restart.
7. A damaged store is reported, and never taken for a shorter history. That includes an earlier copy
   of its head, with or without its journal, as long as its witness is left.
8. A run changes no store but the one that it opened.
9. A scan finds exactly what it would in the run of rule 1, with its own changes on top. No slow writer
   can later add, change or remove a key in that answer.
10. A scan causes no refusal or wait that reading the covered keys singly wouldn't.
11. A read at an earlier point finds what the key holds at that point in the run of rule 1. No slow
    writer can later change that answer.
12. A read at a point changes no value, and its transaction's later steps happen at its own number.

## Other rules
- A refused write aborts its whole transaction.
- A read or a scan that's still waiting hasn't read anything. It looks again when the wait ends.
- A read or a scan still counts once its transaction has aborted.
- Every committed version is kept.
- Rules 5 to 7 don't outlast putting back an earlier copy of the whole folder.
- If the witness is missing or garbled, a run cuts off what the journal has past its head. That loses
  commits if the head is an earlier copy.
- 100,000 open writers of one key, or slow writers far below its latest version, are taken to be rare.
  Their time may grow with the square.
- A scan that reaches its limit covers its range up to and including the last key found. Any other
  covers its whole range. It reads every key that it covers, written or not, and no other.
- Where a scan covers its transaction's own write or delete, it reads that version and not the one
  below. So a slow writer can still slip in there, and an abort leaves no mark on that key.
- A scan's limit may have leading zeros, but no sign.
- A transaction can read at any point from 0 to its own number, where it's a plain read. A higher one is
  out of place, however many digits it has, and even if that number has committed (rule 1).
- A read at a point waits if its version is another's and unfinished, and prints the wait as a plain
  read does. It marks that version alone, with the reader's number and not the point.
- A transaction that has written a key can write it again and commit, even if a read at a point has
  since marked the version below.
- After a refusal, the session's steps are printed as skipped until its `commit`, `abort` or `begin`.
- A reader waits for the writer that it met, even if a nearer version commits meanwhile.
- Sessions that are set free resume lowest number first, each until it waits again or has no lines left.
- When the script ends, open transactions abort, oldest first. A session that this sets free still
  runs its waiting lines, including a `commit`.
- A malformed line, a `begin` in an open transaction, or another step outside one stops the script.
  Commits before it stand, open transactions are dropped, and waiting lines don't run. A waiting
  line is only found to be out of place when its turn comes, so later lines may have committed by then.
- A commit that wasn't printed before a kill or a failure may have been saved, but only whole.
- A script is UTF-8. Names and keys are single words, and a name has no colon and doesn't start with
  `#`. A value is trimmed, can't be empty, and is printed as a JSON string.
- `show` with no keys goes in byte order, and lists those that have a version beyond #0, or that a
  `read` step found at #0. A scan adds none.
- Beside a sound head, a witness that's missing or garbled isn't damage, and the next run replaces it.
- A new store may share a folder with other files. If one is called `head`, `journal` or `witness`,
  the folder counts as a damaged store.
- STORE may be a symbolic link, but the files in it may not.
- A damaged store is left as it is. There's no command to repair one.
