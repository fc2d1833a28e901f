# Notes

## Open questions about the spec
- **Does a refused write end its transaction?** The spec only says that the write is refused. Here it
  aborts the whole transaction, since committing the other writes would commit part of it.
- **Does a reader that's still waiting count as having read?** Here it doesn't, since it has seen
  nothing that a write could invalidate. It looks again when the wait ends.
- **Does a read still count once its transaction has aborted?** Here it does. The spec makes no
  exception, and a version remembers only its highest reader.
- **May old versions be dropped?** The spec has chains restored and never mentions pruning, so every
  committed version is kept.
- **Do rules 5 to 7 have to outlast putting back an earlier copy of the whole folder?** Here they
  don't. Nothing in the folder could show it, so that would take a record kept somewhere else.
- **Should a run refuse a store whose witness is missing or garbled, if its journal goes past its
  head?** Here it cuts the journal, which loses commits if the head is an earlier copy. Refusing would
  keep them, but would also lock out a sound store that crashed and has no witness.
- **Will a key have 100,000 open writers, or slow writers far below its latest version?** Here that's
  taken to be rare. A chain is a list, so the time grows with the square (README.md has figures). A
  tree would cure it, and the chain's proofs would have to be redone.

## Rules that must always hold
1. Committed results are those of running the transactions one at a time, in number order.
2. A write is refused if a higher number has already read the version it would follow, even if that
   read found nothing. No other write is refused.
3. Nobody sees another transaction's unfinished write. They wait, and never for each other.
4. A transaction commits all of its writes or none.
5. A commit that was printed is still there after a kill or a power cut.
6. No number is given twice, even after a restart.
7. A damaged store is reported, and never taken for a shorter history. That includes an earlier copy
   of its head, with or without its journal, as long as its witness is left.
8. A run changes no store but the one that it opened.

## Other rules
- After a refusal, the session's steps are printed as skipped until its `commit`, `abort` or `begin`.
- A reader waits for the writer that it met, even if a nearer version commits meanwhile.
- Sessions that are set free resume lowest number first, each until it waits again or has no lines left.
- When the script ends, open transactions abort, oldest first. A session that this sets free still
  runs its waiting lines, including a `commit`.
- A malformed line, a `begin` in an open transaction, or another step outside one stops the script.
  Commits before it stand, open transactions are dropped, and waiting lines don't run. A waiting
  line is only found to be out of place when its turn comes, so later lines may have committed by then.
- A commit that wasn't printed before a kill or a failure may have been saved, but only whole.
- A script is UTF-8. Names and keys are single words, and a name has no colon and doesn't start with
  `#`. A value is trimmed, can't be empty, and is printed as a JSON string.
- `show` with no keys goes in byte order, and leaves out keys that have no version and were never read.
- Beside a sound head, a witness that's missing or garbled isn't damage, and the next run replaces it.
- A new store may share a folder with other files. If one is called `head`, `journal` or `witness`,
  the folder counts as a damaged store.
- STORE may be a symbolic link, but the files in it may not.
- A damaged store is left as it is. There's no command to repair one.
