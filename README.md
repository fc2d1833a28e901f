# tsorder

A multiversion store that fixes each transaction's place in history when it starts, and a command
that drives it with scripted sessions. A slow writer can slip a version into the middle of a key's
history. It's refused only if a later transaction has already read the version it would follow.

    stet build -o tsorder

    ./tsorder run data <<'END'
    ann: begin
    bob: begin
    cy: begin
    bob: write x 20
    cy: read x
    bob: commit
    ann: write x 10
    cy: read y
    ann: write y 10
    cy: commit
    show
    END

prints

    ann #1 begins
    bob #2 begins
    cy #3 begins
    bob #2 writes x = "20"
    cy #3 waits for #2 to read x
    bob #2 commits
    cy #3 reads x = "20" from #2
    ann #1 writes x = "10"
    cy #3 reads y = nothing from #0
    ann #1 is refused and aborts: #3 has already read y from #0
    cy #3 commits
    x
      #0 nothing
      #2 "20", read by #3
    y
      #0 nothing, read by #3

Every chain starts with #0, the time before any transaction, so a read that found nothing is
remembered like any other.

## Commands
- `tsorder run STORE [SCRIPT]` runs a script, or standard input, and makes the folder STORE if it's
  missing. It answers lines as they arrive, so you can type them. One run has a store at a time.
- `tsorder show STORE [KEYS...]` prints the committed chains, even during a run or after a kill.

| A script's line | Does |
|-|-|
| `NAME: begin` | Starts a transaction in that session, with the next number |
| `NAME: read KEY` | Reads, or waits if the version is another transaction's and unfinished. The session's later lines wait with it |
| `NAME: write KEY VALUE` | Writes the rest of the line |
| `NAME: delete KEY` | Writes a version that holds nothing |
| `NAME: commit`, `NAME: abort` | Ends the transaction |
| `show [KEYS...]` | Prints chains, with their unfinished versions |
| `# …` | Nothing |

The exit code is 1 for a mistake in the script, 2 for wrong arguments or a script that can't be
read, 3 if the store is missing, in use, damaged or can't be saved, and 4 if output was lost.
Refusals and aborts aren't errors.

## Files and size
STORE/journal has every committed write and every rise in a version's highest reader. STORE/head has
the last number given, and the size and checksum of the part of the journal that counts.
STORE/witness is written after the head, and says how far it went, so that an earlier head isn't taken
for the latest. A batch of lines is saved first and printed afterward.

Back up and restore the whole folder, between runs. Nothing can tell that it's an earlier copy, so the
numbers since then are given again. The same goes for an earlier head if the witness is also earlier,
missing or garbled. A store from before there were witnesses gets one at its next run.

Nothing is pruned, the whole store is held in memory, and each command replays the journal. A million
small transactions took 3 s, 190 MB of memory and 42 MB of disk, and `show` then took 2 s. Slipping
a version in moves the later ones, which only tells in the extreme: 100,000 transactions that wrote
one key in reverse order took 12 s, and 17 s to restore.

## What's proved
Of the store in memory, for any sequence of calls:
- A read gives the transaction's own write, or else the committed version with the highest lower
  number. That answer stays right: the version never changes, and no other ever lands between it and
  the reader. This is what makes the results those of running in number order.
- A write is refused exactly when a higher number has read the version it would follow.
- A read waits exactly when its version is another's and unfinished, and only for a lower number.
- A commit keeps all of its transaction's writes, and an abort leaves none. No committed version is
  ever changed or dropped.
- Each transaction gets a higher number than any that the store has given or was started with.

Of saving: a batch is printed only after its save has succeeded, and a save syncs the journal before
it replaces the head.

## What's only tested
- Parsing, resuming sessions, the printed text, and which changes are saved and restored. Random
  scripts of five sessions are judged against a serial run and the spec's rules, across restarts.
- That printed commits survive whole and numbers aren't reused. A simulation tries kills, power cuts
  and disk failures at the file operations, and a script kills the built program.
- That damage is reported. Checksums are compared on every load, and a test changes and cuts each
  byte of both files.
