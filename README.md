# tsorder

A multiversion store that fixes each transaction's place in history when it starts, and a command
that drives it with scripted sessions. A slow writer can slip a version into the middle of a key's
history. It's refused only if a later transaction has already read the version it would follow.

    stet build -o tsorder

    ./tsorder run data <<'END'
    ann: begin
    bob: begin
    cy: begin
    bob: write x 20
    cy: read x
    bob: commit
    ann: write x 10
    cy: read y
    ann: write y 10
    cy: commit
    show
    END

prints

    ann #1 begins
    bob #2 begins
    cy #3 begins
    bob #2 writes x = "20"
    cy #3 waits for #2 to read x
    bob #2 commits
    cy #3 reads x = "20" from #2
    ann #1 writes x = "10"
    cy #3 reads y = nothing from #0
    ann #1 is refused and aborts: #3 has already read y from #0
    cy #3 commits
    x
      #0 nothing
      #2 "20", read by #3
    y
      #0 nothing, read by #3

Every chain starts with #0, the time before any transaction, so a read that found nothing is
remembered like any other.

## Commands
- `tsorder run STORE [SCRIPT]` runs a script, or standard input, and makes the folder STORE if it's
  missing. It answers lines as they arrive, so you can type them. One run has a store at a time.
- `tsorder show STORE [KEYS...]` prints the committed chains, even during a run or after a kill.

| A script's line | Does |
|-|-|
| `NAME: begin` | Starts a transaction in that session, with the next number |
| `NAME: read KEY` | Reads, or waits if the version is another transaction's and unfinished. The session's later lines wait with it |
| `NAME: read KEY at N` | Reads what the key holds after the transactions up to and including #N (see Reading at a point) |
| `NAME: scan [prefix P] [from A \| after A] [before B] [limit N]` | Reads a range of keys (see Scans) |
| `NAME: write KEY VALUE` | Writes the rest of the line |
| `NAME: delete KEY` | Writes a version that holds nothing |
| `NAME: commit`, `NAME: abort` | Ends the transaction |
| `show [KEYS...]` | Prints chains, with their unfinished versions |
| `# …` | Nothing |

The exit code is 1 for a mistake in the script, 2 for wrong arguments or a script that can't be
read, 3 if the store is missing, in use, replaced, damaged or can't be saved, and 4 if output was
lost. Refusals and aborts aren't errors.

## Scans
A scan prints the keys that have a value for its transaction, in byte order: those that start with P,
are at least A (`from`) or above it (`after`), and are below B. It stops after N, from 1 to 1000000000.
Here two sessions each make sure that a room is free, and only one gets to book it:

    ./tsorder run rooms <<'END'
    ann: begin
    bob: begin
    ann: scan prefix room1/
    bob: scan prefix room1/
    ann: write room1/ann noon
    bob: write room1/bob noon
    bob: scan prefix room1/ limit 10
    bob: commit
    show room1/zoe
    END

prints

    ann #1 begins
    bob #2 begins
    ann #1 ends its scan: 0 found
    bob #2 ends its scan: 0 found
    ann #1 is refused and aborts: #2 has already read room1/ann from #0
    bob #2 writes room1/bob = "noon"
    bob #2 reads room1/bob = "noon" from #2
    bob #2 ends its scan: 1 found
    bob #2 commits
    room1/zoe
      #0 nothing, read by #2

A scan counts as a read of every key in its range, written or not. If it finds N keys, that only goes
as far as the last of them. If one of those reads would wait, the scan waits without having read
anything, and then starts afresh. It adds no key to those that a bare `show` lists.

A run's first scan sorts the keys, which for a million took under 2 s and about 200 MB. From then on,
writes keep them in order, at about 5 microseconds each. On that store, 100,000 scans of ten keys mixed
with 100,000 new keys took 6 s, and reopening it took 1 s. Scans jump over deleted keys. But a slow
transaction's scan may have to visit, and save a mark for, each key that it covers and that a higher
number has written. And one that waits many times goes over its keys again each time.

## Reading at a point
`read KEY at N` finds what the key holds after the transactions up to and including #N, which needn't
have written it. The transaction's later steps still happen at its own number. This puts back a price
that #2 overwrote:

    ./tsorder run shop <<'END'
    ann: begin
    ann: write price 20
    ann: commit
    bob: begin
    bob: write price 2000
    bob: commit
    cy: begin
    cy: read price at 1
    cy: write price 20
    cy: commit
    END

prints

    ann #1 begins
    ann #1 writes price = "20"
    ann #1 commits
    bob #2 begins
    bob #2 writes price = "2000"
    bob #2 commits
    cy #3 begins
    cy #3 reads price at #1 = "20" from #1
    cy #3 writes price = "20"
    cy #3 commits

N is digits alone, from 0 to the transaction's own number, where it finds what a plain read would. A
higher one stops the script, even if that number has committed, since it comes later in history.

Like any read, it waits if its version is another's and unfinished, and marks that version with the
reader's own number. So a slow writer that would follow the version is refused, even one above N.

On a chain of a million versions, a million such reads took 7 s. Replaying their marks added 3 s and
100 MB to each later command.

## Files and size
STORE/journal has every committed write, what each scan covered, and the reads that left a mark. Once
it has a scan, builds from before there were scans take it for damaged, and the same goes for a read at an
earlier point. STORE/head has the last number given, and the size and checksum of the part of the
journal that counts.
STORE/witness is written after the head, and says how far it went, so that an earlier head isn't taken
for the latest. A batch of lines is saved first and printed afterward.

Back up and restore the whole folder, between runs. An earlier copy of all of it can't be detected: it
opens with its shorter history, and the numbers since then are given again. The same goes for an earlier
head if the witness is also earlier, missing or garbled. A run then also cuts the later commits off the
journal. A store from before there were witnesses gets one at its next run. A copy may be made of hard
links, since a run first gives its store a journal of its own.

A run whose store is moved, removed or replaced stops at its next save, and leaves the new one alone.
But copying files into the folder just as a run is starting or saving can still damage the store.

Nothing is pruned, the whole store is held in memory, and each command replays the journal. A million
small transactions took 3 s, 190 MB of memory and 42 MB of disk, and `show` then took 2 s. Slipping
a version in or aborting it moves the key's later ones, which only tells in the extreme. Each of these
took 10 to 14 s: 100,000 transactions that wrote one key in reverse order, as many that wrote it and
were left open, and 1,000 slow writers below a million versions. Committed slips cost about as much
again at every later command.

## What's proved
Of the store in memory, for any sequence of steps:
- Results are those of the *serial run*: the committed transactions, run one at a time in number order
  (src/serial.stet). Each key's committed versions hold what that run would have left.
- A read gives its transaction's own last write, or else what the serial run held just before that
  transaction. A read at an earlier point N gives what it held just after #N.
- A scan finds just the keys in its range that a read would find a value for, in order and up to its
  limit. `prefix`, `from`, `after` and `before` each keep exactly the keys that Scans says. A scan counts
  as a read of every key that it covers, and of no other.
- Those answers stay right whatever commits later, and reading changes no value.
- A write is refused exactly when a higher number has read the version it would follow, whether plainly,
  at a point or by a scan. A transaction's second write of a key replaces its first, and isn't refused.
- A read waits exactly when its version is another's and unfinished, and only for a lower number.
- A scan waits exactly when reading its keys singly would, for the same writer, and has then read nothing.
- A commit keeps all of its transaction's writes, and an abort or a refusal leaves none. No committed
  version is ever changed or dropped.
- No step ends another transaction, or changes its unfinished values.
- Each transaction gets a higher number than any that the store has given or was started with.

Of saving, for which the store keeps a list of unsaved changes:
- A commit puts all of its writes on that list, and a scan the range that it covered. A read at a point
  goes on it if it's a committed version's highest reader so far, or the first `read` to find its key at #0.
- A run prints a batch only after it has saved everything on the list, and the last number given. It
  prints nothing after a failed save.
- A save adds exactly the listed changes to the journal and syncs it. It then replaces the head with one
  that counts them, and only then writes the witness.
- A save writes only through the folder and files that the run has open.
- Neither command accepts a head that's behind the witness, provided that the witness could be read.
- The store that's restored for a run goes on from the head's last number. Until it has been restored,
  the run doesn't save a head or cut the journal.
- `show` syncs the folder after it reads the head.

The proofs about saving are about which calls are made, with what, and in what order. They don't model
a crash or say what the files hold afterward. So it's only tested that commits, reads and numbers carry
over from one run to the next.

## What's only tested
- Parsing, passing each line to the store, resuming sessions and the printed text. Random scripts of
  five sessions are judged against a serial run and the spec's rules, across restarts.
- That plain reads are listed for saving, that a listed change stays on the list until it's saved, and
  that an unfinished write is never saved.
- That the files read back as the same chains, that printed commits and reads survive, and that numbers
  aren't reused. Simulations try kills, power cuts and disk failures at the file operations, under
  scripts that read, write, delete, wait, abort and are refused. The store has to come back as it was at
  the last printed line or a later one. A script kills the built program during the same kinds of step.
- That a scan saves enough to restore its marks, including on keys that it or a higher number has
  written. Random scripts with scans are judged as single reads, across restarts and the same faults.
- That a point above the reader's number stops the script, and that reads at points are restored with
  their marks. Random scripts with points are judged across restarts and the same faults.
- Which keys a bare `show` lists, and that scans and reads at points stay quick at full size.
- That one run has a store at a time, and that `show` is right during a run.
- That a command keeps to one store if another takes its name, and that a run then stops.
- That a run leaves a linked copy of its store alone, and that a new store overwrites no file.
- That damage is reported. Tests change and cut each byte of each file, remove files, and put back
  earlier heads. The witness's own bytes, and its sync, are only tested.

## What's checked at run time
Every load compares the checksums, and replays the journal under the store's rules. Every read, scan,
write, commit and abort checks that its transaction is open, and a read that its point isn't above its
number.
