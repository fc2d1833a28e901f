# Reviews

## 2027-01-06, of 7231516
One bug, of speed. No wrong answer, panic or lost commit, beyond the gaps listed for the owner.

### Bug: one old transaction's scans make a queue take minutes
A producer adds a job, a worker takes it, and an older transaction that's still open checks the queue.
The queue never holds more than one job.

    {
      echo 'old: begin'
      for i in $(seq -w 10000); do
        printf 'p: begin\np: write job%s x\np: commit\n' $i
        printf 'w: begin\nw: scan prefix job limit 1\nw: delete job%s\nw: commit\n' $i
        echo 'old: scan prefix job limit 1'
      done
    } > queue.txt
    tsorder run db queue.txt > /dev/null

**Right:** a second or so. With 20,000 jobs it takes 0.25 s without `old`'s scans, and 0.2 s without
`w`'s. README.md says "Scans jump over deleted keys". It makes an exception for a slow transaction's
own scan, but `w` always has the newest number, and never waits.

**Seen:** 20 s for 5,000 jobs and 90 s for 10,000. 20,000 hadn't finished when it was stopped at 400 s.
The newest transaction pays as much as the old one: over 200,000 deleted keys, its `scan limit 1` took
1 ms when repeated, but 250 ms each time that the old one had scanned in between.

### For the owner to decide
README.md or NOTES.md names each of these gaps. Each was tried, and could hurt a user.
1. With an earlier `head` put back and `witness` removed, `run` cuts off a printed commit for good, gives
   its number again and exits with 0. Should it refuse, or at least warn?
2. An earlier copy of the whole folder also gives numbers again, with no warning.
3. A backup made by `cp -al` while a run is open, though idle, becomes a damaged store at that run's next
   commit ("its head is older than its last save"). README.md says to back up between runs, but NOTES.md's
   rule 8, that a run changes no other store, has no such exception.
4. A scan that waits many times is slow. One scan behind 10,000 writers that commit in key order took
   21 s. One over 500,000 keys, with 100 writers at the far end, took 39 s.
5. Slow scans swell the journal. 100 old transactions each ran one `scan limit 1` below 50,000 newer keys,
   found nothing, and left a journal of 70 MB.
6. 100,000 transactions that wrote one key in reverse order took 17 s, and a later `show` took 16 s.
7. After #3 reads x at #1, #2's write of x is refused, though it couldn't change that answer. This is
   NOTES.md's open question.
8. A bad point in a waiting session, such as `read x at 99`, only stops the script when its turn comes.
   A transaction on later lines had committed by then.

### What else was tried
- 24,000 random scripts of up to eight sessions, with every kind of step and odd keys, three to a store.
  Their output, their exit codes and the chains after each restart matched a separate model exactly.
- 150 kills of the built program during scripts with scans and reads at points. The chains, marks and
  next number came back as they were at the last printed line or a later one.
- Files removed, cut, replaced or linked, during a run and between runs. Two runs at once, a store
  inside another, closed and full streams, and the program piped into itself.
- CR LF, a byte-order mark, control characters, and points and limits beyond 64 bits.
- A 4.4 GB journal, a 100 MB value, 100,000 waiters for one key, and 500,000 waiting lines.

Not tried: power cuts, and copying files into a store at the very moment of a save.

### What's called proved
In a scratch copy with all three of these slips, `stet prove` still proved all 172 claims. The committed
code has none of them.
- A scan lists its transaction's unfinished write to be saved. README.md called it proved that nothing
  but a commit lists a write.
- A plain read (`Store.read`) empties the list of changes to save, commits and all. Only `Store.read_at`
  has the claim on what a read lists.
- A run starts from an empty store in place of the restored one, so that its numbers start again.
  README.md called it proved that a run's numbers go on from the head.

## 2027-01-07, of d8c0c16
The code is as it was at the first review, whose bug is still there. This one found two more: one of
speed, and a wrong answer for very rare keys. No panic or lost commit, beyond the gaps listed for the owner.

### Bug 1: scans that each wait once take minutes over deleted keys
A queue is scanned, filled and emptied. Then 2,000 workers ask for a job while the producer is adding one.

    {
      printf 'p: begin\np: scan prefix job\n'
      seq -f 'p: write job%06g x' 100000
      printf 'p: commit\np: begin\n'
      seq -f 'p: delete job%06g' 100000
      printf 'p: commit\np: begin\np: write job100001 x\n'
      for i in $(seq 2000); do
        printf 'w%s: begin\nw%s: scan prefix job limit 1\nw%s: commit\n' $i $i $i
      done
      echo 'p: commit'
    } > queue.txt
    tsorder run db queue.txt > /dev/null

**Right:** under a second. It takes 0.4 s without the scan on line 2, which finds nothing, and the rest of
the output is the same. It takes 0.6 s if the producer commits before the workers begin. README.md says
"Scans jump over deleted keys", except for a slow transaction's scan and one that waits many times. But
each worker has the newest number when it scans, and waits just once. Unlike in the first review's bug,
no old transaction scans.

**Seen:** 148 s, and 73 s with 1,000 workers. The answers are right.

### Bug 2: `tsorder show STORE KEY` shows another key if KEY has certain characters
They are the 128 private-use characters from U+10FE80 to U+10FEFF, so few users will meet it.

    key=$(printf 'k\xf4\x8f\xbb\xbf')
    printf 'a: begin\na: write %s 1\na: commit\n' "$key" | tsorder run db
    tsorder show db "$key"

**Right:** that key's chain, with `#1 "1"`. The key is a single word of UTF-8, and both a bare
`tsorder show db` and a script's `show KEY` print its commit.

**Seen:** a different key, with four characters in place of U+10FEFF, and only `#0 nothing`. There's no
warning, so the key seems never to have been written.

### For the owner to decide
These are in addition to the first review's eight. README.md names the gaps in 1 and 2, but not 3 or 4.
1. A backup was copied over a store (`cp backup/* db/`) while a run was held at each write, sync and rename
   of its start and its save. At 11 of those 18 points, the store was left damaged. At 5 of the 11, the run
   still printed its commit and exited with 0. Removing the folder and copying a new one did no harm.
2. Of 100 backups made by `cp db/* backup/` during a busy run on a 20 MB store, 64 wouldn't open ("its
   head is older than its last save"). Nothing says so until the backup is needed.
3. All that one line, or the end of the script, sets free is held in memory until it's printed. 100 scans
   of 100,000 keys took 88 MB, but 1.9 GB if their session had first waited. 10,000 sessions that each
   read and wrote one key, and were left open, took 8.3 GB for a script of 465 KB. Should there be a bound?
4. Whoever chooses the keys can make scans slow. One scan of 50,000 keys that were picked so that their
   xxh64 hashes rise in key order took 40 s, against 0.2 s for ordinary ones. Picking 150,000 took 70 s.
   Can keys come from someone who isn't trusted?

### What else was tried
- 3,008 runs of the built program, each with a kill, EIO, ENOSPC or EINTR at one of its file system calls,
  on a new store, an old one, one with a torn journal and one made of hard links. Every store reopened with
  all of the commit or none, kept what was printed and gave a fresh number. The next run left no stray file.
- Builds from before witnesses (40652ae), scans (67b7002) and reads at points (fdb4904). 1,500 of their
  stores were carried on by this build, with random scripts. Output, exit codes and chains all matched.
- 100,000 `show` commands during busy runs and 7,400 restarts. None failed.
- SIGINT, SIGTERM, SIGHUP, SIGQUIT, a stop and a resume, Ctrl-D, a terminal that hangs up, non-blocking
  pipes, a limit on file size, and input or output that stalls for 400 s.
- Files touched, or replaced by identical copies, during a run. The run carried on rightly or stopped with 3.
- Every character that a key can have, except NUL, as an argument of `show`. Keys and stores named like
  options or commands, and scripts reached through a link, a pipe or the store's own folder.
- A million transactions that each scanned and wrote, which took 10 s.

Not tried: a real power cut, though a trace of a run shows each sync in the right order. As the issue
asked, what README.md calls proved wasn't checked again.
