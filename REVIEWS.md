# Reviews

## 2027-01-06, of 7231516
One bug, of speed. No wrong answer, panic or lost commit, beyond the gaps listed for the owner.

### Bug: one old transaction's scans make a queue take minutes
A producer adds a job, a worker takes it, and an older transaction that's still open checks the queue.
The queue never holds more than one job.

    {
      echo 'old: begin'
      for i in $(seq -w 10000); do
        printf 'p: begin\np: write job%s x\np: commit\n' $i
        printf 'w: begin\nw: scan prefix job limit 1\nw: delete job%s\nw: commit\n' $i
        echo 'old: scan prefix job limit 1'
      done
    } > queue.txt
    tsorder run db queue.txt > /dev/null

**Right:** a second or so. With 20,000 jobs it takes 0.25 s without `old`'s scans, and 0.2 s without
`w`'s. README.md says "Scans jump over deleted keys". It makes an exception for a slow transaction's
own scan, but `w` always has the newest number, and never waits.

**Seen:** 20 s for 5,000 jobs and 90 s for 10,000. 20,000 hadn't finished when it was stopped at 400 s.
The newest transaction pays as much as the old one: over 200,000 deleted keys, its `scan limit 1` took
1 ms when repeated, but 250 ms each time that the old one had scanned in between.

### For the owner to decide
README.md or NOTES.md names each of these gaps. Each was tried, and could hurt a user.
1. With an earlier `head` put back and `witness` removed, `run` cuts off a printed commit for good, gives
   its number again and exits with 0. Should it refuse, or at least warn?
2. An earlier copy of the whole folder also gives numbers again, with no warning.
3. A backup made by `cp -al` while a run is open, though idle, becomes a damaged store at that run's next
   commit ("its head is older than its last save"). README.md says to back up between runs, but NOTES.md's
   rule 8, that a run changes no other store, has no such exception.
4. A scan that waits many times is slow. One scan behind 10,000 writers that commit in key order took
   21 s. One over 500,000 keys, with 100 writers at the far end, took 39 s.
5. Slow scans swell the journal. 100 old transactions each ran one `scan limit 1` below 50,000 newer keys,
   found nothing, and left a journal of 70 MB.
6. 100,000 transactions that wrote one key in reverse order took 17 s, and a later `show` took 16 s.
7. After #3 reads x at #1, #2's write of x is refused, though it couldn't change that answer. This is
   NOTES.md's open question.
8. A bad point in a waiting session, such as `read x at 99`, only stops the script when its turn comes.
   A transaction on later lines had committed by then.

### What else was tried
- 24,000 random scripts of up to eight sessions, with every kind of step and odd keys, three to a store.
  Their output, their exit codes and the chains after each restart matched a separate model exactly.
- 150 kills of the built program during scripts with scans and reads at points. The chains, marks and
  next number came back as they were at the last printed line or a later one.
- Files removed, cut, replaced or linked, during a run and between runs. Two runs at once, a store
  inside another, closed and full streams, and the program piped into itself.
- CR LF, a byte-order mark, control characters, and points and limits beyond 64 bits.
- A 4.4 GB journal, a 100 MB value, 100,000 waiters for one key, and 500,000 waiting lines.

Not tried: power cuts, and copying files into a store at the very moment of a save.

### What's called proved
In a scratch copy with all three of these slips, `stet prove` still proved all 172 claims. The committed
code has none of them.
- A scan lists its transaction's unfinished write to be saved. README.md called it proved that nothing
  but a commit lists a write.
- A plain read (`Store.read`) empties the list of changes to save, commits and all. Only `Store.read_at`
  has the claim on what a read lists.
- A run starts from an empty store in place of the restored one, so that its numbers start again.
  README.md called it proved that a run's numbers go on from the head.
