# Notes

## Open questions about the spec
- **Does a refused write end its transaction?** The spec only says that the write is refused. Here it
  aborts the whole transaction, since committing the other writes would commit part of it.
- **Does a reader that's still waiting count as having read?** Here it doesn't, since it has seen
  nothing that a write could invalidate. It looks again when the wait ends.
- **Does a read still count once its transaction has aborted?** Here it does. The spec makes no
  exception, and a version remembers only its highest reader.
- **May old versions be dropped?** The spec has chains restored and never mentions pruning, so every
  committed version is kept.

## Rules that must always hold
1. Committed results are those of running the transactions one at a time, in number order.
2. A write is refused if a higher number has already read the version it would follow, even if that
   read found nothing. No other write is refused.
3. Nobody sees another transaction's unfinished write. They wait, and never for each other.
4. A transaction commits all of its writes or none.
5. A commit that was printed is still there after a kill or a power cut.
6. No number is given twice, even after a restart.
7. A damaged store is reported, and never taken for a shorter history.
