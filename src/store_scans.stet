// A store's scans.
//
// Where a scan's number is above all of a key's writers, its span says which version it read, and
// the chain is only marked when it's next written. On any other key, it leaves its mark at once.
part of store

// Whether the chain guards every scan's read of its key, and `scanner` is a real one if it counts.
spec fn honors_scans(chain: Chain, key: Text, scanner: Number, scans: [Scan]) -> Bool {
  (every read: Read {
    if read.key == key and was_scanned(scans, read) { chain.guards(past_of(read), scanner) }
  })
    and (scanner <= chain.highest_writer or any read: Read {
      read.key == key and read.reader == scanner and was_scanned(scans, read)
    })
}

proof fn read_is_guarded(store: Store, read: Read) {
  require store.history.has_read(read)
  claim chain_at(store.chains, read.key).guards(past_of(read), store.coverage.highest(read.key))
}

// Reads every key that it covers, and returns those that have a value.
pub fn Store.scan(edit self, reader: Number, range: Span, limit: Limit?) -> ScanOutcome {
  require @open.has(reader)
  claim scan.is_as_single_reads(result, old @chains, reader, range, limit)
  claim only_reads(old self, self)
  claim if result is :found(rows, covered) { are_serial(rows, old @history, reader, covered) }

  // It counts as a read of every key that it covers, and of no other.
  claim if result is :found(_, covered) {
    adds_reads_of(
      Scan { reader, covered, left_out: SpecSet(), writes: @history.writes },
      old @history,
      @history,
    ) and @unsaved.last() == :scanned(covered, reader)
  }

  // One that waits has read nothing. It waits for a lower number, so waits can't form a cycle.
  claim if result is :must_wait(_, writer) {
    writer < reader
      and @open.has(writer)
      and identical(@chains, old @chains)
      and identical(@coverage, old @coverage)
      and identical(@history, old @history)
      and @unsaved == old @unsaved
  }

  if @index is none { @index = scan.index_of(@chains) }
  (outcome, stops) = scan.walk(@chains, @index else panic("it was just made"), reader, range, limit)
  if outcome is :found(rows, covered) {
    proof rows_are_serial(self, rows, reader, covered)
    prove every key in stops { can_read(@history, reader, key) } by {
      latest_is_last_write(self, reader, key)
    }

    @visit_all(reader, stops)
    @cover(reader, covered, proof_only(SpecSet()))
    @unsaved.push(:scanned(covered, reader))
  }

  outcome
}

// Rule 9. Whether these are just the keys in the span that a serial run gives a value, with those
// values.
spec fn are_serial(rows: [Row], history: History, reader: Number, span: Span) -> Bool {
  opaque
  (every row in rows {
    span.has(row.key) and history.value_for(reader, row.key) == row.value
  })
    and every key: Text {
      if span.has(key) and history.value_for(reader, key) is not none {
        any row in rows { row.key == key }
      }
    }
}

proof fn rows_are_serial(store: Store, rows: [Row], reader: Number, span: Span) {
  require store.open.has(reader) and scan.are_rows_of(rows, store.chains, reader, span, none)
  claim are_serial(rows, store.history, reader, span)

  prove every key: Text {
    if span.has(key) {
      chain_at(store.chains, key).latest_for(reader).value == store.history.value_for(reader, key)
    }
  } by {
    latest_is_serial(store, reader, key)
  }
}

proof fn latest_is_serial(store: Store, reader: Number, key: Text) {
  spec latest = chain_at(store.chains, key).latest_for(reader)

  require reader > 0 and (latest.is_committed or latest.writer == reader)

  claim latest.value == store.history.value_for(reader, key)

  if latest.writer < reader {
    serial.value_carries_over(store.history, key, latest.writer, reader - 1)
  }
}

spec fn adds_reads_of(scan: Scan, before: History, after: History) -> Bool {
  every read: Read {
    after.has_read(read) == (before.has_read(read) or scan.counts_as(read))
  }
}

// Whether no transaction began, wrote or ended, and no change was taken off the list to save.
spec fn only_reads(before: Store, after: Store) -> Bool {
  after.last_number == before.last_number
    and identical(after.open, before.open)
    and identical(after.history.writes, before.history.writes)
    and identical(after.history.committed, before.history.committed)
    and before.unsaved.is_prefix_of(after.unsaved)
}

fn Store.visit_all(edit self, reader: Number, keys: [Text]) {
  proved require @open.has(reader) and every key in keys { can_read(@history, reader, key) }
  claim has_visited(old self, self, reader, keys)

  for at, key in keys {
    invariant has_visited(old self, self, reader, keys[..at])
    invariant every other, was in old @chains {
      @chains.has(other) and keeps_history(was, @chains[other])
    }

    @visit(reader, key)
  }
}

// Whether the last write up to this number, if there is one, is committed or its own.
spec fn can_read(history: History, reader: Number, key: Text) -> Bool {
  history.writes.has((reader, key)) or any read: Read {
    read.reader == reader
      and read.key == key
      and serial.is_of_last_write(read, history.writes)
      and (read.writer == 0 or history.committed.has(read.writer))
  }
}

spec fn has_visited(before: Store, after: Store, reader: Number, keys: [Text]) -> Bool {
  only_reads(before, after)
    and identical(after.history.scans, before.history.scans)
    and (every key: Text {
      if keys.has(key) or chain_at(before.chains, key).is_ready_for(reader) {
        chain_at(after.chains, key).is_ready_for(reader)
      }
    })
    and every read: Read {
      after.history.reads.has(read) == before.history.reads.has(read)
        or after.history.reads.has(read)
          and read.reader == reader
          and keys.has(read.key)
          and serial.is_of_last_write(read, before.history.writes)
    }
}

// Notes what a scan's span can't tell of a key that it stopped at.
fn Store.visit(edit self, reader: Number, key: Text) {
  proved require @open.has(reader) and can_read(@history, reader, key)
  claim has_visited(old self, self, reader, [key])

  proof latest_is_last_write(self, reader, key)
  edit chain = @chains[key]
  if reader <= chain.highest_writer {
    version = chain.latest_for(reader)
    if version.writer == reader {
      @unsaved.push(:scanned_own(key, reader))
    } else if version.highest_reader < reader {
      @unsaved.push(:scanned_overtaken(key, reader))
    }

    outcome = chain.read(reader, :by_scan)
    @history = proof_only(after_read(@history, reader, reader, key, outcome))
  }

  prove chain.is_ready_for(reader)
  if chain.latest_for(reader).value is none and edit @index is some(keys) {
    keys.put(key, scan.skippers(chain, reader))
  }
}

proof fn latest_is_last_write(store: Store, reader: Number, key: Text) {
  spec latest = chain_at(store.chains, key).latest_for(reader)
  spec found = Read { reader, point: reader, key, writer: latest.writer, value: latest.value }
  claim serial.is_of_last_write(found, store.history.writes) == (latest.writer < reader)
  claim every read: Read {
    if read.reader == reader
        and read.key == key
        and serial.is_of_last_write(read, store.history.writes) {
      read == found
    }
  }

  claim if reader > 0 {
    can_read(store.history, reader, key) == (latest.is_committed or latest.writer == reader)
  }
}

fn Store.cover(edit self, reader: Number, covered: Span, left_out: ProofOnly<SpecSet<Text>>) {
  proved require every key: Text {
    chain = chain_at(@chains, key)
    not covered.has(key)
      or if left_out.has(key) { reader <= chain.highest_writer } else { chain.is_ready_for(reader) }
  }

  spec made = Scan { reader, covered, left_out, writes: (old @history).writes }
  claim identical(@history, (old @history).with_scan(made))
    and adds_reads_of(made, old @history, @history)

  prove every key: Text {
    honors_scans(
      chain_at(@chains, key),
      key,
      max(@coverage.highest(key), if covered.has(key) { reader } else { 0 }),
      @history.scans + [made],
    )
  } by {
    new_scan_is_honored(self, made, key)
  }

  @coverage.add(covered, reader)
  @history = proof_only(@history.with_scan(made))
}

proof fn new_scan_is_honored(store: Store, made: Scan, key: Text) {
  spec chain = chain_at(store.chains, key)

  require identical(made.writes, store.history.writes)
  require not made.covered.has(key)
    or if made.left_out.has(key) {
      made.reader <= chain.highest_writer
    } else {
      chain.is_ready_for(made.reader)
    }

  claim honors_scans(
    chain,
    key,
    max(store.coverage.highest(key), if made.covered.has(key) { made.reader } else { 0 }),
    store.history.scans + [made],
  )

  latest_is_last_write(store, made.reader, key)
}

// Marks the key's chain for the scans that left only their spans. That has to come before a write.
fn Store.catch_up(edit self, key: Str) {
  claim is_caught_up(chain_at(@chains, key), key, @history)
  claim chain_at(@chains, key).is_caught_up_from(chain_at(old @chains, key), @coverage.highest(key))
  claim spares_others(old self, self, 0)

  prove every read: Read {
    if read.key == key and @history.has_read(read) {
      chain_at(@chains, key).guards(past_of(read), @coverage.highest(key))
    }
  } by {
    read_is_guarded(self, read)
  }

  scanner = @coverage.highest_scanner(key)
  if scanner > 0 {
    @chains.get_or_insert_by(key, () => Chain.new()).catch_up(scanner)
  }
}

// Whether every read of the key has left its mark.
spec fn is_caught_up(chain: Chain, key: Text, history: History) -> Bool {
  every read: Read {
    if read.key == key and history.has_read(read) { chain.guards(past_of(read), 0) }
  }
}

// Returns any key's chain, with the marks of all the scans that have covered it.
pub fn Store.chain_of(self, key: Str) -> Chain {
  claim is_caught_up(result, key, @history) and holds_only(result, key, @history)
  claim result.is_caught_up_from(chain_at(@chains, key), @coverage.highest(key))

  var chain = copy (@chains.get(key) else Chain.new())
  chain.catch_up(@coverage.highest_scanner(key))
  chain
}
