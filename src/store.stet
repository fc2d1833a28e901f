// The transactions and the chains of all keys, in memory.
part store_scans

import bytes { Bytes }
import ./chain {
  Access, Chain, Conflict, Number, PastRead, ReadOutcome, Version, keeps_others, keeps_scans,
  only_adds_marks,
}
import ./coverage { Coverage }
import ./index { Index, nobody }
import ./scan { Limit, Row, ScanOutcome, chain_at }
import ./serial { History, Read, Scan, was_scanned }
import ./span { Span }

// What has to be saved for the committed chains to be rebuilt. A write becomes one when it commits.
pub type Change =
  | wrote(key: Text, writer: Number, value: Text?)
  | read(key: Text, reader: Number)
  | scanned(covered: Span, reader: Number)
  // These come before their scan's span, for the keys where it doesn't tell which version was read.
  | scanned_own(key: Text, reader: Number)        // The reader had written the key.
  | scanned_overtaken(key: Text, reader: Number)  // A higher number had.
  // A read at a point below the reader's number, which found this writer's version.
  | read_earlier(key: Text, reader: Number, point: Number, writer: Number)

pub Change is Bytes { is_saved = true }

pub type Store {
  pub readonly last_number: Number = 0,
  pub readonly chains: Map<Text, Chain> = Map(),
  pub readonly open: Map<Number, Set<Text>> = Map(),  // each open transaction's written keys
  pub readonly coverage: Coverage = Coverage(),
  index: Index? = none,  // It's made by the first scan, so that other scripts don't pay for it.
  pub readonly unsaved: List<Change> = [],
  pub readonly history: ProofOnly<History> = proof_only(serial.empty_history()),
}
  claim every number, _ in @open { 0 < number <= @last_number }

  // All or nothing: none of an open transaction's versions is committed, and every other one is.
  claim every key, chain in @chains {
    every version in chain.versions {
      version.writer <= @last_number
        and if @open.get(version.writer) is some(written) {
          not version.is_committed and written.has(key)
        } else {
          version.is_committed
        }
    }
  }

  claim every number, written in @open {
    every key in written {
      @chains.get(key) is some(chain) and chain.has_unfinished(number)
    }
  }

  // The chains hold just what was written and read, so no step can touch another's values.
  claim every key, chain in @chains { holds_only(chain, key, @history) }
  claim every writer: Number, key: Text {
    if @history.writes.has((writer, key)) {
      writer > 0 and @chains.has(key) and has_version(@chains[key], writer)
    }
  }

  claim every read in @history.reads.keys() {
    @chains.has(read.key) and remembers(@chains[read.key], read)
  }

  claim every number in @history.committed.keys() {
    number <= @last_number and not @open.has(number)
  }

  claim every write, _ in @history.writes { @open.has(write.0) or @history.committed.has(write.0) }

  claim every key: Text {
    honors_scans(chain_at(@chains, key), key, @coverage.highest(key), @history.scans)
  }

  claim if @index is some(keys) {
    every reader: Number {
      if @open.has(reader) or reader > @last_number { scan.is_index_for(keys, @chains, reader) }
    }
  }

  claim every method { (old @history).scans.is_prefix_of(@history.scans) }
  claim every method { @last_number >= old @last_number }

  // No committed version is ever changed or dropped, and no read is forgotten.
  claim every method {
    every key, was in old @chains { @chains.has(key) and keeps_history(was, @chains[key]) }
  }

spec fn holds_only(chain: Chain, key: Text, history: History) -> Bool {
  (every version in chain.versions {
    version.writer == 0
      or history.writes.has((version.writer, key))
        and history.writes[(version.writer, key)] == version.value
  })
    and every past in chain.past_reads {
      history.has_read(Read {
        reader: past.reader,
        point: past.point,
        key,
        writer: past.writer,
        value: past.value,
      })
    }
}

spec fn has_version(chain: Chain, writer: Int) -> Bool {
  any version in chain.versions { version.writer == writer }
}

spec fn remembers(chain: Chain, read: Read) -> Bool { chain.past_reads.has(past_of(read)) }

spec fn past_of(read: Read) -> PastRead {
  PastRead { reader: read.reader, point: read.point, writer: read.writer, value: read.value }
}

spec fn keeps_history(before: Chain, after: Chain) -> Bool {
  (every past in before.past_reads { after.past_reads.has(past) })
    and every was in before.versions {
      not was.is_committed or any version in after.versions {
        version.writer == was.writer and version.value == was.value and version.is_committed
      }
    }
}

// Whether every transaction but this one is still open, with the same unfinished values.
spec fn spares_others(before: Store, after: Store, number: Number) -> Bool {
  (every other, _ in after.open { other == number or before.open.has(other) })
    and (every other, _ in before.open { other == number or after.open.has(other) })
    and every key, chain in before.chains {
      every was in chain.versions {
        was.is_committed
          or was.writer == number
          or after.chains.has(key) and any version in after.chains[key].versions {
            version.writer == was.writer and version.value == was.value and not version.is_committed
          }
      }
    }
}

// Rules 1, 9 and 11, for reads. Each got what it would have if the committed transactions had run
// one at a time, in number order. That holds of every store, so it's true whatever commits later.
pub proof fn reads_are_serial(store: Store, read: Read) {
  require store.history.has_read(read)
  claim read.reader > 0 and read.point <= read.reader
  claim read.value == store.history.value_after(min(read.point, read.reader - 1), read.key)

  read_is_guarded(store, read)

  serial.value_carries_over(store.history, read.key, read.writer, min(read.point, read.reader - 1))
}

// Rule 1, for what's stored. At any point in that order, a key's latest committed version holds
// what such a run would have left.
pub proof fn versions_are_serial(store: Store, key: Text, version: Version, point: Number) {
  require store.chains.has(key) and store.chains[key].versions.has(version)
  require version.is_committed and version.writer <= point
  require every later in store.chains[key].versions {
    if version.writer < later.writer <= point { not later.is_committed }
  }

  claim version.value == store.history.value_after(point, key)

  // No write to the key was committed between this version and that point.
  serial.value_carries_over(store.history, key, version.writer, point)
}

// The first transaction gets the number after `last_number`.
pub fn Store.new(last_number: Number = 0) -> Store {
  claim result.last_number == last_number and identical(result.history, serial.empty_history())

  Store { last_number }
}

// Returns the changes since the last call, in the order that they were made.
pub fn Store.take_unsaved(edit self) -> List<Change> {
  claim result == old @unsaved and identical(self, Store { ..old self, unsaved: [] })

  replace(edit @unsaved, [])
}

// Repeats a saved change, under the same rules as when it was made. Returns false if it breaks
// them.
//
// Changes have to come in order, except that those of `read_earlier` go last. Such a read doesn't
// wait for an unfinished write above its point, and its mark would refuse that write, which is
// saved later.
pub fn Store.restore(edit self, take change: Change) -> Bool {
  require @open.is_empty()
  claim @open.is_empty() and @last_number == old @last_number and @unsaved == old @unsaved
  claim if result and old change is :wrote(key, writer, value) {
    identical(@history, (old @history).with_write(writer, key, value).with_commit(writer))
  }

  // It makes up no read that wasn't saved.
  claim every read in @history.reads.keys() {
    (old @history).reads.has(read)
      or old change == :read_earlier(read.key, read.reader, read.point, read.writer)
      or read.point == read.reader
        and (old change == :read(read.key, read.reader)
          or old change == :scanned_overtaken(read.key, read.reader))
  }

  claim every read: Read {
    not was_scanned(@history.scans, read)
      or was_scanned((old @history).scans, read)
      or (old change is :scanned(covered, reader)
        and reader == read.reader
        and covered.has(read.key))
  }

  @index = none
  access: Access = if change is :read(_, _) { :by_name } else { :by_scan }
  match take change {
    :wrote(key, writer, value) => {
      if writer > @last_number { return false }
      spec restored = @history.with_write(writer, key, value).with_commit(writer)
      @catch_up(key)
      edit chain = @chains.get_or_insert_by(key, () => Chain.new())
      if chain.has_committed(writer) or chain.write(writer, value) is not none { return false }
      chain.commit(writer)
      @history = proof_only(restored)
    }
    :read(key, reader) | :scanned_overtaken(key, reader) => {
      if reader > @last_number { return false }
      outcome = @chains.get_or_insert_by(key, () => Chain.new()).read(reader, access)
      @history = proof_only(after_read(@history, reader, reader, key, outcome))
    }
    :read_earlier(key, reader, point, writer) => {
      if not (point < reader <= @last_number) { return false }
      edit chain = @chains.get_or_insert_by(key, () => Chain.new())
      if chain.latest_for(point).writer != writer { return false }
      outcome = chain.read_at(reader, point)
      @history = proof_only(after_read(@history, reader, point, key, outcome))
    }
    :scanned_own(key, reader) => {
      if reader > @last_number { return false }
      @catch_up(key)
      @chains.get_or_insert_by(key, () => Chain.new()).note_writer(reader)
    }
    :scanned(covered, reader) => {
      if reader > @last_number { return false }
      spec saved_singly = SpecSet.of(SpecMap.of(@chains).keys())
        .filter(key => chain_at(@chains, key).highest_writer >= reader)
      @cover(reader, covered, proof_only(saved_singly))
    }
  }

  true
}

pub fn Store.begin(edit self) -> Number {
  claim result == old @last_number + 1 and @last_number == result
  claim @open.has(result) and identical(@history, old @history)
  claim spares_others(old self, self, result) and @unsaved == old @unsaved

  @last_number += 1
  @open[@last_number] = Set()
  @last_number
}

pub fn Store.read(edit self, reader: Number, key: Str) -> ReadOutcome {
  claim is_answer(result, @chains[key].latest_for(reader), reader)
  claim identical(@history, after_read(old @history, reader, reader, key, result))

  @read_at(reader, key, reader)
}

// Finds what the key holds after the transactions up to and including `point`.
pub fn Store.read_at(edit self, reader: Number, key: Str, point: Number) -> ReadOutcome {
  require @open.has(reader) and point <= reader
  claim @open.has(reader) and spares_others(old self, self, reader)

  // A reader only waits for an open transaction with a lower number, so waits can't form a cycle.
  claim if result is :must_wait(writer) { writer < reader and @open.has(writer) }
  claim is_answer(result, @chains[key].latest_for(point), reader)
  claim if result is :found(writer, value) {
    writer == reader or @chains[key].past_reads.has(PastRead { reader, point, writer, value })
  }

  // At its own number, it's told its own last write, if any. Other answers go into the history.
  claim identical(@history, after_read(old @history, reader, point, key, result))
  claim if point == reader and @history.writes.has((reader, key)) {
    result == :found(reader, @history.writes[(reader, key)])
  } else {
    not (result is :found(writer, _) and writer == reader)
  }

  // It's listed for saving if it raises a committed version's mark, or is the key's first miss.
  spec before = (old @chains).get(key) else Chain.new()
  spec was = before.latest_for(point)
  claim @unsaved
    == if (was.is_committed and was.highest_reader < reader)
        or (was.writer == 0 and not before.was_missed) {
          old @unsaved + [
            if point == reader {
              Change.read(key, reader)
            } else {
              Change.read_earlier(key, reader, point, was.writer)
            },
          ]
        } else {
          old @unsaved
        }

  edit chain = @chains.get_or_insert_by(key, () => Chain.new())
  version = chain.latest_for(point)
  is_first_miss = version.writer == 0 and not chain.was_missed
  if (version.is_committed and version.highest_reader < reader) or is_first_miss {
    @unsaved.push(
      if point == reader {
        :read(key, reader)
      } else {
        :read_earlier(key, reader, point, version.writer)
      }
    )
  }

  outcome = chain.read_at(reader, point)
  @history = proof_only(after_read(@history, reader, point, key, outcome))
  outcome
}

spec fn after_read(
  history: History,
  reader: Number,
  point: Number,
  key: Text,
  outcome: ReadOutcome,
) -> History {
  if outcome is :found(writer, value) and writer != reader {
    history.with_read(Read { reader, point, key, writer, value })
  } else {
    history
  }
}

spec fn is_answer(outcome: ReadOutcome, latest: Version, reader: Int) -> Bool {
  is_readable = latest.is_committed or latest.writer == reader
  match outcome {
    :found(writer, value) => is_readable and writer == latest.writer and value == latest.value
    :must_wait(writer) => not is_readable and writer == latest.writer
  }
}

// A value of none deletes the key. A write that's refused aborts its transaction.
pub fn Store.write(edit self, writer: Number, key: Str, take value: Text?) -> Conflict? {
  require @open.has(writer)
  spec was = chain_at(old @chains, key)
  spec scanner = (old @coverage).highest(key)
  claim (result is not none)
    == (was.latest_for(writer).highest_reader > writer
      or scanner > max(was.highest_writer, writer)
        and was.latest_for(writer) == was.latest_for(scanner))

  // It's refused exactly when a higher number has really read the version that it would follow.
  claim (result is not none) == any read: Read {
    (old @history).has_read(read)
      and read.key == key
      and read.writer < writer < read.reader
      and read.writer == was.latest_for(writer).writer
  }

  // So it never changes what a reader was told.
  claim every read: Read {
    if (old @history).has_read(read) and read.key == key and read.writer < writer <= read.point {
      writer == read.reader or result is not none
    }
  }

  claim if result is none {
    identical(@history, (old @history).with_write(writer, key, old value))
  } else {
    identical(@history, (old @history).with_abort(writer))
  }

  claim @open.has(writer) == (result is none)
  claim spares_others(old self, self, writer) and @unsaved == old @unsaved
  claim if result is not none { has_no_versions(@chains, writer) }
  claim if result is none {
    @chains[key].has_unfinished(writer) and @chains[key].latest_for(writer).value == old value
  }

  spec accepted = @history.with_write(writer, key, value)
  @catch_up(key)
  conflict = @chains.get_or_insert_by(key, () => Chain.new()).write(writer, value)
  if conflict is none {
    if edit @index is some(keys) { keys.put(key, nobody) }
    _ = @open[writer].add(key)
    @history = proof_only(accepted)
  } else {
    @abort(writer)
  }

  conflict
}

pub fn Store.commit(edit self, number: Number) {
  require @open.has(number)
  claim not @open.has(number) and spares_others(old self, self, number)
  claim identical(@history, (old @history).with_commit(number))
  claim every key in (old @open)[number] { @chains[key].has_committed(number) }
  claim every key in (old @open)[number] {
    @chains[key].latest_for(number).value == (old @chains)[key].latest_for(number).value
  }

  claim (old @unsaved).is_prefix_of(@unsaved)
  claim are_changes_of(@unsaved[(old @unsaved).size..], @history, number)

  @unsaved.append(@changes_of(number))
  finish_writes(edit @chains, @open[number], number, :commit)
  prove every other, written in @open {
    every key in written {
      other == number
        or (old @chains)[key].has_unfinished(other) and @chains[key].has_unfinished(other)
    }
  }

  _ = @open.swap_remove(number)
  @history = proof_only(@history.with_commit(number))
}

pub fn Store.abort(edit self, number: Number) {
  require @open.has(number)
  claim not @open.has(number) and spares_others(old self, self, number)
  claim identical(@history, (old @history).with_abort(number))
  claim has_no_versions(@chains, number) and @unsaved == old @unsaved

  finish_writes(edit @chains, @open[number], number, :abort)
  _ = @open.swap_remove(number)
  @history = proof_only(@history.with_abort(number))
}

spec fn has_no_versions(chains: Map<Text, Chain>, writer: Int) -> Bool {
  every _, chain in chains {
    every version in chain.versions { version.writer != writer }
  }
}

// Whether these changes have all of a transaction's writes, and nothing of another's.
spec fn are_changes_of(changes: [Change], history: History, number: Number) -> Bool {
  (every key: Text {
    if history.writes.has((number, key)) {
      changes.has(:wrote(key, number, history.writes[(number, key)]))
    }
  }) and every change in changes { is_change_of(change, history, number) }
}

spec fn is_change_of(change: Change, history: History, number: Number) -> Bool {
  match change {
    :wrote(key, writer, value) => writer == number
      and history.writes.has((writer, key))
      and history.writes[(writer, key)] == value
    :read(key, reader) => reader == number and history.writes.has((reader, key))
    :scanned(_, _) | :scanned_own(_, _) | :scanned_overtaken(_, _) => false
    :read_earlier(_, _, _, _) => false
  }
}

fn Store.changes_of(self, writer: Number) -> List<Change> {
  require @open.has(writer)
  claim are_changes_of(result, @history, writer)

  keys = @open[writer]
  var changes = List<Change>()
  for key in keys {
    invariant every change in changes { is_change_of(change, @history, writer) }
    invariant every done in keys {
      _rest.has(done) or changes.has(:wrote(done, writer, @history.writes[(writer, done)]))
    }

    version = @chains[key].latest_for(writer)
    changes.push(:wrote(key, writer, version.value))

    // Its read of its own version couldn't be saved before that version was.
    if version.highest_reader == writer { changes.push(:read(key, writer)) }
  }

  changes
}

type Ending = commit | abort

fn finish_writes(edit chains: Map<Text, Chain>, keys: Set<Text>, writer: Number, ending: Ending) {
  proved require every key in keys { chains.has(key) and chains[key].has_unfinished(writer) }
  claim every key: Text { chains.has(key) == (old chains).has(key) }
  claim every key, was in old chains {
    if keys.has(key) {
      is_finished(was, chains[key], writer, ending)
    } else {
      identical(chains[key], was)
    }
  }

  for key in keys {
    invariant every other: Text { chains.has(other) == (old chains).has(other) }
    invariant every other, was in old chains {
      if keys.has(other) and not _rest.has(other) {
        is_finished(was, chains[other], writer, ending)
      } else {
        identical(chains[other], was)
      }
    }

    match ending {
      :commit => chains[key].commit(writer)
      :abort => chains[key].abort(writer)
    }
  }
}

spec fn is_finished(before: Chain, after: Chain, writer: Number, ending: Ending) -> Bool {
  keeps_others(before, after, writer)
    and keeps_scans(before, after, writer)
    and (every version in after.versions {
      version.writer != writer or (ending == :commit and version.is_committed)
    })
    and (ending == :abort or after.latest_for(writer).value == before.latest_for(writer).value)
    and (ending == :abort or any version in after.versions { version.writer == writer })
}
