// What it means to run transactions one at a time, in number order. This is only for claims, and
// knows nothing of chains, marks or waits.
import ./chain { Number }

// What a transaction was told of a key that it hadn't written yet, and who wrote that.
pub data Read { reader: Number, key: Text, writer: Number, value: Text? }

// What a store's callers have asked of it and been told.
pub spec data History {
  writes: SpecMap<(Number, Text), Text?>,  // the last value that each transaction gave each key
  reads: SpecSet<Read>,
  committed: SpecSet<Number>,
}

pub spec fn empty_history() -> History {
  History { writes: SpecMap(), reads: SpecSet(), committed: SpecSet() }
}

pub spec fn History.with_read(self, read: Read) -> History {
  History { ..self, reads: @reads.with_key(read) }
}

pub spec fn History.with_write(self, writer: Number, key: Text, value: Text?) -> History {
  History { ..self, writes: @writes.with_entry((writer, key), value) }
}

pub spec fn History.with_commit(self, number: Number) -> History {
  History { ..self, committed: @committed.with_key(number) }
}

// An abort takes back its transaction's writes. Its reads still count.
pub spec fn History.with_abort(self, number: Number) -> History {
  History { ..self, writes: @writes.filter((write, _) => write.0 != number) }
}

pub spec fn History.has_committed_write(self, writer: Number, key: Text) -> Bool {
  @committed.has(writer) and @writes.has((writer, key))
}

// What the key holds once the committed transactions up to `last` have run, one after another.
pub spec fn History.value_after(self, last: Number, key: Text) -> Text? {
  if last == 0 { return none }
  if @has_committed_write(last, key) { @writes[(last, key)] } else { @value_after(last - 1, key) }
}

// Transactions that commit no write to a key leave its value as it was.
pub proof fn value_carries_over(history: History, key: Text, first: Number, last: Number) {
  require first <= last
  require every number: Number {
    if first < number <= last { not history.has_committed_write(number, key) }
  }

  claim history.value_after(last, key) == history.value_after(first, key)

  if first < last { value_carries_over(history, key, first, last - 1) }
}
