// What it means to run transactions one at a time, in number order. This is only for claims, and
// knows nothing of chains, marks or waits.
import ./chain { Number }
import ./span { Span }

// What a transaction was told of a key, and which other one wrote that. A plain read's point is its
// reader's number.
pub data Read { reader: Number, point: Number, key: Text, writer: Number, value: Text? }

// A scan, with the writes that had been made by then. Only a restored one leaves out any keys,
// since its reads of those were saved singly.
pub spec data Scan {
  reader: Number,
  covered: Span,
  left_out: SpecSet<Text>,
  writes: SpecMap<(Number, Text), Text?>,
}

// A scan counts as a read of each key that it covers.
pub spec fn Scan.counts_as(self, read: Read) -> Bool {
  read.reader == @reader
    and @covered.has(read.key)
    and not @left_out.has(read.key)
    and is_of_last_write(read, @writes)
}

// Whether it's a plain read of the last of these writes up to its number, and that was another's.
pub spec fn is_of_last_write(read: Read, writes: SpecMap<(Number, Text), Text?>) -> Bool {
  opaque
  source = (read.writer, read.key)
  read.writer < read.reader
    and read.point == read.reader
    and (if read.writer == 0 {
      read.value is none
    } else {
      writes.has(source) and writes[source] == read.value
    })
    and every later: Number {
      if read.writer < later <= read.reader { not writes.has((later, read.key)) }
    }
}

pub spec fn was_scanned(scans: [Scan], read: Read) -> Bool {
  opaque

  claim if result { read.point == read.reader }

  any scan in scans { scan.counts_as(read) }
}

// What a store's callers have asked of it and been told.
pub spec data History {
  writes: SpecMap<(Number, Text), Text?>,  // the last value that each transaction gave each key
  reads: SpecSet<Read>,
  scans: List<Scan>,
  committed: SpecSet<Number>,
}

pub spec fn empty_history() -> History {
  History { writes: SpecMap(), reads: SpecSet(), scans: [], committed: SpecSet() }
}

pub spec fn History.with_read(self, read: Read) -> History {
  History { ..self, reads: @reads.with_key(read) }
}

pub spec fn History.with_scan(self, scan: Scan) -> History {
  History { ..self, scans: @scans + [scan] }
}

// Whether this read was made, singly or by a scan.
pub spec fn History.has_read(self, read: Read) -> Bool {
  @reads.has(read) or was_scanned(@scans, read)
}

pub spec fn History.with_write(self, writer: Number, key: Text, value: Text?) -> History {
  History { ..self, writes: @writes.with_entry((writer, key), value) }
}

pub spec fn History.with_commit(self, number: Number) -> History {
  History { ..self, committed: @committed.with_key(number) }
}

// An abort takes back its transaction's writes. Its reads still count.
pub spec fn History.with_abort(self, number: Number) -> History {
  History { ..self, writes: @writes.filter((write, _) => write.0 != number) }
}

pub spec fn History.has_committed_write(self, writer: Number, key: Text) -> Bool {
  @committed.has(writer) and @writes.has((writer, key))
}

// What the key holds once the committed transactions up to `last` have run, one after another.
pub spec fn History.value_after(self, last: Number, key: Text) -> Text? {
  if last == 0 { return none }
  if @has_committed_write(last, key) { @writes[(last, key)] } else { @value_after(last - 1, key) }
}

// What a transaction finds when its turn comes in that run, with its own changes on top.
pub spec fn History.value_for(self, reader: Number, key: Text) -> Text? {
  if @writes.has((reader, key)) { return @writes[(reader, key)] }
  if reader == 0 { none } else { @value_after(reader - 1, key) }
}

// Transactions that commit no write to a key leave its value as it was.
pub proof fn value_carries_over(history: History, key: Text, first: Number, last: Number) {
  require first <= last
  require every number: Number {
    if first < number <= last { not history.has_committed_write(number, key) }
  }

  claim history.value_after(last, key) == history.value_after(first, key)

  if first < last { value_carries_over(history, key, first, last - 1) }
}
