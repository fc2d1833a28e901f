// Works out what a scan would read. That changes nothing, since one that has to wait reads nothing.
import ./chain { Chain, Number }
import ./index { Index, Numbers }
import ./span { Span }

pub type Limit = Int where 1 <= it <= 1_000_000_000

// A value that a scan found, and who wrote it.
pub data Row { key: Text, writer: Number, value: Text }

pub type ScanOutcome = found(rows: List<Row>, covered: Span) | must_wait(key: Text, writer: Number)

// A key that has no chain is like one that nobody has touched.
pub spec fn chain_at(chains: Map<Text, Chain>, key: Text) -> Chain {
  chains.get(key) else Chain.new()
}

// Whether this is what reading the range's keys singly would give, in order and up to the limit.
pub spec fn is_as_single_reads(
  outcome: ScanOutcome,
  chains: Map<Text, Chain>,
  reader: Number,
  range: Span,
  limit: Limit?,
) -> Bool {
  match outcome {
    :found(rows, covered) => are_rows_of(rows, chains, reader, covered, end: none)
      and if is_short(rows, limit) {
        covered == range
      } else {
        limit == rows.size and every key: Text {
          covered.has(key) == (range.has(key) and key <= rows[rows.size - 1].key)
        }
      }
    :must_wait(key, writer) => {
      latest = chain_at(chains, key).latest_for(reader)
      range.has(key)
        and latest.writer == writer
        and writer != reader
        and not latest.is_committed
        and any rows: List<Row> {
          is_short(rows, limit) and are_rows_of(rows, chains, reader, range, end: key)
        }
    }
  }
}

spec fn is_short(rows: [Row], limit: Limit?) -> Bool {
  if limit is some(most) { rows.size < most } else { true }
}

// Whether no read in the span would wait, and these are the ones that would find a value. If
// there's an `end`, only the keys below it count.
pub spec fn are_rows_of(
  rows: [Row],
  chains: Map<Text, Chain>,
  reader: Number,
  span: Span,
  end: Text?,
) -> Bool {
  is_ascending(rows)
    and (every row in rows {
      span.has(row.key) and is_below(row.key, end) and is_row_of(row, chains, reader)
    })
    and every key: Text {
      if span.has(key) and is_below(key, end) { accounts_for(rows, chains, reader, key) }
    }
}

spec fn is_below(key: Text, end: Text?) -> Bool {
  if end is some(bound) { key < bound } else { true }
}

spec fn is_ascending(rows: [Row]) -> Bool {
  every j in 0..rows.size {
    every i in 0..j { rows[i].key < rows[j].key }
  }
}

spec fn is_row_of(row: Row, chains: Map<Text, Chain>, reader: Number) -> Bool {
  latest = chain_at(chains, row.key).latest_for(reader)
  row.writer == latest.writer and latest.value == row.value
}

spec fn accounts_for(rows: [Row], chains: Map<Text, Chain>, reader: Number, key: Text) -> Bool {
  latest = chain_at(chains, key).latest_for(reader)
  (latest.is_committed or latest.writer == reader)
    and (latest.value is none or any row in rows { row.key == key })
}

// Whether the index lets this reader skip only what it may.
pub spec fn is_index_for(keys: Index, chains: Map<Text, Chain>, reader: Number) -> Bool {
  every key: Text {
    keys.stops(reader, key) or chain_at(chains, key).can_skip(reader)
  }
}

// Also returns the keys that it stopped at, including those that hold nothing.
pub fn walk(
  chains: Map<Text, Chain>,
  keys: Index,
  reader: Number,
  range: Span,
  limit: Limit?,
) -> (ScanOutcome, List<Text>) {
  proved require is_index_for(keys, chains, reader)
  claim is_as_single_reads(result.0, chains, reader, range, limit)
  claim if result.0 is :found(_, covered) {
    (every key in result.1 { covered.has(key) }) and every key: Text {
      if covered.has(key) { result.1.has(key) or chain_at(chains, key).can_skip(reader) }
    }
  }

  var rows = List<Row>(), stops = List<Text>(), rest = copy range
  while keys.first_stop(rest, reader) is some(key) {
    invariant is_short(rows, limit) and is_ascending(rows)
    invariant every other: Text {
      if rest.has(other) { range.has(other) }
    }

    invariant every stop in stops {
      range.has(stop) and every other: Text {
        if rest.has(other) { stop < other }
      }
    }

    invariant every row in rows { stops.has(row.key) and is_row_of(row, chains, reader) }
    invariant every stop in stops { accounts_for(rows, chains, reader, stop) }
    invariant every other: Text {
      if range.has(other) and keys.stops(reader, other) { rest.has(other) or stops.has(other) }
    }

    version = chains[key].latest_for(reader)
    if not version.is_committed and version.writer != reader {
      prove are_rows_of(rows, chains, reader, range, end: key)
      return (:must_wait(key, version.writer), stops)
    }

    stops.push(key)
    if version.value is some(value) {
      rows.push(Row { key, writer: version.writer, value })
      if rows.size == limit { return (:found(rows, range.at_most(key)), stops) }
    }

    rest = range.above(key)
  }

  (:found(rows, range), stops)
}

// Indexes the chains for the scans of transactions that haven't begun yet. Others may stop more
// often.
pub fn index_of(chains: Map<Text, Chain>) -> Index {
  claim every reader: Number { is_index_for(result, chains, reader) }

  var keys = Index()

  // Sorted keys go in several times as fast.
  in_order = chains.keys().sorted()
  for at, key in in_order {
    invariant every done in in_order[..at] {
      every reader: Number {
        keys.stops(reader, done) or chain_at(chains, done).can_skip(reader)
      }
    }

    keys.put(key, later_skippers(chains[key]))
  }

  keys
}

// Who can skip a key from now on, until it's written again, given that this reader found nothing
// there.
pub fn skippers(chain: Chain, reader: Number) -> Numbers {
  proved require chain.can_skip(reader)
  claim every other: Number {
    if result.has(other) { chain.can_skip(other) }
  }

  if reader > chain.highest_writer { return later_skippers(chain) }
  Numbers { first: chain.latest_for(reader).writer, last: reader }
}

fn later_skippers(chain: Chain) -> Numbers {
  claim every reader: Number {
    if result.has(reader) { chain.can_skip(reader) }
  }

  last = chain.latest_for(chain.highest_writer)
  if last.is_committed and last.value is none {
    Numbers { first: chain.highest_writer + 1 }
  } else {
    index.nobody
  }
}
