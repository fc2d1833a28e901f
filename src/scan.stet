// Works out what a scan would read. That changes nothing, since one that has to wait reads nothing.
import ./chain { Chain, Number }
import ./index { Index, Numbers }
import ./span { Span }

pub type Limit = Int where 1 <= it <= 1_000_000_000

// The version of a key that a scan reads.
pub data Row { key: Text, writer: Number, value: Text? }

pub type ScanOutcome = found(rows: List<Row>, covered: Span) | must_wait(key: Text, writer: Number)

// The rows are the keys that it stopped at, including those that hold nothing.
pub fn walk(
  chains: Map<Text, Chain>,
  keys: Index,
  reader: Number,
  range: Span,
  limit: Limit?,
) -> ScanOutcome {
  var rows = List<Row>(), rest = copy range, found = 0
  while keys.first_stop(rest, reader) is some(key) {
    version = chains[key].latest_for(reader)
    if not version.is_committed and version.writer != reader {
      return :must_wait(key, version.writer)
    }

    rows.push(Row { key, writer: version.writer, value: version.value })
    if version.value is not none { found += 1 }
    if found == limit { return :found(rows, range.at_most(key)) }
    rest = range.above(key)
  }

  :found(rows, range)
}

// Indexes the chains for the scans of transactions that haven't begun yet. Others may stop more
// often.
pub fn index_of(chains: Map<Text, Chain>) -> Index {
  var keys = Index()

  // Sorted keys go in several times as fast.
  for key in chains.keys().sorted() { keys.put(key, later_skippers(chains[key])) }
  keys
}

// Who can skip a key from now on, until it's written again, given that this reader found nothing
// there.
pub fn skippers(chain: Chain, reader: Number) -> Numbers {
  if reader > chain.highest_writer { return later_skippers(chain) }
  Numbers { first: chain.latest_for(reader).writer, last: reader }
}

fn later_skippers(chain: Chain) -> Numbers {
  last = chain.latest_for(chain.highest_writer)
  if last.is_committed and last.value is none {
    Numbers { first: chain.highest_writer + 1 }
  } else {
    index.nobody
  }
}
