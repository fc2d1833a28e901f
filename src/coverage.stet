// The highest number whose scan has covered each possible key.
//
// It's a treap of the spans' ends, and a span marks whole subtrees. So neither adding one nor
// looking up a key visits the earlier spans, however they overlap.
import xxh
import ./chain { Number }
import ./span { Span }

// `scanner` has covered all of the keys that lead here. Further down there may be higher ones.
pub type Coverage { scanner: Number = 0, parts: Parts = :whole }

type Parts = whole | cut(edge: Edge, below: Coverage, rest: Coverage)

// An edge goes above those of lower rank. Ranks are hashes, which keeps the tree shallow.
data Edge { at: List<u8>, rank: u64 }

fn Edge.new(at: [u8]) -> Edge { Edge { at, rank: xxh.xxh64(at) } }

pub fn Coverage.new() -> Coverage {
  claim every key: Text { result.highest(key) == 0 }

  Coverage {}
}

// Returns 0 if no scan has covered the key.
pub fn Coverage.highest_scanner(self, key: Str) -> Number {
  claim result == @highest(key)

  :cut(edge, below, rest) = @parts else return @scanner
  max(
    @scanner,
    if key.bytes < edge.at[..] { below.highest_scanner(key) } else { rest.highest_scanner(key) },
  )
}

pub spec fn Coverage.highest(self, key: Text) -> Number {
  claim result >= @scanner

  :cut(edge, below, rest) = @parts else return @scanner
  max(@scanner, if key.bytes < edge.at[..] { below.highest(key) } else { rest.highest(key) })
}

pub fn Coverage.add(edit self, span: Span, scanner: Number) {
  claim every key: Text {
    @highest(key) == max((old self).highest(key), if span.has(key) { scanner } else { 0 })
  }

  if span.low < span.high { @raise(Edge(span.low), Edge(span.high), scanner) }
}

// An end of none is beyond all of the keys that lead here.
fn Coverage.raise(edit self, low: Edge?, high: Edge?, scanner: Number) {
  claim every key: Text {
    @highest(key)
      == max((old self).highest(key), if is_between(key, low, high) { scanner } else { 0 })
  }

  if low is none and high is none {
    @scanner = max(@scanner, scanner)
    return
  }

  if low is some(end) { @lift(end) }
  if high is some(end) { @lift(end) }
  :cut(edge, below, rest) = edit @parts else panic("lifting an edge leaves a cut")
  if low is some(end) and end.at >= edge.at {
    if end.at == edge.at { rest.raise(none, high, scanner) } else { rest.raise(low, high, scanner) }
  } else if high is some(end) and end.at <= edge.at {
    if end.at == edge.at {
      below.raise(low, none, scanner)
    } else {
      below.raise(low, high, scanner)
    }
  } else {
    below.raise(low, none, scanner)
    rest.raise(none, high, scanner)
  }
}

spec fn is_between(key: Text, low: Edge?, high: Edge?) -> Bool {
  (if low is some(end) { end.at[..] <= key.bytes } else { true })
    and (if high is some(end) { key.bytes < end.at[..] } else { true })
}

// Makes this the topmost edge, unless the one that's there ranks as high.
fn Coverage.lift(edit self, edge: Edge) {
  claim every key: Text { @highest(key) == (old self).highest(key) }

  if @parts is :cut(top, _, _) and top.rank >= edge.rank { return }
  (below, rest) = split(replace(edit self, Coverage {}), edge.at)
  @parts = :cut(edge, below, rest)
}

// Returns a tree for the keys below `at`, and one for the rest.
fn split(take tree: Coverage, at: [u8]) -> (Coverage, Coverage) {
  claim every key: Text {
    (old tree).highest(key)
      == if key.bytes < at { result.0.highest(key) } else { result.1.highest(key) }
  }

  Coverage { scanner, parts } = take tree
  match take parts {
    :whole => (Coverage { scanner }, Coverage { scanner })
    :cut(edge, below, rest) => if at < edge.at[..] {
      (outer, inner) = split(below, at)
      (outer.at_least(scanner), Coverage { scanner, parts: :cut(edge, inner, rest) })
    } else {
      (inner, outer) = split(rest, at)
      (Coverage { scanner, parts: :cut(edge, below, inner) }, outer.at_least(scanner))
    }
  }
}

fn Coverage.at_least(take self, scanner: Number) -> Coverage {
  claim every key: Text { result.highest(key) == max((old self).highest(key), scanner) }

  Coverage { scanner: max(@scanner, scanner), parts: take @parts }
}
