// Ranges of keys, in byte order.

// Every key from `low` up to but not including `high`. The ends are bytes, and needn't be keys.
pub data Span { low: List<u8>, high: List<u8> }

// Keys are UTF-8, whose bytes are all below this one.
const top_byte: u8 = 0xff

pub fn Span.has(self, key: Str) -> Bool { @low[..] <= key.bytes and key.bytes < @high[..] }

pub fn with_prefix(prefix: Str) -> Span {
  claim every key: Text { result.has(key) == key.starts_with(prefix) } by {
    lacks_top_byte(key)
    prefixed_are_adjacent(prefix, key)
  }

  Span { low: copy prefix.bytes, high: concat([prefix, [top_byte]]) }
}

pub fn Span.at_least(self, first: Str) -> Span {
  claim every key: Text { result.has(key) == (@has(key) and key >= first) }

  Span { low: max(@low, copy first.bytes), high: copy @high }
}

pub fn Span.above(self, start: Str) -> Span {
  claim every key: Text { result.has(key) == (@has(key) and key > start) }

  Span { low: max(@low, just_after(start)), high: copy @high }
}

pub fn Span.at_most(self, last: Str) -> Span {
  claim every key: Text { result.has(key) == (@has(key) and key <= last) }

  Span { low: copy @low, high: min(@high, just_after(last)) }
}

pub fn Span.below(self, end: Str) -> Span {
  claim every key: Text { result.has(key) == (@has(key) and key < end) }

  Span { low: copy @low, high: min(@high, copy end.bytes) }
}

fn just_after(key: Str) -> List<u8> {
  claim every other: Text { (other.bytes < result[..]) == (other <= key) } by {
    nothing_comes_between(key, other)
  }

  concat([key, [0]])
}

proof fn nothing_comes_between(key: [u8], other: [u8]) {
  claim other.less(key + [0]) == not key.less(other)

  if key.size > 0 and other.size > 0 and key[0] == other[0] {
    nothing_comes_between(key[1..], other[1..])
  }
}

proof fn prefixed_are_adjacent(prefix: [u8], key: [u8]) {
  require every byte in key { byte < top_byte }
  claim key.starts_with(prefix) == (not key.less(prefix) and key.less(prefix + [top_byte]))

  if prefix.size > 0 and key.size > 0 and prefix[0] == key[0] {
    prefixed_are_adjacent(prefix[1..], key[1..])
  }
}

proof fn lacks_top_byte(key: Text) {
  claim every byte in key.bytes { byte < top_byte }

  prove is_utf8(key)
}
