// Keys in byte order, each with the numbers whose scans can skip it.
//
// It's a treap whose nodes know who can skip all of their keys. So a scan crosses a long run of
// deleted keys, such as the front of a queue, without visiting each one.
import xxh
import ./chain { Number }
import ./span { Span }

// The numbers from `first` to `last`, including both.
pub data Numbers { first: Number, last: Number = Int.max_value() }

const everybody = Numbers { first: 0 }
pub const nobody = Numbers { first: 1, last: 0 }

pub fn Numbers.has(self, number: Number) -> Bool { @first <= number <= @last }

fn Numbers.shared_with(self, other: Numbers) -> Numbers {
  Numbers { first: max(@first, other.first), last: min(@last, other.last) }
}

pub type Index { root: Tree = :empty }
  claim is_sound(@root)

// `common` is who can skip every key in the node.
type Tree = empty | node(left: Tree, entry: Entry, right: Tree, common: Numbers)

// An entry goes above those of lower rank. Ranks are hashes, which keeps the tree shallow.
data Entry { key: Text, rank: u64, skippers: Numbers }

spec fn is_sound(tree: Tree) -> Bool {
  :node(left, entry, right, common) = tree else return true
  is_sound(left)
    and is_sound(right)
    and common == common_to(left, entry, right)
    and (every key: Text { lookup(left, key) is none or key < entry.key })
    and (every key: Text { lookup(right, key) is none or key > entry.key })
}

spec fn lookup(tree: Tree, key: Text) -> Numbers? {
  :node(left, entry, right, _) = tree else return none
  if key == entry.key { return entry.skippers }
  if key < entry.key { lookup(left, key) } else { lookup(right, key) }
}

spec fn stops(tree: Tree, scanner: Number, key: Text) -> Bool {
  lookup(tree, key) is some(skippers) and not skippers.has(scanner)
}

// Whether this number's scans have to visit the key. A key that was never put stops nobody.
pub spec fn Index.stops(self, scanner: Number, key: Text) -> Bool { stops(@root, scanner, key) }

pub fn Index.new() -> Index {
  claim every scanner: Number, key: Text { not result.stops(scanner, key) }

  Index {}
}

pub fn Index.put(edit self, key: Str, skippers: Numbers) {
  claim every scanner: Number, other: Text {
    @stops(scanner, other)
      == if other == key { not skippers.has(scanner) } else { (old self).stops(scanner, other) }
  }

  put(edit @root, Entry { key, rank: xxh.xxh64(key), skippers })
}

// Returns the first key in the span that the scanner can't skip.
pub fn Index.first_stop(self, span: Span, scanner: Number) -> Text? {
  claim if result is some(first) { span.has(first) and @stops(scanner, first) }
  claim every key: Text {
    if span.has(key) and @stops(scanner, key) { result is some(first) and first <= key }
  }

  first_stop(@root, span, scanner)
}

fn first_stop(tree: Tree, span: Span, scanner: Number) -> Text? {
  proved require is_sound(tree)
  claim if result is some(first) { span.has(first) and stops(tree, scanner, first) }
  claim every key: Text {
    if span.has(key) and stops(tree, scanner, key) { result is some(first) and first <= key }
  }

  :node(left, entry, right, common) = tree else return none
  proof common_skip_all(tree, scanner)
  if common.has(scanner) { return none }
  if entry.key.bytes < span.low[..] { return first_stop(right, span, scanner) }
  if entry.key.bytes >= span.high[..] { return first_stop(left, span, scanner) }

  first_stop(left, span, scanner) else {
    return if entry.skippers.has(scanner) { first_stop(right, span, scanner) } else { entry.key }
  }
}

proof fn common_skip_all(tree: Tree, scanner: Number) {
  require is_sound(tree)
  claim every key: Text {
    not (common_of(tree).has(scanner) and stops(tree, scanner, key))
  }

  if tree is :node(left, _, right, _) {
    common_skip_all(left, scanner)
    common_skip_all(right, scanner)
  }
}

fn put(edit tree: Tree, take added: Entry) {
  proved require is_sound(tree)
  claim every key: Text {
    lookup(tree, key)
      == if key == (old added).key { (old added).skippers } else { lookup(old tree, key) }
  }

  claim is_sound(tree)

  if edit tree is :node(left, entry, right, common) and entry.rank >= added.rank {
    if added.key == entry.key {
      entry.skippers = added.skippers
    } else if added.key < entry.key {
      put(edit left, added)
    } else {
      put(edit right, added)
    }

    common = common_to(left, entry, right)
    return
  }

  (below, above) = split(replace(edit tree, :empty), added.key)
  tree = joined(below, added, above)
}

// Returns the keys below `at`, and those above it.
fn split(take tree: Tree, at: Str) -> (Tree, Tree) {
  proved require is_sound(tree)
  claim every key: Text {
    lookup(result.0, key) == if key < at { lookup(old tree, key) } else { none }
  }

  claim every key: Text {
    lookup(result.1, key) == if key > at { lookup(old tree, key) } else { none }
  }

  claim is_sound(result.0) and is_sound(result.1)

  :node(left, entry, right, _) = take tree else return (:empty, :empty)
  if at == entry.key { return (left, right) }
  if at < entry.key {
    (below, above) = split(left, at)
    (below, joined(above, entry, right))
  } else {
    (below, above) = split(right, at)
    (joined(left, entry, below), above)
  }
}

fn joined(take left: Tree, take entry: Entry, take right: Tree) -> Tree {
  common = common_to(left, entry, right)
  :node(left, entry, right, common)
}

fn common_to(left: Tree, entry: Entry, right: Tree) -> Numbers {
  entry.skippers.shared_with(common_of(left)).shared_with(common_of(right))
}

fn common_of(tree: Tree) -> Numbers {
  if tree is :node(_, _, _, common) { common } else { everybody }
}
