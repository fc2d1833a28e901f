const words: List<Text> = [
  "\0",
  "a",
  "a\0",
  "a\0\0",
  "aa",
  "a\u{7f}",
  "aé",
  "a\u{10ffff}",
  "a\u{10ffff}z",
  "b",
  "\u{10ffff}",
]

test "each end is exact, even beside the lowest and highest characters" {
  (word, key) = (each(words), each(words))
  all = with_prefix("")
  expect all.has(key)
  expect with_prefix(word).has(key) == key.starts_with(word)
  expect all.at_least(word).has(key) == (key >= word) and all.above(word).has(key) == (key > word)
  expect all.at_most(word).has(key) == (key <= word) and all.below(word).has(key) == (key < word)
}

test "an end never widens a span" {
  span = with_prefix("k")
  expect span.at_least("a").above("a").at_most("z").below("z") == span
}
