fn key_of(number: Int) -> Text { number.zero_pad(5) }

fn depth_of(tree: Tree) -> Int {
  :node(left, _, right, _) = tree else return 0
  1 + max(depth_of(left), depth_of(right))
}

test "the first stop is the least key in the span that can't be skipped" (
  puts: List<(u8, u8, u8)>,
  low: u8,
  high: u8,
) {
  var index = Index(), model = Map<Int, Numbers>()
  for (key, first, last) in puts {
    skippers = Numbers { first: first % 4, last: last % 8 }
    index.put(key_of(key), skippers)
    model[key] = skippers
  }

  range = span.with_prefix("").at_least(key_of(low)).below(key_of(high))
  for scanner in 0..8 {
    keys = model.keys().filter(key => low <= key < high and not model[key].has(scanner))
    expect index.first_stop(range, scanner) == keys.min().map(key => key_of(key))
  }
}

test "the tree stays shallow when keys come in order" {
  var index = Index()
  step = each(1, -1)
  for i in 0..4000 { index.put(key_of(5000 + i * step), nobody) }
  expect depth_of(index.root) < 50
}
