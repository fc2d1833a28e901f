fn key_of(number: Int) -> Text { number.zero_pad(5) }

fn span_of(low: Int, high: Int) -> Span {
  span.with_prefix("").at_least(key_of(low)).below(key_of(high))
}

fn Coverage.depth(self) -> Int {
  :cut(_, below, rest) = @parts else return 0
  1 + max(below.depth(), rest.depth())
}

test "each key has the highest scanner that covered it" (scans: List<(u8, u8, u8)>) {
  var coverage = Coverage()
  for (low, high, scanner) in scans { coverage.add(span_of(low, high), scanner) }
  for key in 0..256 {
    covering = scans.filter(((low, high, _)) => low <= key < high)
    expect coverage.highest_scanner(key_of(key)) == (covering.map(scan => Int(scan.2)).max() else 0)
  }
}

test "the tree stays shallow when spans come in order, nest or repeat" {
  var coverage = Coverage()
  (low_step, high_step) = each((2, 2), (-2, -2), (-1, 1), (0, 1), (0, 0))
  for i in 0..2000 {
    coverage.add(span_of(5000 + i * low_step, 5001 + i * high_step), i)
  }

  expect coverage.depth() < 50
}
