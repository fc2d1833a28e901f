test "each kind of line" {
  expect parse_line(each("", " \t\r", "# ann: begin")) == :blank
  expect parse_line("show") == :show([])
  expect parse_line("show x  user:1") == :show(["x", "user:1"])
  expect parse_line("ann: begin") == :step("ann", :begin)
  expect parse_line("show:commit\r") == :step("show", :commit)
  expect parse_line("  ann:\tabort") == :step("ann", :abort)
  expect parse_line("ann: read user:1") == :step("ann", :read("user:1"))
  expect parse_line("ann: delete x") == :step("ann", :write("x", none))
}

test "a value is the rest of the line" {
  expect parse_line("zoë: write é  a:  b # c ") == :step("zoë", :write("é", "a:  b # c"))
}

test "each mistake" {
  expect parse_line([0xff]) fails :not_utf8
  expect parse_line(each("begin", ": begin", "ann read user:1")) fails :no_session
  expect parse_line(each("ann:", "ann: comit")) fails :unknown_action
  expect parse_line(each("ann: read", "ann: write", "ann: delete")) fails :no_key
  expect parse_line("ann: write x ") fails :no_value
  expect parse_line(each("ann: commit now", "ann: read x y")) fails :extra_words
}

test "a scan's parts are optional, and any word can be an operand" {
  all = span.with_prefix("")
  expect parse_line("a: scan") == :step("a", :scan(all, none))
  expect parse_line("a: scan from limit") == :step("a", :scan(all.at_least("limit"), none))
  expect parse_line("a: scan limit {"0".repeat(30)}7") == :step("a", :scan(all, 7))
  expect parse_line("a: scan  prefix k\tafter k1 before k5 limit 1000000000\r")
    == :step("a", :scan(span.with_prefix("k").above("k1").below("k5"), 1_000_000_000))
}

test "each mistake in a scan" {
  for parts in [
    "k", "prefix", "limit", "from a after b", "after a from b", "before z from a",
    "prefix a prefix a", "limit 1 before z", "limit 1 2",
  ] {
    expect parse_line("a: scan {parts}") fails :bad_scan
  }

  for limit in ["0", "1000000001", "+1", "-1", "1_0", "1e3", "ten", "18446744073709551617"] {
    expect parse_line("a: scan limit {limit}") fails :bad_limit
  }
}

test "a point is digits alone, and any word can be its key" {
  expect parse_line("a: read  at\tat 0010 \r") == :step("a", :read_at("at", "10"))
  expect parse_line("a: read x at {each("0", "000")}") == :step("a", :read_at("x", "0"))
  for point in ["", "+1", "-1", "#1", "1_0", "1.0", "one", "１", "1 2", "1 at 2", "at 1"] {
    expect parse_line("a: read x at {point}") fails :bad_point
  }
}

test "only a read takes a point, and only after its key" {
  expect parse_line("a: write x at 1") == :step("a", :write("x", "at 1"))
  expect parse_line("a: scan at 1") fails :bad_scan
  for step in ["read at 1", "read x AT 1", "read x y at 1", "delete x at 1", "begin at 1"] {
    expect parse_line("a: {step}") fails :extra_words
  }
}

test "no line causes a panic" (start: Bool, line: Text) {
  _ = parse_line(if start { "ann: write {line}" } else { line }) catch _ { return }
}
