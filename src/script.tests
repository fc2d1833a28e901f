test "each kind of line" {
  expect parse_line(each("", " \t\r", "# ann: begin")) == :blank
  expect parse_line("show") == :show([])
  expect parse_line("show x  user:1") == :show(["x", "user:1"])
  expect parse_line("ann: begin") == :step("ann", :begin)
  expect parse_line("show:commit\r") == :step("show", :commit)
  expect parse_line("  ann:\tabort") == :step("ann", :abort)
  expect parse_line("ann: read user:1") == :step("ann", :read("user:1"))
  expect parse_line("ann: delete x") == :step("ann", :write("x", none))
}

test "a value is the rest of the line" {
  expect parse_line("zoë: write é  a:  b # c ") == :step("zoë", :write("é", "a:  b # c"))
}

test "each mistake" {
  expect parse_line([0xff]) fails :not_utf8
  expect parse_line(each("begin", ": begin", "ann read user:1")) fails :no_session
  expect parse_line(each("ann:", "ann: comit")) fails :unknown_action
  expect parse_line(each("ann: read", "ann: write", "ann: delete")) fails :no_key
  expect parse_line("ann: write x ") fails :no_value
  expect parse_line(each("ann: commit now", "ann: read x y")) fails :extra_words
}

test "no line causes a panic" (start: Bool, line: Text) {
  _ = parse_line(if start { "ann: write {line}" } else { line }) catch _ { return }
}
