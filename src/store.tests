import ./span

test "numbers rise, whatever becomes of their transactions" {
  var store = Store.new()
  expect store.begin() == 1
  store.abort(1)
  expect store.begin() == 2 and store.begin() == 3
}

test "a commit finishes every write, and an abort removes every write" {
  var store = Store.new()
  (first, second, reader) = (store.begin(), store.begin(), store.begin())
  for key in ["x", "y"] {
    expect store.write(first, key, "kept") is none
    expect store.write(second, key, "dropped") is none
  }

  store.abort(second)
  expect store.read(reader, "x") == :must_wait(first)
  store.commit(first)
  for key in ["x", "y"] { expect store.read(reader, key) == :found(first, "kept") }
}

test "a refusal takes the transaction's other writes with it" {
  var store = Store.new()
  (writer, reader) = (store.begin(), store.begin())
  expect store.write(writer, "x", "1") is none
  expect store.read(reader, "y") == :found(0, none)
  expect store.write(writer, "y", "1") == Conflict { writer: 0, reader }
  expect not store.open.has(writer)
  expect store.read(reader, "x") == :found(0, none)
}

test "the saved changes rebuild the committed versions and their readers" {
  var store = Store.new()
  (slow, fast, reader) = (store.begin(), store.begin(), store.begin())
  expect store.write(fast, "x", "fast") is none and store.read(fast, "x") is :found(_, _)
  store.commit(fast)
  expect store.read(reader, "y") == :found(0, none)
  expect store.write(slow, "x", none) is none
  store.commit(slow)
  expect store.write(reader, "x", "unfinished") is none

  var restored = Store.new(store.last_number)
  for change in store.take_unsaved() { expect restored.restore(change) }
  store.abort(reader)
  for key in ["x", "y"] {
    expect restored.chains[key].versions == store.chains[key].versions
  }

  expect restored.begin() == 4
}

test "a change that could never have been made isn't restored" {
  var store = Store.new(3)
  expect store.restore(:wrote("x", 1, "1")) and store.restore(:read("x", 3))
  expect not store.restore(:wrote("x", each(0, 1, 2, 4), "again"))
  expect not store.restore(:read("x", 4))
  expect not store.restore(
    each(Change.scanned(all_keys, 4), :scanned_own("x", 4), :scanned_overtaken("x", 4))
  )
  expect store.restore(:scanned(all_keys, 3)) and not store.restore(:wrote("y", 2, "under a scan"))
}

const all_keys = span.with_prefix("")

fn Store.keys_found(edit self, reader: Number, limit: Limit? = none) -> List<Text> {
  :found(rows, _) = @scan(reader, all_keys, limit) else panic("expected no wait")
  rows.map(row => row.key)
}

fn Store.marks_of(self, key: Str) -> List<Number> {
  @chain_of(key).versions.map(version => version.highest_reader)
}

fn Store.restarted(self) -> Store {
  var restored = Store.new(@last_number)
  for change in @unsaved { expect restored.restore(change) }
  restored
}

test "a scan that waits has read nothing, and a limit stops it short of the wait" {
  var store = Store.new()
  (slow, reader) = (store.begin(), store.begin())
  expect store.write(slow, "y", "1") is none and store.write(reader, "x", "2") is none
  expect store.scan(reader, all_keys, none) == :must_wait("y", slow)
  expect store.marks_of("a") == [0] and store.marks_of("x") == [0, 0]
  expect store.keys_found(reader, 1) == ["x"]
  expect store.write(slow, "x\0", "1") is none
  expect store.write(slow, "a", "1") == Conflict { writer: 0, reader }
}

test "a scan of its own write leaves no mark below it, even after an abort and a restart" {
  var store = Store.new()
  (first, second, own) = (store.begin(), store.begin(), store.begin())
  _ = store.keys_found(first)
  expect store.write(own, "x", each(none, some("3"))) is none
  for _ in 0..2 { _ = store.keys_found(own) }
  expect store.marks_of("x") == [first, own] and store.restarted().marks_of("x") == [first]

  store.abort(own)
  _ = store.keys_found(second)
  expect store.marks_of("x") == [second] and store.restarted().marks_of("x") == [second]
}

test "a slow scan marks the version that it read, under a later scan's span" {
  var store = Store.new()
  (slow, writer, fast) = (store.begin(), store.begin(), store.begin())
  expect store.write(writer, "x", each(none, some("2"))) is none
  store.commit(writer)
  _ = store.keys_found(fast)
  expect store.keys_found(slow) == []
  expect store.marks_of("x") == [slow, fast] and store.restarted().marks_of("x") == [slow, fast]
}

test "only a read by name counts as a miss, even if it raises no mark" {
  var store = Store.new()
  (reader, scanner, writer) = (store.begin(), store.begin(), store.begin())
  expect store.write(writer, "x", "3") is none and store.keys_found(scanner) == []
  expect not store.chain_of("x").was_missed and not store.restarted().chain_of("x").was_missed
  expect store.read(reader, "x") == :found(0, none)
  expect store.chain_of("x").was_missed and store.restarted().chain_of("x").was_missed
}

test "a read at a point waits only for the version there, and passes over its own write" {
  var store = Store.new()
  (first, second, reader) = (store.begin(), store.begin(), store.begin())
  for writer in [first, second, reader] { expect store.write(writer, "x", "v{writer}") is none }
  expect store.read_at(reader, "x", point: first) == :must_wait(first)
  expect store.marks_of("x") == [0, 0, 0, 0]

  store.commit(first)
  expect store.read_at(reader, "x", point: first) == :found(first, "v1")
  expect store.marks_of("x") == [0, reader, 0, 0]
  expect store.read(reader, "x") == :found(reader, "v3")
}

test "a read at a point refuses just the slow writers that would follow its version" {
  var store = Store.new()
  for _ in 1..=7 { _ = store.begin() }
  for writer in [2, 5] {
    expect store.write(writer, "x", "v{writer}") is none
    store.commit(writer)
  }

  expect store.read_at(7, "x", point: 3) == :found(2, "v2")
  for slow in [3, 4] {
    expect store.write(slow, "x", "late") == Conflict { writer: 2, reader: 7 }
  }

  for slow in [1, 6] { expect store.write(slow, "x", "late") is none }
}
