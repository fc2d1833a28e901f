test "numbers rise, whatever becomes of their transactions" {
  var store = Store.new()
  expect store.begin() == 1
  store.abort(1)
  expect store.begin() == 2 and store.begin() == 3
}

test "a commit finishes every write, and an abort removes every write" {
  var store = Store.new()
  (first, second, reader) = (store.begin(), store.begin(), store.begin())
  for key in ["x", "y"] {
    expect store.write(first, key, "kept") is none
    expect store.write(second, key, "dropped") is none
  }

  store.abort(second)
  expect store.read(reader, "x") == :must_wait(first)
  store.commit(first)
  for key in ["x", "y"] { expect store.read(reader, key) == :found(first, "kept") }
}

test "a refusal takes the transaction's other writes with it" {
  var store = Store.new()
  (writer, reader) = (store.begin(), store.begin())
  expect store.write(writer, "x", "1") is none
  expect store.read(reader, "y") == :found(0, none)
  expect store.write(writer, "y", "1") == Conflict { writer: 0, reader }
  expect not store.open.has(writer)
  expect store.read(reader, "x") == :found(0, none)
}

test "the saved changes rebuild the committed versions and their readers" {
  var store = Store.new()
  (slow, fast, reader) = (store.begin(), store.begin(), store.begin())
  expect store.write(fast, "x", "fast") is none and store.read(fast, "x") is :found(_, _)
  store.commit(fast)
  expect store.read(reader, "y") == :found(0, none)
  expect store.write(slow, "x", none) is none
  store.commit(slow)
  expect store.write(reader, "x", "unfinished") is none

  var restored = Store.new(store.last_number)
  for change in store.take_unsaved() { expect restored.restore(change) }
  store.abort(reader)
  for key in ["x", "y"] {
    expect restored.chains[key].versions == store.chains[key].versions
  }

  expect restored.begin() == 4
}

test "a change that could never have been made isn't restored" {
  var store = Store.new(3)
  expect store.restore(:wrote("x", 1, "1")) and store.restore(:read("x", 3))
  expect not store.restore(:wrote("x", each(0, 1, 2, 4), "again"))
  expect not store.restore(:read("x", 4))
}
