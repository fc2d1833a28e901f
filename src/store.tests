test "numbers rise, whatever becomes of their transactions" {
  var store = Store.new()
  expect store.begin() == 1
  store.abort(1)
  expect store.begin() == 2 and store.begin() == 3
}

test "a commit finishes every write, and an abort removes every write" {
  var store = Store.new()
  (first, second, reader) = (store.begin(), store.begin(), store.begin())
  for key in ["x", "y"] {
    expect store.write(first, key, "kept") is none
    expect store.write(second, key, "dropped") is none
  }

  store.abort(second)
  expect store.read(reader, "x") == :must_wait(first)
  store.commit(first)
  for key in ["x", "y"] { expect store.read(reader, key) == :found(first, "kept") }
}

test "a refusal takes the transaction's other writes with it" {
  var store = Store.new()
  (writer, reader) = (store.begin(), store.begin())
  expect store.write(writer, "x", "1") is none
  expect store.read(reader, "y") == :found(0, none)
  expect store.write(writer, "y", "1") == Conflict { writer: 0, reader }
  expect not store.open.has(writer)
  expect store.read(reader, "x") == :found(0, none)
}
