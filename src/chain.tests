fn with_committed(writers: [Number]) -> Chain {
  require not writers.has(0) and Set.of(writers).size == writers.size

  var chain = Chain.new()
  for writer in writers {
    expect chain.write(writer, "v{writer}") is none
    chain.commit(writer)
  }

  chain
}

test "a reader sees the latest version that isn't in its future" {
  var chain = with_committed([2, 5])
  expect chain.read(1) == :found(0, none)
  expect chain.read(4) == :found(2, "v2")
  expect chain.read(6) == :found(5, "v5")
}

test "a slow writer slips into the middle" {
  var chain = with_committed([1, 5])
  _ = chain.read(6)
  expect chain.write(3, "late") is none
  expect chain.versions.map(version => version.writer) == [0, 1, 3, 5]
}

test "a write is refused below the highest reader, whatever order the reads came in" {
  var chain = with_committed([1])
  _ = chain.read(4)
  _ = chain.read(2)
  expect chain.write(3, "late") == Conflict { writer: 1, reader: 4 }
  expect chain.write(4, "its own read is no obstacle") is none
}

test "a read that found nothing refuses an earlier write" {
  var chain = Chain.new()
  expect chain.read(2) == :found(0, none)
  expect chain.write(1, "late") == Conflict { writer: 0, reader: 2 }
}

test "an unfinished version is seen only by its writer, who may still replace it" {
  var chain = Chain.new()
  expect chain.write(1, "first") is none
  expect chain.read(1) == :found(1, "first")
  expect chain.read(2) == :must_wait(1)
  expect chain.write(1, "second") is none
  chain.commit(1)
  expect chain.read(2) == :found(1, "second")
}

test "an abort uncovers the version before" {
  var chain = with_committed([1])
  expect chain.write(2, none) is none
  chain.abort(2)
  expect chain.read(3) == :found(1, "v1")
}
