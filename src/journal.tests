import codec
import system { FakeDisk }

with Fs, Disk, FileInfo, FileControl = FakeDisk.new()

// Opens the store, and commits one write to x. Returns its number.
fn commit_one(value: Str) -> Number {
  var (journal, store) = open("db")
  number = store.begin()
  expect store.write(number, "x", value) is none
  store.commit(number)
  journal.save(store.take_unsaved(), store.last_number)
  number
}

fn values_in(store: Store) -> List<Text?> {
  store.chains["x"].versions.map(version => version.value)
}

fn saved_values() -> List<Text?> { values_in(open("db").1) }

test "each run goes on from the last" {
  expect commit_one("a") == 1 and commit_one("b") == 2
  expect saved_values() == [none, "a", "b"]
}

test "what a crash leaves past the head is dropped" (torn: List<u8>) {
  _ = commit_one("a")
  Fs.files["db/journal"].extend(torn)
  _ = commit_one("b")
  expect saved_values() == [none, "a", "b"]
}

test "a file that's changed or cut at any byte is reported, and left as it is" {
  _ = commit_one("a")
  _ = commit_one("b")
  (name, when_cut, when_changed) = each(
    ("db/head", Problem.bad_head, Problem.bad_head),
    ("db/journal", Problem.short_journal, Problem.bad_journal),
  )
  whole = copy Fs.files[name]
  for at in 0..whole.size {
    var changed = copy whole
    changed[at] ^= 1
    for (damaged, expected) in [(changed, when_changed), (copy whole[..at], when_cut)] {
      Fs.files[name] = damaged
      expect open("db") fails Problem(problem) and problem == expected
      expect Fs.files[name] == damaged
    }
  }
}

test "a journal that breaks the rules is reported, even if its checksum is right" {
  var (journal, _) = open("db")
  impossible = each(Change.wrote("x", 1, "under a read"), :wrote("y", 3, "with no number"))
  journal.save([:read("x", 2), impossible], 2)
  expect load("db") fails Problem.bad_journal
}

test "a write that was unfinished when a read went below it is restored, and so is the mark" {
  var (journal, store) = open("db")
  (writer, reader) = (store.begin(), store.begin())
  expect store.write(writer, "x", "first") is none
  expect store.read_at(reader, "x", point: 0) == :found(0, none)
  expect store.write(writer, "x", "second") is none
  store.commit(writer)
  journal.save(store.take_unsaved(), store.last_number)
  expect load("db").chains["x"].versions == store.chains["x"].versions
}

test "a read at a point that could never have been made is reported" {
  var (journal, _) = open("db")
  (reader, point, writer) = each((4, 1, 1), (2, 2, 1), (2, 3, 1), (3, 1, 0), (3, 2, 2))
  journal.save([:read_earlier("x", reader, point, writer), :wrote("x", 1, "1")], 3)
  expect load("db") fails Problem.bad_journal
}

test "a lost file isn't taken for an empty store" {
  _ = commit_one("a")
  (name, expected) = each(("head", Problem.missing_head), ("journal", Problem.short_journal))
  io.remove("db/{name}")
  expect open("db") fails Problem(problem) and problem == expected
}

test "the witness alone shows that there was a store" {
  _ = commit_one("a")
  for name in ["head", "journal"] { io.remove("db/{name}") }
  expect open("db") fails Problem.missing_head
}

test "a witness that's changed or cut at any byte costs nothing, and the next run mends it" {
  _ = commit_one("a")
  whole = copy Fs.files["db/witness"]
  for at in 0..whole.size {
    var changed = copy whole
    changed[at] ^= 2
    for damaged in [changed, copy whole[..at]] {
      Fs.files["db/witness"] = damaged
      expect values_in(load("db")) == [none, "a"] and saved_values() == [none, "a"]
      expect Fs.files["db/witness"] == whole
    }
  }
}

test "a store from before there were witnesses opens, and gets one" {
  for (name, hex) in [
    ("head", "a3f3b73883e0057f109c7615031baa0906cb"),
    ("journal", "c3bd704178024132c3bd70417801e0c21a6d417803"),
  ] {
    Fs.files["db/{name}"] = codec.from_hex(hex) else panic("expected hex")
  }

  earlier = io.read("db/head")
  expect values_in(load("db")) == [none, none, "2"]
  expect commit_one("d") == 4 and saved_values() == [none, none, "2", "d"]
  io.save("db/head", earlier)
  expect load("db") fails Problem.stale_head
}

test "one run at a time" {
  _first = open("db")
  expect open("db") fails Problem.in_use
}

// Leaves the store as a run does if it's killed after it renames its head, and before it syncs
// that.
fn commit_with_unsynced_head(value: Str) {
  (head_before, witness_before) = (io.read("db/head"), io.read("db/witness"))
  _ = commit_one(value)
  io.save("db/next", io.read("db/head"))
  io.save("db/head", head_before)
  io.save("db/witness", witness_before)
  io.rename("db/next", "db/head", durable: false)
}

test "what was restored from an unsynced head survives a power cut" {
  _ = commit_one("a")
  commit_with_unsynced_head("b")
  seen = if each(true, false) { load("db") } else { open("db").1 }
  expect values_in(seen) == [none, "a", "b"]

  Disk.restart(each(0..10))
  expect values_in(load("db")) == [none, "a", "b"]
}

test "a new store overwrites nothing that was in its folder" (contents: List<u8>) {
  // The names come from a real store, so that a file that's added later is covered too.
  _ = commit_one("a")
  taken = io.list_names("db")
  name = each(taken + ["notes"])
  io.make_folders("mine")
  io.save("mine/{name}", contents)

  is_refused = {
    _ = open("mine")
    false
  } catch Problem(_) {
    true
  }

  expect io.read("mine/{name}") == contents
  expect is_refused == taken.has(name)
  if is_refused { expect io.list_names("mine") == [name] }
}
