import ./script

// Runs a script whose lines are separated by semicolons, to its end.
fn events_of(text: Str) -> List<Event> {
  var sessions = Sessions(Store.new())
  for index, line in text.split(';').list() {
    :step(name, action) = script.parse_line(line) else panic("expected a step")
    sessions.submit(name, Step { line_number: index + 1, action })
  }

  sessions.end_script()
  sessions.take_events()
}

fn outcomes_of(number: Number, text: Str) -> List<Outcome> {
  events_of(text).filter(event => event.number == number).map(event => event.outcome)
}

test "a waiting session's later steps run once the writer commits" {
  expect outcomes_of(2, "a: begin; b: begin; a: write x 1; b: read x; b: commit; a: commit")
    == [:began, :waited("x", 1), :read("x", 1, "1"), :committed]
}

test "a reader waits again if an abort uncovers another unfinished version" {
  text = "a: begin; b: begin; c: begin; a: write x 1; b: write x 2; c: read x; b: abort; a: commit"
  expect outcomes_of(3, text)
    == [:began, :waited("x", 2), :waited("x", 1), :read("x", 1, "1"), :abandoned]
}

test "woken sessions go in number order, so the earlier one's write isn't refused" {
  text = "a: begin; b: begin; c: begin; a: write x 1; c: read x; b: read x; b: write x 2; a: commit"
  expect outcomes_of(2, text).has(:wrote("x", "2"))
}

test "after a refusal, the rest of the transaction is skipped and the session can begin again" {
  text = "a: begin; b: begin; b: read x; a: write x 1; a: read y; a: commit; a: begin; a: commit"
  expect outcomes_of(1, text) == [
    :began,
    :refused("x", Conflict { writer: 0, reader: 2 }),
    :skipped(:read("y")),
    :skipped(:commit),
  ]
  expect outcomes_of(3, text) == [:began, :committed]
}

test "the end of the script frees a reader, whose commit then runs" {
  expect outcomes_of(2, "a: begin; b: begin; a: write x 1; b: read x; b: commit")
    == [:began, :waited("x", 1), :read("x", 0, none), :committed]
}

test "a step out of place names its own line, even if it ran later" {
  expect events_of("a: read x") fails BadLine {
    line_number: 1,
    message: "a has no open transaction",
  }

  expect events_of(
    "a: begin; b: begin; a: write x 1; b: read x; b: begin; a: commit"
  ) fails BadLine { line_number: 5, message: "b already has an open transaction" }
}
