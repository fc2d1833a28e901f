// Runs random scripts through the real main, and judges what it prints by the spec's words. The
// judge keeps flat lists of what happened, and calls none of the program's code.
import random
import server/scenarios { CommandResult, main_host, power_loss, run_command, start_command, wait }
import ./main

const names: List<Text> = ["a", "b", "c", "d", "e"]
const keys: List<Text> = ["x", "y", "z"]

// A value is as it's printed: quoted, or the word nothing.
data Access { number: Int, key: Text, value: Text, is_write: Bool, from: Int = 0 }

type Judge {
  last_number: Int = 0,
  accesses: List<Access> = [],
  open: Set<Int> = Set(),
  committed: Set<Int> = Set(),
  waits_for: Map<Int, Int> = Map(),
}

// The highest number up to this one that has written the key and not aborted, or else 0.
fn Judge.writer_for(self, number: Int, key: Str) -> Int {
  writers = @accesses.filter(it => it.is_write and it.key == key).map(it => it.number)
  writers.filter(it => it <= number and (@open.has(it) or @committed.has(it))).max() else 0
}

fn Judge.value_of(self, writer: Int, key: Str) -> Text {
  write = @accesses.last_where(it => it.is_write and it.key == key and it.number == writer)
  write?.value else "nothing"
}

fn Judge.highest_reader(self, writer: Int, key: Str) -> Int {
  reads = @accesses.filter(it => not it.is_write and it.key == key and it.from == writer)
  reads.map(it => it.number).max() else 0
}

fn number_in(word: Str) -> Int { word[1..].to_int() else panic("expected a number") }

fn Judge.note_write(edit self, number: Int, key: Str, value: Str) {
  expect @highest_reader(@writer_for(number, key), key) <= number
  @accesses.push(Access { number, key, value, is_write: true })
}

// Checks one printed line. Returns whether it answers the first of its session's remaining steps.
fn Judge.hear(edit self, line: Str, script_steps: [Text]) -> Bool {
  words = line.words().list()
  number = number_in(words[1])
  if @waits_for.swap_remove(number) is some(writer) { expect not @open.has(writer) }

  var step = ""
  match words[2..] {
    ["begins"] => {
      expect number == @last_number + 1
      @last_number = number
      _ = @open.add(number)
      step = "begin"
    }
    ["reads", key, "=", value, "from", source] => {
      from = number_in(source)
      expect from == @writer_for(number, key) and value == @value_of(from, key)
      expect from == number or not @open.has(from)
      @accesses.push(Access { number, key, value, is_write: false, from })
      step = "read {key}"
    }
    ["waits", "for", source, "to", "read", key] => {
      writer = number_in(source)
      expect writer == @writer_for(number, key) and writer != number and @open.has(writer)
      @waits_for[number] = writer
      return false
    }
    ["writes", key, "=", value] => {
      @note_write(number, key, value)
      step = "write {key} {value.trim_chars("\"")}"
    }
    ["deletes", key] => {
      @note_write(number, key, "nothing")
      step = "delete {key}"
    }
    ["is", "refused", "and", "aborts:", reader, "has", "already", "read", key, "from", source] => {
      expect number_in(source) == @writer_for(number, key)
      expect number_in(reader) == @highest_reader(number_in(source), key)
      expect number_in(reader) > number and @open.swap_remove(number)
      expect script_steps[0].starts_with("write {key}") or script_steps[0] == "delete {key}"
      return true
    }
    ["skips", ..] => {
      expect not @open.has(number) and not @committed.has(number)
      expect script_steps[0].starts_with(words[3..].join(" "))
      return true
    }
    ["commits"] => {
      expect @open.swap_remove(number) and @committed.add(number)
      step = "commit"
    }
    ["aborts"] => {
      expect @open.swap_remove(number)
      step = "abort"
    }
    ["aborts", "at", "the", "end", "of", "the", "script"] => {
      expect script_steps.is_empty() and @open.swap_remove(number)
      return false
    }
    else => panic("unexpected line: {line}")
  }

  expect step == script_steps[0]
  true
}

// Runs the committed transactions one at a time, on a store with one value for each key.
fn Judge.check_serial_order(self) {
  var values = Map<Text, Text>()
  for number in @committed.keys().sorted() {
    for access in @accesses.filter(it => it.number == number) {
      if access.is_write { values[access.key] = access.value }
      expect access.value == (values.get(access.key) else "nothing")
    }
  }
}

fn Judge.chains(self) -> Text {
  var text = ""
  for key in keys {
    text.add("{key}\n")
    for writer in 0..=@last_number {
      if @writer_for(writer, key) != writer { continue }
      reader = @highest_reader(writer, key)
      text.add("  #{writer} {@value_of(writer, key)}")
      text.add(if reader > 0 { ", read by #{reader}\n" } else { "\n" })
    }
  }

  text
}

// Returns each step with its session. Some transactions are left open.
fn random_script(edit rng: random.Rng, size: Int) -> List<(Text, Text)> {
  var steps = List<(Text, Text)>(), open = Set<Text>()
  for i in 0..size {
    (name, key) = (names[rng.below(names.size)], keys[rng.below(keys.size)])
    step = if open.add(name) {
      "begin"
    } else {
      match rng.below(12) {
        0..=3 => "read {key}"
        4..=7 => "write {key} v{i}"
        8 => "delete {key}"
        9 | 10 => "commit"
        else => "abort"
      }
    }

    if step == "commit" or step == "abort" { _ = open.swap_remove(name) }
    steps.push((name, step))
  }

  steps
}

fn script_text(steps: [(Text, Text)]) -> Text {
  steps.map(((name, step)) => "{name}: {step}\n").join("")
}

// Checks a whole run's output. Returns what a crash may leave before its first line and after each.
fn Judge.hear_all(edit self, steps: [(Text, Text)], output: Str) -> List<Judge> {
  var unanswered = Map<Text, List<Text>>(), crashes: List<Judge> = [self]
  for (name, step) in steps { unanswered.get_or_insert(name, []).push(step) }
  for line in output.lines() {
    edit own = unanswered[line.cut(' ').0]
    if @hear(line, own) { _ = own.remove(0) }
    crashes.push(Judge { ..self, open: Set(), waits_for: Map() })
  }

  expect unanswered.all((_, left) => left.is_empty()) and @open.is_empty()
  crashes
}

fn Judge.run(edit self, steps: [(Text, Text)]) {
  result = run_command("run db", input: script_text(steps))
  expect result.exit_code == 0
  _ = @hear_all(steps, result.stdout)
}

test "five sessions at once keep every rule, across restarts" (seed: u64) with scenarios {
  scenarios.run(main.main, autostart: false, () => {
    var rng = random.new(seed), judge = Judge {}
    for size in [20, 80, 40] {
      judge.run(random_script(edit rng, size))
      judge.check_serial_order()
      expect run_command("show db x y z") == CommandResult { stdout: judge.chains() }
    }
  })
}

// Types the steps a few at a time, and returns what was printed before the run ended.
fn type_in_batches(steps: [(Text, Text)]) -> Text {
  process = start_command("run db")
  for batch in steps.chunks(6) {
    process.type_text(script_text(batch))
    wait(1s)
  }

  process.close_input()
  _ = process.wait_for_exit(1h)
  process.stdout()
}

// Runs the steps under each fault. The store has to be as it was at some line of a run with no
// faults, no earlier than the last that was printed. It has to last, and the next run goes on from
// it.
fn check_recovery(steps: [(Text, Text)], next_steps: [(Text, Text)]) {
  var judge = Judge {}
  whole = run_command("run faultless", input: script_text(steps)).stdout
  crashes = judge.hear_all(steps, whole)

  expect run_command("run db") == CommandResult {}
  printed = simulate(() => type_in_batches(steps))
  expect whole.starts_with(printed)

  shown = run_command("show db x y z")
  power_loss()
  main_host().start()
  expect shown.exit_code == 0 and run_command("show db x y z") == shown

  next = run_command("run db", input: script_text(next_steps))
  expect next.exit_code == 0
  last_number = number_in(next.stdout.words().list()[1]) - 1
  judge = copy crashes[printed.lines().size..].first_where(it => {
    it.last_number == last_number and it.chains() == shown.stdout
  }) else panic("after printing\n{printed}the last number is {last_number}, with\n{shown.stdout}")

  _ = judge.hear_all(next_steps, next.stdout)
  judge.check_serial_order()
  power_loss()
  main_host().start()
  expect run_command("show db x y z") == CommandResult { stdout: judge.chains() }
}

fn steps_of(lines: [Str]) -> List<(Text, Text)> {
  lines.join("; ").split_text("; ").map(line => ("{line[..1]}", "{line[3..]}"))
}

test "whatever fails, reads, deletes, waits, aborts and refusals recover exactly" with scenarios {
  scenarios.run(main.main, autostart: false, () => {
    // Each line is one batch.
    steps = steps_of([
      "a: begin; b: begin; c: begin; d: begin; e: begin; a: write x lost",
      // Only a mark is saved, on a read that finds nothing. Then e waits for c.
      "d: read z; b: write y b; c: write y lost; e: read y; e: delete x; e: commit",
      // Nothing is saved: c aborts, so that e waits for b, and a is refused.
      "c: abort; a: write z lost; a: commit; b: write x b; b: read x; d: write x d",
      // One commit sets another free, and a slow writer commits below the delete.
      "b: commit; d: commit; a: begin; a: read x; a: write z lost; b: begin",
      // The end of the script sets b free, and it commits.
      "b: read z; b: write z b; b: commit",
    ])
    check_recovery(steps, steps_of(["a: begin; a: read x; a: read y; a: write z a; a: commit"]))
  })
}

test "whatever fails, a random script recovers exactly" (seed: u64) with scenarios {
  scenarios.run(main.main, autostart: false, () => {
    var rng = random.new(seed)
    steps = random_script(edit rng, 36)
    check_recovery(steps, random_script(edit rng, 20))
  })
}
