// Runs random scripts through the real main, and judges what it prints by the spec's words. The
// judge keeps flat lists of what happened, and calls none of the program's code.
import random
import server/scenarios { CommandResult, main_host, power_loss, run_command, start_command, wait }
import ./main

const names: List<Text> = ["a", "b", "c", "d", "e"]
const keys: List<Text> = ["w", "x", "x1", "x2", "y", "yé", "z", "z1", "é"]

// Scripts with scans leave some of the keys unwritten, to stand for those in between.
const few_keys: List<Text> = ["x", "y", "z"]
const more_keys: List<Text> = ["x", "x2", "y", "yé", "z", "z1"]

fn show_keys() -> CommandResult { run_command("show db {keys.join(" ")}") }

// A value is as it's printed: quoted, or the word nothing.
data Access {
  number: Int,
  key: Text,
  value: Text,
  is_write: Bool,
  from: Int = 0,
  is_scan: Bool = false,
  earlier_point: Int? = none,
}

type Judge {
  last_number: Int = 0,
  accesses: List<Access> = [],
  open: Set<Int> = Set(),
  committed: Set<Int> = Set(),
  waits_for: Map<Int, Int> = Map(),
  scan_lines: List<Text> = [],  // what a scan has still to print
}

// The highest number up to this one that has written the key and not aborted, or else 0.
fn Judge.writer_for(self, number: Int, key: Str) -> Int {
  writers = @accesses.filter(it => it.is_write and it.key == key).map(it => it.number)
  writers.filter(it => it <= number and (@open.has(it) or @committed.has(it))).max() else 0
}

fn Judge.value_of(self, writer: Int, key: Str) -> Text {
  write = @accesses.last_where(it => it.is_write and it.key == key and it.number == writer)
  write?.value else "nothing"
}

fn Judge.highest_reader(self, writer: Int, key: Str) -> Int {
  reads = @accesses.filter(it => not it.is_write and it.key == key and it.from == writer)
  reads.map(it => it.number).max() else 0
}

fn number_in(word: Str) -> Int { word[1..].to_int() else panic("expected a number") }

fn Judge.note_write(edit self, number: Int, key: Str, value: Str) {
  expect @highest_reader(@writer_for(number, key), key) <= number
  @accesses.push(Access { number, key, value, is_write: true })
}

fn is_in_range(key: Str, parts: Map<Text, Text>) -> Bool {
  parts.all((keyword, word) => match keyword {
    "prefix" => key.starts_with(word)
    "from" => key >= word
    "after" => key > word
    "before" => key < word
    else => true
  })
}

// Reads the scan's keys singly, and returns the lines that it has to print.
fn Judge.scan(edit self, number: Int, step: Str) -> List<Text> {
  parts = Map.of_pairs(step.words().list()[1..].chunks(2).map(it => ("{it[0]}", "{it[1]}")))
  var reads = List<Access>(), lines = List<Text>()
  for key in keys.filter(it => is_in_range(it, parts)) {
    from = @writer_for(number, key)
    if from != number and @open.has(from) { return ["waits for #{from} to read {key}"] }
    value = @value_of(from, key)
    reads.push(Access { number, key, value, is_write: false, from, is_scan: true })
    if value != "nothing" { lines.push("reads {key} = {value} from #{from}") }
    if parts.get("limit") == "{lines.size}" { break }
  }

  @accesses.append(reads)
  lines + ["ends its scan: {lines.size} found"]
}

// Checks one printed line. Returns whether it answers the first of its session's remaining steps.
fn Judge.hear(edit self, line: Str, script_steps: [Text]) -> Bool {
  words = line.words().list()
  number = number_in(words[1])
  if @waits_for.swap_remove(number) is some(writer) { expect not @open.has(writer) }

  if @open.has(number) and script_steps.first() is some(next) and next.starts_with("scan") {
    if @scan_lines.is_empty() { @scan_lines = @scan(number, next) }
    expect words[2..].join(" ") == @scan_lines.remove(0)
    if words[2] != "waits" { return @scan_lines.is_empty() }
  }

  var step = ""
  match words[2..] {
    ["begins"] => {
      expect number == @last_number + 1
      @last_number = number
      _ = @open.add(number)
      step = "begin"
    }
    ["reads", key, "=", value, "from", source] => {
      from = number_in(source)
      expect from == @writer_for(number, key) and value == @value_of(from, key)
      expect from == number or not @open.has(from)
      @accesses.push(Access { number, key, value, is_write: false, from })
      step = "read {key}"
    }
    ["reads", key, "at", at, "=", value, "from", source] => {
      (point, from) = (number_in(at), number_in(source))
      expect from == @writer_for(point, key) and value == @value_of(from, key)
      expect from == number or not @open.has(from)
      earlier_point: Int? = if point < number { point } else { none }
      @accesses.push(Access { number, key, value, is_write: false, from, earlier_point })
      step = "read {key} at {point}"
    }
    ["waits", "for", source, "to", "read", key] => {
      writer = number_in(source)
      point = script_steps[0].cut_text(" at ").1?.to_int() else number
      expect writer == @writer_for(point, key) and writer != number and @open.has(writer)
      @waits_for[number] = writer
      return false
    }
    ["writes", key, "=", value] => {
      @note_write(number, key, value)
      step = "write {key} {value.trim_chars("\"")}"
    }
    ["deletes", key] => {
      @note_write(number, key, "nothing")
      step = "delete {key}"
    }
    ["is", "refused", "and", "aborts:", reader, "has", "already", "read", key, "from", source] => {
      expect number_in(source) == @writer_for(number, key)
      expect number_in(reader) == @highest_reader(number_in(source), key)
      expect number_in(reader) > number and @open.swap_remove(number)
      expect script_steps[0].starts_with("write {key}") or script_steps[0] == "delete {key}"
      return true
    }
    ["skips", ..] => {
      expect not @open.has(number) and not @committed.has(number)
      expect script_steps[0].replace(" at ", " at #").starts_with(words[3..].join(" "))
      return true
    }
    ["commits"] => {
      expect @open.swap_remove(number) and @committed.add(number)
      step = "commit"
    }
    ["aborts"] => {
      expect @open.swap_remove(number)
      step = "abort"
    }
    ["aborts", "at", "the", "end", "of", "the", "script"] => {
      expect script_steps.is_empty() and @open.swap_remove(number)
      return false
    }
    else => panic("unexpected line: {line}")
  }

  expect step == script_steps[0]
  true
}

// Runs the committed transactions one at a time, on a store with one value for each key.
fn Judge.check_serial_order(self) {
  var values = Map<Text, Text>()
  for number in 0..=@last_number {
    own = @accesses.filter(
      it => it.number == number and @committed.has(number) and it.earlier_point is none
    )
    for access in own + @accesses.filter(it => it.earlier_point == number) {
      if access.is_write { values[access.key] = access.value }
      expect access.value == (values.get(access.key) else "nothing")
    }
  }
}

fn Judge.is_listed(self, key: Str) -> Bool {
  @writer_for(@last_number, key) > 0
    or @accesses.any(it => it.key == key and not it.is_write and not it.is_scan and it.from == 0)
}

fn Judge.chains(self, shown: [Text] = keys) -> Text {
  var text = ""
  for key in shown {
    text.add("{key}\n")
    for writer in 0..=@last_number {
      if @writer_for(writer, key) != writer { continue }
      reader = @highest_reader(writer, key)
      text.add("  #{writer} {@value_of(writer, key)}")
      text.add(if reader > 0 { ", read by #{reader}\n" } else { "\n" })
    }
  }

  text
}

fn random_scan(edit rng: random.Rng) -> Text {
  var step = "scan"
  for keyword in ["prefix", if rng.below(2) == 0 { "from" } else { "after" }, "before"] {
    if rng.below(3) == 0 { step.add(" {keyword} {keys[rng.below(keys.size)]}") }
  }

  if rng.below(2) == 0 { step.add(" limit {1 + rng.below(3)}") }
  step
}

// Returns each step with its session. Some transactions are left open.
fn random_script(edit rng: random.Rng, size: Int, has_scans: Bool) -> List<(Text, Text)> {
  (used, choices) = if has_scans { (more_keys, 15) } else { (few_keys, 12) }
  var steps = List<(Text, Text)>(), open = Set<Text>()
  for i in 0..size {
    (name, key) = (names[rng.below(names.size)], used[rng.below(used.size)])
    step = if open.add(name) {
      "begin"
    } else {
      match rng.below(choices) {
        0..=3 => "read {key}"
        4..=7 => "write {key} v{i}"
        8 => "delete {key}"
        9 | 10 => "commit"
        11 => "abort"
        else => random_scan(edit rng)
      }
    }

    if step == "commit" or step == "abort" { _ = open.swap_remove(name) }
    steps.push((name, step))
  }

  steps
}

// Gives most of the reads a point. A wait can put off a `begin`, so this goes by the lowest number
// that each transaction could get.
fn with_points(
  edit rng: random.Rng,
  steps: [(Text, Text)],
  last_number: Int,
) -> List<(Text, Text)> {
  var changed = List<(Text, Text)>(), begins = Map<Text, Int>(), lowest = Map<Text, Int>()
  for (name, step) in steps {
    if step == "begin" {
      begins.increment(name)
      lowest[name] = last_number + begins.size + begins[name] - 1
    }

    if step.starts_with("read") and rng.below(4) > 0 {
      changed.push((name, "{step} at {max(lowest[name] - rng.below(5), 0)}"))
    } else {
      changed.push((name, step))
    }
  }

  changed
}

fn script_text(steps: [(Text, Text)]) -> Text {
  steps.map(((name, step)) => "{name}: {step}\n").join("")
}

// Checks a whole run's output. Returns what a crash may leave before its first line and after each.
fn Judge.hear_all(edit self, steps: [(Text, Text)], output: Str) -> List<Judge> {
  var unanswered = Map<Text, List<Text>>(), crashes: List<Judge> = [self]
  for (name, step) in steps { unanswered.get_or_insert(name, []).push(step) }
  for line in output.lines() {
    edit own = unanswered[line.cut(' ').0]
    if @hear(line, own) { _ = own.remove(0) }
    crashes.push(Judge { ..self, open: Set(), waits_for: Map(), scan_lines: [] })
  }

  expect unanswered.all((_, left) => left.is_empty()) and @open.is_empty()
  crashes
}

fn Judge.run(edit self, steps: [(Text, Text)]) {
  result = run_command("run db", input: script_text(steps))
  expect result.exit_code == 0
  _ = @hear_all(steps, result.stdout)
}

test "five sessions at once keep every rule, across restarts" (seed: u64) with scenarios {
  scenarios.run(main.main, autostart: false, () => {
    var rng = random.new(seed), judge = Judge {}
    (has_scans, has_points) = (each(false, true), each(false, true))
    for size in [20, 80, 40] {
      steps = random_script(edit rng, size, has_scans)
      judge.run(if has_points { with_points(edit rng, steps, judge.last_number) } else { steps })
      judge.check_serial_order()
      expect show_keys() == CommandResult { stdout: judge.chains() }
      expect run_command("show db").stdout == judge.chains(keys.filter(it => judge.is_listed(it)))
    }
  })
}

// Types the steps a few at a time, and returns what was printed before the run ended.
fn type_in_batches(steps: [(Text, Text)]) -> Text {
  process = start_command("run db")
  for batch in steps.chunks(6) {
    process.type_text(script_text(batch))
    wait(1s)
  }

  process.close_input()
  _ = process.wait_for_exit(1h)
  process.stdout()
}

// Runs the steps under each fault. The store has to be as it was at some line of a run with no
// faults, no earlier than the last that was printed. It has to last, and the next run goes on from
// it.
fn check_recovery(steps: [(Text, Text)], next_steps: [(Text, Text)]) {
  var judge = Judge {}
  whole = run_command("run faultless", input: script_text(steps)).stdout
  crashes = judge.hear_all(steps, whole)

  expect run_command("run db") == CommandResult {}
  printed = simulate(() => type_in_batches(steps))
  expect whole.starts_with(printed)

  shown = show_keys()
  power_loss()
  main_host().start()
  expect shown.exit_code == 0 and show_keys() == shown

  next = run_command("run db", input: script_text(next_steps))
  expect next.exit_code == 0
  last_number = number_in(next.stdout.words().list()[1]) - 1
  judge = copy crashes[printed.lines().size..].first_where(it => {
    it.last_number == last_number and it.chains() == shown.stdout
  }) else panic("after printing\n{printed}the last number is {last_number}, with\n{shown.stdout}")

  _ = judge.hear_all(next_steps, next.stdout)
  judge.check_serial_order()
  power_loss()
  main_host().start()
  expect show_keys() == CommandResult { stdout: judge.chains() }
}

fn steps_of(lines: [Str]) -> List<(Text, Text)> {
  lines.join("; ").split_text("; ").map(line => ("{line[..1]}", "{line[3..]}"))
}

test "whatever fails, reads, deletes, waits, aborts and refusals recover exactly" with scenarios {
  scenarios.run(main.main, autostart: false, () => {
    // Each line is one batch.
    steps = steps_of([
      "a: begin; b: begin; c: begin; d: begin; e: begin; a: write x lost",
      // Only a mark is saved, on a read that finds nothing. Then e waits for c.
      "d: read z; b: write y b; c: write y lost; e: read y; e: delete x; e: commit",
      // Nothing is saved: c aborts, so that e waits for b, and a is refused.
      "c: abort; a: write z lost; a: commit; b: write x b; b: read x; d: write x d",
      // One commit sets another free, and a slow writer commits below the delete.
      "b: commit; d: commit; a: begin; a: read x; a: write z lost; b: begin",
      // The end of the script sets b free, and it commits.
      "b: read z; b: write z b; b: commit",
    ])
    check_recovery(steps, steps_of(["a: begin; a: read x; a: read y; a: write z a; a: commit"]))
  })
}

test "whatever fails, a random script recovers exactly" (seed: u64) with scenarios {
  scenarios.run(main.main, autostart: false, () => {
    var rng = random.new(seed)
    steps = random_script(edit rng, 36, has_scans: false)
    check_recovery(steps, random_script(edit rng, 20, has_scans: false))
  })
}

test "whatever fails, scans recover exactly" with scenarios {
  scenarios.run(main.main, autostart: false, () => {
    // Each line is one batch.
    steps = steps_of([
      "a: begin; b: begin; c: begin; d: begin; e: begin; d: write y d",
      // c scans its own write, and below d's. Then e waits for c, and for d.
      "c: write x lost; c: scan before z; e: scan limit 1; e: commit; c: abort; d: delete x2",
      // The commit sets e's scan free. a misses a key that b has covered, and is refused there.
      "d: commit; b: scan after y; a: read z; a: write z1 lost; a: scan; b: write z b",
    ])
    check_recovery(steps, steps_of([
      "a: begin; a: scan prefix y; a: write x a; a: scan; a: commit",
    ]))
  })
}

test "whatever fails, a random script with scans recovers exactly" (seed: u64) with scenarios {
  scenarios.run(main.main, autostart: false, () => {
    var rng = random.new(seed)
    steps = random_script(edit rng, 36, has_scans: true)
    check_recovery(steps, random_script(edit rng, 20, has_scans: true))
  })
}

test "whatever fails, reads at points recover exactly" with scenarios {
  scenarios.run(main.main, autostart: false, () => {
    // Each line is one batch.
    steps = steps_of([
      "a: begin; b: begin; c: begin; d: begin; b: write x lost; c: write y c",
      // d reads below both unfinished writes, and then waits for b, which still writes and commits.
      "d: read x at 1; d: read y at 0; d: read x at 2; d: read z at 4; b: write x b; b: commit",
      // a is refused, and c commits above the mark that's been saved.
      "a: write x lost; a: read x at 0; c: scan; c: commit; d: read y at 3; d: abort",
    ])
    check_recovery(steps, steps_of(["a: begin; a: write x a; a: read x at 0; a: scan; a: commit"]))
  })
}

test "whatever fails, a random script with points recovers exactly" (seed: u64) with scenarios {
  scenarios.run(main.main, autostart: false, () => {
    var rng = random.new(seed)
    first = random_script(edit rng, 36, has_scans: true)
    next = random_script(edit rng, 20, has_scans: true)
    check_recovery(with_points(edit rng, first, 0), with_points(edit rng, next, 0))
  })
}
