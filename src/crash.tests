// Tries a kill, a power cut and a failing disk at each of the real main's file operations.
import sim
import server/scenarios {
  CommandResult, check_concurrent, main_host, power_loss, run_command, set_disk_fault,
  start_command, wait,
}
import ./main

// Each transaction writes the same value to x and y. In the second batch, a slow one commits last.
const batches: List<Text> = [
  "a: begin\na: write x a\na: write y a\na: commit\nb: begin\nb: write x b\n",
  "c: begin\nc: write x c\nc: write y c\nc: commit\nb: write y b\nb: commit\n",
  "d: begin\n",
]

// Feeds the batches to one run, and returns what it printed before it ended, however that was.
fn run_batches() -> Text {
  process = start_command("run db")
  for batch in batches {
    process.type_text(batch)
    wait(1s)
  }

  process.close_input()
  _ = process.wait_for_exit(1h)
  process.stdout()
}

fn number_of(event: Str) -> Int {
  event.words().list()[1][1..].to_int() else panic("expected a number")
}

fn versions_of(key: Str) -> List<Text> {
  shown = run_command("show db {key}")
  expect shown.exit_code == 0
  shown.stdout.lines()[1..].map(line => "{line.trim()}")
}

test "whatever fails, printed commits last, none is partial, and no number comes again"
    with scenarios {
  scenarios.run(main.main, autostart: false, () => {
    var printed = ""
    if each(false, true) {
      printed = run_command("run db", input: batches.join("")).stdout
    }

    printed += simulate(() => run_batches())

    // The next run builds on whatever was left, and its work has to last too.
    next = run_command("run db", input: "e: begin\ne: write x e\ne: write y e\ne: commit\n")
    expect next.exit_code == 0
    printed += next.stdout
    power_loss()
    main_host().start()
    printed += run_command("run db", input: "f: begin\n").stdout

    numbers = printed.lines().filter(line => line.ends_with("begins")).map(line => number_of(line))
    expect numbers.is_sorted() and Set.of(numbers).size == numbers.size

    versions = versions_of("x")
    expect versions == versions_of("y")
    for line in printed.lines().filter(it => it.ends_with("commits")) {
      expect versions.has("#{number_of(line)} \"{line.cut(' ').0}\"")
    }
  })
}

test "a commit that can't be saved isn't printed" with scenarios {
  scenarios.run(main.main, autostart: false, () => {
    process = start_command("run db")
    process.type_text("a: begin\n")
    wait(1s)
    set_disk_fault(each(:full, :error))
    process.type_text("a: write x 1\na: commit\n")
    expect process.wait_for_exit(1m) == 3 and process.stdout() == "a #1 begins\n"

    set_disk_fault(:ok)
    expect run_command("run db", input: "show x\nb: begin\nb: abort")
      == CommandResult { stdout: "x\n  #0 nothing\nb #2 begins\nb #2 aborts\n" }
  })
}

test "two commands at once act as if one ran after the other" with scenarios {
  scenarios.run(main.main, autostart: false, () => {
    // A show beside a store's first run may rightly find it empty, which neither order would give.
    (is_new, second) = each((true, "run db"), (false, "run db"), (false, "show db"))
    if not is_new {
      expect run_command("run db", input: batches[0]).exit_code == 0
    }

    check_concurrent(
      "run db",
      second,
      reads: ["show db"],
      busy: ["another run is using this store"],
      first_input: "a: begin\na: write x a\na: commit\n",
      second_input: "b: begin\nb: write x b\nb: commit\n",
    )
  })
}

test "a show that's overtaken by a whole run doesn't take that for damage" with scenarios {
  scenarios.run(main.main, autostart: false, () => {
    if each(false, true) {
      expect run_command("run db", input: batches[0]).exit_code == 0
    }

    before = run_command("show db")
    operation = each(1..=40)
    (shown, overtaking) = sim.pause_at_file_operation(
      operation,
      1m,
      () => run_command("show db"),
      _ => run_command("run db", input: batches.join("")).exit_code,
    )

    expect overtaking is none | some(0)
    if operation == 40 { expect overtaking is none }  // So no operation was left out.
    expect shown == before or shown == run_command("show db")
  })
}
