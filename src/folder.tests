// What the real main does when other programs move, replace or share the files in its folder.
import file_details
import io
import sim
import server/scenarios {
  CommandResult, main_host, power_loss, remove_file, run_command, start_command, wait, write_file,
}
import ./main

const file_names: List<Text> = ["head", "journal", "witness"]

// It opens each file, since `read_file_bytes` finds a linked one under only one of its names.
fn files_in(store: Str) -> List<List<u8>?> {
  main_host().run_function(() => file_names.map(name => contents_of("./{store}/{name}")))
}

fn contents_of(path: Path) -> List<u8>? {
  io.read(path) catch e {
    return if e.reason is :missing { none } else { panic("{e}") }
  }
}

fn with_tool(scene: fn()) { scenarios.run(main.main, autostart: false, scene) }

fn writing(key: Str) -> Text { "a: begin\na: write {key} 1\na: commit\n" }

fn commit_to(store: Str, key: Str) {
  expect run_command("run {store}", input: writing(key)).exit_code == 0
}

fn move_folder(from: Str, to: Str) {
  main_host().run_function(() => io.rename("./{from}", "./{to}") catch e { panic("{e}") })
}

test "a run that's left open doesn't spoil the store that takes its place" with scenarios {
  with_tool(() => {
    process = start_command("run db")
    process.type_text(writing("x"))
    wait(1s)
    move_folder("db", "moved")
    commit_to("db", "other")

    process.type_text("b: begin\n")
    process.close_input()
    exit_code = process.wait_for_exit(1m)
    expect run_command("show db") == CommandResult { stdout: "other\n  #0 nothing\n  #1 \"1\"\n" }
    expect run_command("show moved") == CommandResult { stdout: "x\n  #0 nothing\n  #1 \"1\"\n" }
    expect exit_code == 3
  })
}

// Puts the store "other" in the place of "db", which becomes "moved".
fn swap_stores() {
  move_folder("db", "moved")
  move_folder("other", "db")
}

// Its batches save a number alone, a mark alone, a commit and another number.
fn run_in_batches() -> CommandResult {
  process = start_command("run db")
  for batch in ["b: begin\n", "b: read x\n", "b: write new 1\nb: commit\n", "c: begin\n"] {
    process.type_text(batch)
    wait(1s)
  }

  process.close_input()
  exit_code = process.wait_for_exit(1m) else panic("expected it to end")
  CommandResult { exit_code, stdout: process.stdout() }
}

const operation_limit = 150

test "whenever its folder is swapped, a run keeps to one store and leaves the other alone"
    with scenarios {
  with_tool(() => {
    commit_to("db", "x")
    commit_to("other", "longer")
    (first, second) = (files_in("db"), files_in("other"))
    operation = each(1..=operation_limit)
    (result, swap) =
      sim.pause_at_file_operation(operation, 1m, () => run_in_batches(), _ => swap_stores())

    if operation == operation_limit { expect swap is none }  // So no operation was left out.
    if swap is none { swap_stores() }

    is_first_used = files_in("db") == second
    expect is_first_used or files_in("moved") == first

    // The one that it used is sound, and has what was printed.
    used = if is_first_used { "moved" } else { "db" }
    next = run_command("run {used}", input: "d: begin\nd: read new\n")
    expect next.exit_code == 0 and not result.stdout.contains(next.stdout.words().list()[1])
    if result.stdout.contains("commits") { expect next.stdout.contains("new = \"1\" from #2") }
    expect result.exit_code == if result.stdout.contains("c #3 begins") { 0 } else { 3 }
  })
}

test "whenever its folder is swapped, show prints one store or the other" with scenarios {
  with_tool(() => {
    commit_to("db", "x")
    commit_to("other", "y")
    answers = [run_command("show db"), run_command("show other")]
    operation = each(1..=40)
    (shown, swap) =
      sim.pause_at_file_operation(operation, 1m, () => run_command("show db"), _ => swap_stores())

    if operation == 40 { expect swap is none }
    expect answers.has(shown)
  })
}

test "a run stops if its files are replaced or removed, and leaves what it finds" with scenarios {
  with_tool(() => {
    commit_to("db", "x")
    commit_to("other", "longer")
    replacement = each(files_in("db"), files_in("other"), [none, none, none])
    process = start_command("run db")
    process.type_text(writing("y") + "b: begin\nb: write z 1\n")
    wait(1s)
    printed = process.stdout()

    for i, name in file_names {
      if replacement[i] is some(contents) {
        write_file("db/{name}", contents)
      } else {
        remove_file("db/{name}")
      }
    }

    process.type_text(each("c: begin\n", "b: read x\n", "b: commit\n"))
    process.close_input()
    exit_code = process.wait_for_exit(1m)
    expect files_in("db") == replacement
    expect exit_code == 3 and process.stdout() == printed
  })
}

// Copies a store as `cp -al` does, so that each file has two names.
fn link_store(from: Str, to: Str) {
  main_host().run_function(() => {
    {
      io.make_folders("./{to}")
      for name in file_names {
        file_details.make_hard_link("./{from}/{name}", "./{to}/{name}")
      }

      io.sync("./{to}")
    } catch e {
      panic("{e}")
    }
  })
}

test "opening a backup made of hard links doesn't cut the original's journal" with scenarios {
  with_tool(() => {
    commit_to("db", "x")
    link_store("db", "backup")
    commit_to("db", "y")

    expect run_command("run backup") == CommandResult {}
    expect run_command("show db y") == CommandResult { stdout: "y\n  #0 nothing\n  #2 \"1\"\n" }
  })
}

type StoreIndex = Int where 0 <= it < 3

test "stores that are linked copies of each other go their own ways" (
  steps: [(StoreIndex, StoreIndex); 8],
) with scenarios {
  with_tool(() => {
    commit_to("0", "first")
    var keys: List<List<Text>> = [["first"]]

    // Each step commits to one store. If another isn't there yet, it starts as a copy of that one.
    for i, (chosen, other) in steps {
      store = chosen % keys.size
      if other == keys.size {
        link_store("{store}", "{other}")
        keys.push(keys[store])
      }

      before = List.filled_by(keys.size, it => files_in("{it}"))
      commit_to("{store}", "key{i}")
      keys[store].push("key{i}")
      for it, expected in keys {
        expect it == store or files_in("{it}") == before[it]
        expect keys_in("{it}") == expected
      }
    }
  })
}

fn keys_in(store: Str) -> List<Text> {
  shown = run_command("show {store}")
  expect shown.exit_code == 0
  shown.stdout.lines().filter(line => not line.starts_with(" ")).map(line => "{line}")
}

test "whatever fails in a run on a linked copy, neither store loses anything" with scenarios {
  with_tool(() => {
    commit_to("db", "x")
    link_store("db", "copy")
    before = files_in("db")
    printed = simulate(() => run_command("run copy", input: writing("y")).stdout)

    commit_to("copy", "z")
    power_loss()
    main_host().start()
    expect files_in("db") == before
    keys = keys_in("copy")
    expect keys == ["x", "y", "z"] or (keys == ["x", "z"] and not printed.contains("commits"))
  })
}

test "a file of the user's that's called witness isn't overwritten" with scenarios {
  with_tool(() => {
    write_file("case/witness", "I saw it all.\n")
    result = run_command("run case", input: writing("x"))
    expect files_in("case") == [none, none, copy "I saw it all.\n".bytes]
    expect result == CommandResult {
      exit_code: 3,
      stderr: "tsorder: case: the store is damaged: its head is missing\n",
    }
  })
}
