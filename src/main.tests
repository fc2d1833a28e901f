// These tests run the real main on a simulated machine.
import server/scenarios {
  CommandResult, becomes_true, kill, main_host, power_loss, read_file_bytes, run_command,
  start_command, wait, write_file,
}

fn with_tool(scene: fn()) { scenarios.run(main, autostart: false, scene) }

// Runs a script whose lines are separated by semicolons.
fn run(lines: Str) -> CommandResult { run_command("run db", input: lines.replace(";", "\n")) }

test "a slow writer, a wait and a refusal" with scenarios {
  with_tool(() => {
    write_file(
      "script",
      """
        ann: begin
        bob: begin
        cy: begin
        dee: begin
        dee: write x 40
        dee: commit
        bob: write x 20
        cy: read x
        cy: read y
        show x
        bob: commit
        ann: write y 10
        ann: commit
        cy: delete x
        cy: commit
        show
        """,
    )
    expect run_command("run db script") == CommandResult {
      stdout: """
        ann #1 begins
        bob #2 begins
        cy #3 begins
        dee #4 begins
        dee #4 writes x = "40"
        dee #4 commits
        bob #2 writes x = "20"
        cy #3 waits for #2 to read x
        x
          #0 nothing
          #2 "20", unfinished
          #4 "40"
        bob #2 commits
        cy #3 reads x = "20" from #2
        cy #3 reads y = nothing from #0
        ann #1 is refused and aborts: #3 has already read y from #0
        ann #1 skips commit
        cy #3 deletes x
        cy #3 commits
        x
          #0 nothing
          #2 "20", read by #3
          #3 nothing
          #4 "40"
        y
          #0 nothing, read by #3

        """,
    }
  })
}

test "a mistake stops the script, after printing what came before it" with scenarios {
  with_tool(() => {
    (line, message) = each(
      ("a: write x", "expected a value after the key"),
      ("a: begin", "a already has an open transaction"),
      ("b: commit", "b has no open transaction"),
    )
    expect run("a: begin;{line};a: commit") == CommandResult {
      exit_code: 1,
      stdout: "a #1 begins\n",
      stderr: "tsorder: line 2: {message}\n",
    }
  })
}

test "a mistake keeps earlier commits, drops open transactions and runs no waiting line"
    with scenarios {
  with_tool(() => {
    result = run(
      "a: begin;a: write x 1;a: commit;b: begin;b: write x 2;c: begin;c: write y 3;c: read x;c: commit;oops"
    )
    expect result.exit_code == 1 and result.stdout.ends_with("c #3 waits for #2 to read x\n")
    expect run_command("show db").stdout == "x\n  #0 nothing\n  #1 \"1\"\n"
    expect run("d: begin").stdout.starts_with("d #4 begins")
  })
}

test "show goes in byte order, and leaves out a key that only an abort touched" with scenarios {
  with_tool(() => {
    result = run("a: begin;a: read é;a: read b;a: read C;a: write gone 1;a: abort;show")
    chains =
      "C\n  #0 nothing, read by #1\nb\n  #0 nothing, read by #1\né\n  #0 nothing, read by #1\n"
    expect result.stdout.ends_with("a #1 aborts\n{chains}")
    expect run_command("show db").stdout == chains
  })
}

test "a value comes back after a restart, and can't be mistaken for anything else" with scenarios {
  with_tool(() => {
    (value, quoted) = each(
      ("nothing", `"nothing"`),
      (`1", read by #9 \`, `"1\", read by #9 \\"`),
      ("é\t: #", `"é\t: #"`),
    )
    expect run("a: begin;a: write x {value};a: commit").exit_code == 0
    expect run("a: begin;a: read x").stdout.lines()[1] == "a #2 reads x = {quoted} from #1"
  })
}

test "wrong arguments" with scenarios {
  with_tool(() => {
    result = run_command(each("run", "repair db", "run db script more"))
    expect result.exit_code == 2 and result.stdout == ""
  })
}

test "a script that can't be read" with scenarios {
  with_tool(() => {
    expect run_command("run db x")
      == CommandResult { exit_code: 2, stderr: "tsorder: \"x\": no such file or folder\n" }
  })
}

test "each line is answered as it arrives, until the reader goes away" with scenarios {
  with_tool(() => {
    process = start_command("run db")
    process.type_text("a: begin\na: com")
    expect becomes_true(1s, () => process.stdout() == "a #1 begins\n")
    process.close_output()
    process.type_text("mit\n")
    expect process.wait_for_exit(1m) == 4
  })
}

test "a kill or a power cut keeps the committed chains, and the numbers go on" with scenarios {
  with_tool(() => {
    process = start_command("run db")
    process.type_text("a: begin\nb: begin\nb: write x 2\nb: commit\na: write x 1\n")
    process.type_text("c: begin\nc: read x\nd: begin\n")
    expect becomes_true(1s, () => process.stdout().contains("d #4 begins"))
    if each(true, false) { kill() } else { power_loss() }
    main_host().start()

    expect run_command("show db")
      == CommandResult { stdout: "x\n  #0 nothing\n  #2 \"2\", read by #3\n" }
    expect run("a: begin;a: commit").stdout == "a #5 begins\na #5 commits\n"
  })
}

test "while a run has the store, another is turned away but show works" with scenarios {
  with_tool(() => {
    process = start_command("run db")
    process.type_text("a: begin\na: write x 1\na: commit\nb: begin\nb: write y 2\n")
    expect becomes_true(1s, () => process.stdout().contains("writes y"))
    expect run("c: begin")
      == CommandResult { exit_code: 3, stderr: "tsorder: db: another run is using this store\n" }
    expect run_command("show db y x").stdout == "y\n  #0 nothing\nx\n  #0 nothing\n  #1 \"1\"\n"
  })
}

test "a store that's missing or damaged" with scenarios {
  with_tool(() => {
    expect run_command("show db")
      == CommandResult { exit_code: 3, stderr: "tsorder: db: there's no store here\n" }
    _ = run("a: begin;a: write x 1;a: commit")
    write_file("db/head", "")
    expect run_command(each("show db", "run db")) == CommandResult {
      exit_code: 3,
      stderr: "tsorder: db: the store is damaged: its head is corrupt\n",
    }
  })
}

fn contents_of(name: Str) -> List<u8> { read_file_bytes("db/{name}") else panic("expected {name}") }

fn store_files() -> List<List<u8>> {
  ["head", "journal", "witness"].map(name => contents_of(name))
}

test "an earlier copy of the head is reported, however little came after it" with scenarios {
  with_tool(() => {
    process = start_command("run db")
    process.type_text("a: begin\nb: begin\na: write x 1\n")
    wait(1s)
    names: List<Text> = each(["head"], ["head", "journal"])
    earlier = names.map(name => contents_of(name))

    // A number alone, a mark alone, a commit alone, or several saves.
    for line in each("c: begin", "b: read y", "a: commit", "a: commit;b: read x;c: begin")
        .split(';') {
      process.type_text("{line}\n")
      wait(1s)
    }

    if each(true, false) { kill() } else { power_loss() }
    main_host().start()
    for i, name in names { write_file("db/{name}", earlier[i]) }

    damaged = store_files()
    for command in ["show db", "run db"] {
      expect run_command(command, input: "d: begin") == CommandResult {
        exit_code: 3,
        stderr: "tsorder: db: the store is damaged: its head is older than its last save\n",
      }
    }

    expect store_files() == damaged
  })
}

test "a batch with over 1 MiB to print ends there, and the rest follows" with scenarios {
  with_tool(() => {
    value = "v".repeat(2000)
    script = "a: begin\na: write x {value}\nshow{" x".repeat(600)}\na: commit\n"
    chain = "x\n  #0 nothing\n  #1 \"{value}\", unfinished\n"
    expect run_command("run whole", input: script) == CommandResult {
      stdout: "a #1 begins\na #1 writes x = \"{value}\"\n{chain.repeat(600)}a #1 commits\n",
    }

    // With nobody to read that batch, the run stops before the commit.
    process = start_command("run db")
    process.close_output()
    process.type_text(script)
    expect process.wait_for_exit(1m) == 4
    expect run_command("show db") == CommandResult {}
  })
}
