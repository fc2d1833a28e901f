// What the real main does when other programs move, replace or share the files in its folder.
import io
import server/scenarios { CommandResult, main_host, run_command, start_command, wait }
import ./main

fn with_tool(scene: fn()) { scenarios.run(main.main, autostart: false, scene) }

fn writing(key: Str) -> Text { "a: begin\na: write {key} 1\na: commit\n" }

fn commit_to(store: Str, key: Str) {
  expect run_command("run {store}", input: writing(key)).exit_code == 0
}

fn move_folder(from: Str, to: Str) {
  main_host().run_function(() => io.rename("./{from}", "./{to}") catch e { panic("{e}") })
}

test "a run that's left open doesn't spoil the store that takes its place" with scenarios {
  with_tool(() => {
    process = start_command("run db")
    process.type_text(writing("x"))
    wait(1s)
    move_folder("db", "moved")
    commit_to("db", "other")

    process.type_text("b: begin\n")
    process.close_input()
    exit_code = process.wait_for_exit(1m)
    expect run_command("show db") == CommandResult { stdout: "other\n  #0 nothing\n  #1 \"1\"\n" }
    expect run_command("show moved") == CommandResult { stdout: "x\n  #0 nothing\n  #1 \"1\"\n" }
    expect exit_code == 3
  })
}
