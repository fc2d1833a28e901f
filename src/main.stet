// The tsorder command, which runs scripted sessions on a multiversion store.
import cli
import io
import system
import ./report
import ./script { BadLine }
import ./sessions { Sessions, Step }
import ./store { Store }

// Runs transactions in timestamp order.
type Command =
  | run(script: cli.FileOrDash?)  // run a script, or standard input

Command is cli.Cli

// Each holds the message for the user.
type Failure = bad_script(Text) | read_failed(Text) | write_failed(Text)

// Output is held back until a batch of lines has run, unless it grows past this size.
const max_held_bytes = 1 << 20

type Run { sessions: Sessions, output: Text = "" }

fn Run.take_line(edit self, line_number: Int, bytes: [u8]) {
  line = script.parse_line(bytes) catch mistake {
    fail BadLine { line_number, message: mistake.message }
  }

  match line {
    :blank => {}
    :show(keys) => @output.add(report.chains_text(@sessions.store, keys))
    :step(session, action) => @sessions.submit(session, Step { line_number, action })
  }

  @describe_events()
}

fn Run.describe_events(edit self) {
  for event in @sessions.take_events() { @output.add(report.event_line(event)) }
}

fn Run.take_script(edit self, edit input: io.Reader) {
  var line_number = 0
  while (input.read_line() catch e { fail Failure.read_failed("{e}") }) is some(line) {
    line_number += 1
    @take_line(line_number, line)

    // Whoever is typing may want the answers before they send the next line.
    if not input.buffered().has('\n') or @output.size > max_held_bytes { @flush() }
  }

  @sessions.end_script()
}

fn Run.flush(edit self) {
  @describe_events()
  print(replace(edit @output, ""))
}

fn print(text: Str) {
  io.write_stdout(text) catch e { fail Failure.write_failed("the output is incomplete: {e}") }
}

fn run_script(path: Path?) {
  var input = io.reader_or_stdin(path) catch e { fail Failure.read_failed("{e}") }
  var run = Run { sessions: Sessions(Store.new()) }

  // A mistake stops the script, since going on could commit a transaction with a step missing.
  run.take_script(edit input) catch BadLine(bad) {
    run.flush()
    fail Failure.bad_script("line {bad.line_number}: {bad.message}")
  }

  run.flush()
}

fn main() -> u8 {
  command = cli.read<Command>("tsorder") catch e { return cli.report(e) }
  :run(file) = command
  run_script(file?.path()) catch failure {
    (exit_code, message) = match failure {
      :bad_script(message) => (u8(1), message)
      :read_failed(message) => (u8(2), message)
      :write_failed(message) => (u8(3), message)
    }

    return io.report(exit_code, "tsorder: {system.unquoted_line(message)}")
  }

  0
}
