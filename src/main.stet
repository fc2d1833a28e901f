// The tsorder command: its arguments, messages and exit codes.
import cli
import io
import system
import ./journal
import ./report
import ./runner { InputFailed, OutputFailed }
import ./script { BadLine }

// Runs transactions in timestamp order, on the store in a folder.
type Command =
  | run(store: cli.File, script: cli.FileOrDash?)  // run a script, or standard input
  | show(store: cli.File, keys: List<Text>)  // print the committed chains of these keys, or of all

Command is cli.Cli

fn perform(command: Command) {
  match command {
    :run(store, file) => runner.run_script(store.path(), file?.path())
    :show(store, keys) => runner.print(report.chains_text(journal.load(store.path()), keys))
  }
}

fn report_error(exit_code: u8, message: Str) -> u8 {
  io.report(exit_code, "tsorder: {system.unquoted_line(message)}")
}

fn main() -> u8 {
  command = cli.read<Command>("tsorder") catch e { return cli.report(e) }
  perform(command) catch failure {
    folder = match command {
      :run(store, _) | :show(store, _) => store.path()
    }

    return match failure {
      BadLine(bad) => report_error(1, "line {bad.line_number}: {bad.message}")
      InputFailed(input) => report_error(2, "{input.cause}")
      journal.Problem(problem) => report_error(3, "{folder.display()}: {problem.message}")
      io.Error(cause) => report_error(3, "{cause}")
      OutputFailed(output) => report_error(4, "the output is incomplete: {output.cause}")
    }
  }

  0
}
