// Feeds a script to the sessions, a batch of lines at a time, and saves each batch before printing
// it.
import io
import ./journal { Journal }
import ./report
import ./script { BadLine }
import ./sessions { Sessions, Step }
import ./store { Store }

// These tell the streams' failures from those of the store's files.
pub data InputFailed { cause: io.Error }
pub data OutputFailed { cause: io.Error }

// A batch ends early once it has this much to print.
const max_batch_output_bytes = 1 << 20

unique type Run { journal: Journal, sessions: Sessions, output: Text = "" }

// Runs the script in this file, or else standard input, on the store in this folder.
pub fn run_script(folder: Path, script_path: Path?) {
  // There's no other way to print, or to take a change off the list of those to save.
  claim never uses Stdout except [Run.end_batch]
  claim never uses Store.take_unsaved except [Run.end_batch]

  // After a failed save, the store in memory is ahead of its files, so the run can't go on.
  claim before print(_) { Journal.save never failed }

  var input = io.reader_or_stdin(script_path) catch cause { fail InputFailed { cause } }
  (opened, store) = journal.open(folder)
  var run = Run { journal: opened, sessions: Sessions(store) }

  // A mistake stops the script, since going on could commit a transaction with a step missing.
  run.run_lines(edit input) catch BadLine(bad) {
    run.end_batch()
    fail bad
  }

  run.end_batch()
}

fn Run.run_lines(edit self, edit input: io.Reader) {
  var line_number = 0
  loop {
    next = input.read_line() catch cause { fail InputFailed { cause } }
    line = next else break
    line_number += 1
    @run_line(line_number, line)

    // Whoever is typing may want the answers before they send the next line.
    if not input.buffered().has('\n') or @output.size > max_batch_output_bytes { @end_batch() }
  }

  @sessions.end_script()
}

fn Run.run_line(edit self, line_number: Int, bytes: [u8]) {
  line = script.parse_line(bytes) catch mistake {
    fail BadLine { line_number, message: mistake.message }
  }

  match line {
    :blank => {}
    :show(keys) => @output.add(report.chains_text(@sessions.store, keys))
    :step(session, action) => @sessions.submit(session, Step { line_number, action })
  }

  @describe_events()
}

fn Run.describe_events(edit self) {
  for event in @sessions.take_events() { @output.add(report.event_line(event)) }
}

fn Run.end_batch(edit self) {
  // Nothing is printed until every change has been saved, along with the highest number given.
  spec store = old @sessions.store
  claim before print(_) {
    any Journal.save(_, saved_changes, saved_number) returned _ {
      saved_changes == store.unsaved and saved_number == store.last_number
    }
  }

  claim never uses Stdout except [print]

  @describe_events()
  last_number = @sessions.store.last_number
  changes = @sessions.take_unsaved()
  @journal.save(changes, last_number)
  print(replace(edit @output, ""))
}

pub fn print(text: Str) {
  io.write_stdout(text) catch cause { fail OutputFailed { cause } }
}
