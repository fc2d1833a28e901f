// The text that the command prints.
import json
import ./chain { Version }
import ./script { Action }
import ./sessions { Event, Outcome }
import ./store { Store }

pub fn event_line(event: Event) -> Text {
  "{event.session} #{event.number} {outcome_text(event.outcome)}\n"
}

fn outcome_text(outcome: Outcome) -> Text {
  match outcome {
    :began => "begins"
    :read(key, writer, value) => "reads {key} = {value_text(value)} from #{writer}"
    :read_at(key, point, writer, value) =>
      "reads {key} at #{point} = {value_text(value)} from #{writer}"
    :ended_scan(found) => "ends its scan: {found} found"
    :waited(key, writer) => "waits for #{writer} to read {key}"
    :wrote(key, none) => "deletes {key}"
    :wrote(key, value) => "writes {key} = {value_text(value)}"
    :refused(key, conflict) =>
      "is refused and aborts: #{conflict.reader} has already read {key} from #{conflict.writer}"
    :skipped(action) => "skips {action_text(action)}"
    :committed => "commits"
    :aborted => "aborts"
    :abandoned => "aborts at the end of the script"
  }
}

fn action_text(action: Action) -> Text {
  match action {
    :begin => "begin"
    :read(key) => "read {key}"
    :read_at(key, digits) => "read {key} at #{digits}"
    :scan(_, _) => "scan"
    :write(key, none) => "delete {key}"
    :write(key, _) => "write {key}"
    :commit => "commit"
    :abort => "abort"
  }
}

// Values are quoted, so that none can be mistaken for the lack of one.
fn value_text(value: Text?) -> Text {
  if value is some(text) { json.encode(text) } else { "nothing" }
}

// Lists the chains of these keys. With no keys, it lists every chain that has a history, by key.
pub fn chains_text(store: Store, keys: [Text]) -> Text {
  listed = if keys.is_empty() { keys_with_history(store) } else { copy keys }
  var text = ""
  for key in listed {
    text.add("{key}\n")
    for version in store.chain_of(key).versions { text.add(version_line(version)) }
  }

  text
}

// A key that was only scanned, or written by transactions that then aborted, has none.
fn keys_with_history(store: Store) -> List<Text> {
  store.chains
    .filter_map((key, chain) => {
      if chain.versions.size > 1 or chain.was_missed { copy key } else { none }
    })
    .sorted()
}

fn version_line(version: Version) -> Text {
  var line = "  #{version.writer} {value_text(version.value)}"
  if not version.is_committed { line.add(", unfinished") }
  if version.highest_reader > 0 { line.add(", read by #{version.highest_reader}") }
  line + "\n"
}
