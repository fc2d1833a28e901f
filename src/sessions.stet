// Runs the steps of named sessions on a store, and holds a session back while it waits to read.
import sorted { SortedMap }
import ./chain { Conflict, Number }
import ./script { Action, BadLine }
import ./store { Change, Store }

pub data Event { session: Text, number: Number, outcome: Outcome }

pub type Outcome =
  | began
  | read(key: Text, writer: Number, value: Text?)
  | read_at(key: Text, point: Number, writer: Number, value: Text?)
  | ended_scan(found: Int)  // Each key that it found came before, as a read.
  | waited(key: Text, writer: Number)
  | wrote(key: Text, value: Text?)
  | refused(key: Text, conflict: Conflict)
  | skipped(action: Action)  // It came after a refusal.
  | committed
  | aborted
  | abandoned  // The script ended with the transaction open.

pub data Step { line_number: Int, action: Action }

fn Step.out_of_place(self, message: Str) -> BadLine {
  BadLine { line_number: @line_number, message }
}

type State = idle | open(Number) | refused(Number)

// The backlog is empty unless the session is waiting. Then it starts with the step that waits.
type Session { state: State = :idle, backlog: Deque<Step> = Deque() }

pub type Sessions {
  pub readonly store: Store,
  by_name: Map<Text, Session> = Map(),
  owners: SortedMap<Number, Text> = SortedMap.new(),  // each open transaction's session
  waiters: Map<Number, List<Number>> = Map(),         // by the writer that they wait for
  woken: Heap<Number> = Heap(),
  events: List<Event> = [],
}

pub fn Sessions.new(take store: Store) -> Sessions { Sessions { store } }

// Returns what has happened since the last call.
pub fn Sessions.take_events(edit self) -> List<Event> { replace(edit @events, []) }

pub fn Sessions.take_unsaved(edit self) -> List<Change> { @store.take_unsaved() }

// Runs the step, and all that it sets free. If its session is waiting, it's kept for later.
pub fn Sessions.submit(edit self, name: Str, take step: Step) {
  edit session = @by_name.get_or_insert_by(name, () => Session {})
  session.backlog.push_back(step)
  if session.backlog.size > 1 { return }

  @run_backlog(name)
  @resume_woken()
}

// Aborts what's still open, oldest first. The oldest never waits, and each abort may let others
// go on to the commits that the script gave them.
pub fn Sessions.end_script(edit self) {
  while @owners.first() is some(oldest) {
    (number, name) = (oldest.key, copy oldest.value)
    @store.abort(number)
    @close(name, number, :idle)
    @events.push(Event { session: name, number, outcome: :abandoned })
    @resume_woken()
  }
}

// The lowest number goes first. If a higher one read first, it could get the lower one's next write
// refused for no reason.
fn Sessions.resume_woken(edit self) {
  while @woken.pop((a, b) => a < b) is some(number) {
    name = @owners.get(number) else panic("a transaction can't end while it waits")
    @run_backlog(name)
  }
}

fn Sessions.run_backlog(edit self, name: Str) {
  while @by_name[name].backlog.first() is some(step) {
    event = @perform(name, step)
    is_waiting = event.outcome is :waited(_, _)
    @events.push(event)
    if is_waiting { return }
    _ = @by_name[name].backlog.pop_front()
  }

  if @by_name[name].state is :idle { _ = @by_name.swap_remove(name) }
}

fn Sessions.perform(edit self, name: Str, step: Step) -> Event {
  match (@by_name[name].state, step.action) {
    (:open(number), _) => Event { session: name, number, outcome: @perform_in(name, number, step) }
    (_, :begin) => {
      number = @store.begin()
      _ = @owners.put(number, name)
      @by_name[name].state = :open(number)
      Event { session: name, number, outcome: :began }
    }
    (:refused(number), action) => {
      if action is :commit | :abort { @by_name[name].state = :idle }
      Event { session: name, number, outcome: :skipped(action) }
    }
    (:idle, _) => fail step.out_of_place("{name} has no open transaction")
  }
}

fn Sessions.perform_in(edit self, name: Str, number: Number, step: Step) -> Outcome {
  match step.action {
    :begin => fail step.out_of_place("{name} already has an open transaction")
    :read(key) => match @store.read(number, key) {
      :found(writer, value) => :read(key, writer, value)
      :must_wait(writer) => @wait(number, key, writer)
    }
    :read_at(key, digits) => {
      point = point_for(number, digits) else fail step.out_of_place(
        "{name} #{number} can't read at #{digits}, which comes after it"
      )
      match @store.read_at(number, key, point) {
        :found(writer, value) => :read_at(key, point, writer, value)
        :must_wait(writer) => @wait(number, key, writer)
      }
    }
    :scan(range, limit) => match @store.scan(number, range, limit) {
      :found(rows, _) => {
        for row in rows {
          @events.push(Event {
            session: name,
            number,
            outcome: :read(row.key, row.writer, row.value),
          })
        }

        :ended_scan(rows.size)
      }
      :must_wait(key, writer) => @wait(number, key, writer)
    }
    :write(key, value) => {
      conflict = @store.write(number, key, value) else return :wrote(key, value)
      @close(name, number, :refused(number))
      :refused(key, conflict)
    }
    :commit => {
      @store.commit(number)
      @close(name, number, :idle)
      :committed
    }
    :abort => {
      @store.abort(number)
      @close(name, number, :idle)
      :aborted
    }
  }
}

// Returns none for a point above the reader's number. In number order, that's yet to happen.
fn point_for(reader: Number, digits: Str) -> Number? {
  point = try Number.of(try digits.parse_digits(10))
  if point <= reader { point } else { none }
}

fn Sessions.wait(edit self, reader: Number, key: Str, writer: Number) -> Outcome {
  @waiters.get_or_insert(writer, []).push(reader)
  :waited(key, writer)
}

// Notes that the session's transaction has ended, and wakes those that waited for it.
fn Sessions.close(edit self, name: Str, number: Number, next: State) {
  @by_name[name].state = next
  _ = @owners.remove(number)
  for reader in @waiters.swap_remove(number) else [] { @woken.push(reader, (a, b) => a < b) }
}
