// One key's history, and the rules of timestamp order for reading and writing it.

// A transaction's place in history. Transactions start at 1, and 0 stands for the time before them.
pub type Number = Int where it >= 0

pub data Version {
  writer: Number,
  value: Text?,  // none if the key has no value from here on
  is_committed: Bool,
  highest_reader: Number = 0,  // 0 if nobody has read it
}

// What a transaction was told when it read a version that wasn't its own. A plain read's point is
// its reader's number.
pub data PastRead { reader: Number, point: Number, writer: Number, value: Text? }

// The first version is always number 0's, and holds nothing. A read that finds nothing marks it, so
// such a read needs no rule of its own.
//
// A scan whose number is above `highest_writer` reads the last version, and leaves no mark here.
// The store keeps its span, and has the chain catch up before it's written or shown.
pub type Chain {
  pub readonly versions: List<Version>,
  pub readonly highest_writer: Number = 0,  // even if it aborted
  pub readonly was_missed: Bool = false,    // whether a `read` step has found number 0's version
  pub readonly past_reads: ProofOnly<List<PastRead>> = proof_only([]),
}
  claim @versions.size > 0 and @versions[0].writer == 0 and @versions[0].is_committed
  claim @versions[0].value is none
  claim is_in_order(@versions)
  claim every version in @versions { version.writer <= @highest_writer }

  // Every read ever answered still has the answer that running in number order would give.
  claim every past in @past_reads { saw_committed(@versions, past) }
  claim every past in @past_reads { missed_no_write(@versions, past) }

  // A mark that could refuse a write was left by a real read of that version.
  claim every version in @versions {
    version.highest_reader <= version.writer or any past in @past_reads {
      past.reader == version.highest_reader and past.writer == version.writer
    }
  }

spec fn is_in_order(versions: [Version]) -> Bool {
  every j in 0..versions.size {
    every i in 0..j { versions[i].writer < versions[j].writer }
  }
}

spec fn is_backward(past: PastRead) -> Bool {
  past.writer < past.reader and past.writer <= past.point <= past.reader
}

spec fn saw_committed(versions: [Version], past: PastRead) -> Bool {
  is_backward(past) and any version in versions {
    version.writer == past.writer
      and version.value == past.value
      and version.is_committed
      and version.highest_reader >= past.reader
  }
}

spec fn missed_no_write(versions: [Version], past: PastRead) -> Bool {
  every version in versions {
    version.writer <= past.writer or version.writer > past.point or version.writer == past.reader
  }
}

// Whether a read's answer still stands, and any write that would change it will be refused once the
// chain has caught up with `scanner`.
pub spec fn Chain.guards(self, past: PastRead, scanner: Number) -> Bool {
  opaque
  is_backward(past) and missed_no_write(@versions, past) and any version in @versions {
    version.writer == past.writer
      and version.value == past.value
      and version.is_committed
      and (version.highest_reader >= past.reader
        or past.point == past.reader and @highest_writer < past.reader <= scanner)
  }
}

// Whether this number's scan has nothing to wait for here, and no mark to leave but its span.
pub spec fn Chain.is_ready_for(self, reader: Number) -> Bool {
  opaque
  latest = @latest_for(reader)
  (latest.is_committed or latest.writer == reader)
    and (reader > @highest_writer or latest.highest_reader >= reader)
}

pub spec fn Chain.can_skip(self, reader: Number) -> Bool {
  opaque
  @is_ready_for(reader) and @latest_for(reader).value is none
}

pub type Access = by_name | by_scan

pub type ReadOutcome = found(writer: Number, value: Text?) | must_wait(writer: Number)

// The version that a write would have followed, and the later transaction that has read it.
pub data Conflict { writer: Number, reader: Number }

pub fn Chain.new() -> Chain {
  claim every reader: Number { result.can_skip(reader) }

  Chain { versions: [Version { writer: 0, value: none, is_committed: true }] }
}

fn Chain.position_for(self, number: Number) -> Int {
  claim 0 <= result < @versions.size
  claim every i, version in @versions { (version.writer <= number) == (i <= result) }

  @versions.partition_point(version => version.writer <= number) - 1
}

// Returns the version that `number` would read, or that its write would follow or replace.
pub fn Chain.latest_for(self, number: Number) -> read Version { @versions[@position_for(number)] }

pub fn Chain.read(edit self, reader: Number, access: Access = :by_name) -> ReadOutcome {
  @read_at(reader, reader, access)
}

// The point chooses the version, but the mark that's left there is the reader's.
pub fn Chain.read_at(
  edit self,
  reader: Number,
  point: Number,
  access: Access = :by_name,
) -> ReadOutcome {
  require point <= reader
  spec latest = old @latest_for(point)
  claim (result is :found(_, _)) == (latest.is_committed or latest.writer == reader)
  claim if result is :must_wait(writer) {
    writer == latest.writer and writer < reader and identical(self, old self)
  }

  claim if result is :found(writer, value) { writer == latest.writer and value == latest.value }
  claim @past_reads
    == if result is :found(writer, value) and writer != reader {
      old @past_reads + [PastRead { reader, point, writer, value }]
    } else {
      old @past_reads
    }

  // All that changes is that the version remembers its highest reader.
  claim @versions.size == (old @versions).size
  claim every i, was in old @versions {
    @versions[i]
      == if result is :found(writer, _) and writer == was.writer {
        Version { ..was, highest_reader: max(was.highest_reader, reader) }
      } else {
        was
      }
  }

  claim only_adds_marks(old self, self)
  claim @was_missed == (old @was_missed or (access == :by_name and latest.writer == 0))

  at = @position_for(point)
  Version { writer, value, is_committed, highest_reader } = copy @versions[at]
  if not is_committed and writer != reader { return :must_wait(writer) }

  @versions[at].highest_reader = max(highest_reader, reader)
  if writer == 0 and access == :by_name { @was_missed = true }
  if writer != reader {
    @past_reads = proof_only(@past_reads + [PastRead { reader, point, writer, value }])
  }

  :found(writer, value)
}

// Leaves the mark of the highest scan that has covered this key, if that was put off.
pub fn Chain.catch_up(edit self, scanner: Number) {
  claim @is_caught_up_from(old self, scanner) and only_adds_marks(old self, self)
  claim every past: PastRead {
    if (old self).guards(past, scanner) { @guards(past, 0) }
  }

  if scanner > @highest_writer { _ = @read(scanner, :by_scan) }
}

// Whether all that differs is the scanner's read of the last version, if that was put off.
pub spec fn Chain.is_caught_up_from(self, before: Chain, scanner: Number) -> Bool {
  at = before.versions.size - 1
  last = before.versions[at]
  if scanner <= before.highest_writer or not last.is_committed { return identical(self, before) }
  @versions == before.versions.with_item_at(at, Version {
    ..last,
    highest_reader: max(last.highest_reader, scanner),
  })
    and @past_reads
      == before.past_reads
        + [PastRead { reader: scanner, point: scanner, writer: last.writer, value: last.value }]
    and @was_missed == before.was_missed
}

// Counts a writer whose version isn't here.
pub fn Chain.note_writer(edit self, writer: Number) {
  claim keeps_marked_reads(old self, self)

  @highest_writer = max(@highest_writer, writer)
}

// Adds an unfinished version, or replaces the writer's own. If it's refused, it returns why.
pub fn Chain.write(edit self, writer: Number, take value: Text?) -> Conflict? {
  proved require not @has_committed(writer)
  spec latest = old @latest_for(writer)
  claim (result is not none) == (latest.highest_reader > writer)

  // It's refused exactly when a higher number was given the version that it would follow.
  claim (result is not none) == any past in old @past_reads {
    past.writer == latest.writer and past.writer < writer < past.reader
  }

  // So it never changes what a reader was told.
  claim every past in old @past_reads {
    if past.writer < writer <= past.point and writer != past.reader { result is not none }
  }

  claim if result is some(conflict) {
    conflict.writer == latest.writer
      and conflict.reader == latest.highest_reader
      and identical(self, old self)
  }

  claim if result is none {
    @has_unfinished(writer) and @latest_for(writer).value == old value
  }

  claim keeps_others(old self, self, writer) and keeps_marked_reads(old self, self)

  // A write leaves no mark of its own.
  claim if result is none {
    @latest_for(writer).highest_reader
      == if latest.writer == writer { latest.highest_reader } else { 0 }
  }

  at = @position_for(writer)
  if @versions[at].highest_reader > writer {
    return Conflict { writer: @versions[at].writer, reader: @versions[at].highest_reader }
  }

  @highest_writer = max(@highest_writer, writer)
  if @versions[at].writer == writer {
    @versions[at].value = value
  } else {
    @versions.insert(at + 1, Version { writer, value, is_committed: false })
  }

  none
}

pub fn Chain.commit(edit self, writer: Number) {
  proved require @has_unfinished(writer)
  claim @latest_for(writer) == Version { ..(old self).latest_for(writer), is_committed: true }
  claim keeps_others(old self, self, writer) and keeps_scans(old self, self, writer)

  @versions[@position_for(writer)].is_committed = true
}

pub fn Chain.abort(edit self, writer: Number) {
  proved require @has_unfinished(writer)
  claim every version in @versions { version.writer != writer }
  claim keeps_others(old self, self, writer) and keeps_scans(old self, self, writer)

  _ = @versions.remove(@position_for(writer))
}

pub fn Chain.has_unfinished(self, writer: Number) -> Bool {
  claim result == any version in @versions { version.writer == writer and not version.is_committed }

  version = @latest_for(writer)
  version.writer == writer and not version.is_committed
}

pub fn Chain.has_committed(self, writer: Number) -> Bool {
  claim result == any version in @versions { version.writer == writer and version.is_committed }

  version = @latest_for(writer)
  version.writer == writer and version.is_committed
}

// Whether a change left alone everything but the version that `writer` wrote.
pub spec fn keeps_others(before: Chain, after: Chain, writer: Int) -> Bool {
  after.past_reads == before.past_reads
    and (every version in before.versions {
      version.writer == writer or after.versions.has(version)
    })
    and (every version in after.versions {
      version.writer == writer or before.versions.has(version)
    })
}

// Whether all that was guarded still is, and so will be after catching up with any scan.
pub spec fn keeps_guards(before: Chain, after: Chain) -> Bool {
  after.highest_writer == before.highest_writer and every past: PastRead, scanner: Number {
    if before.guards(past, scanner) { after.guards(past, scanner) }
  }
}

// The same, but only for the reads that the chain had caught up with.
pub spec fn keeps_marked_reads(before: Chain, after: Chain) -> Bool {
  after.highest_writer >= before.highest_writer and every past: PastRead, scanner: Number {
    if before.guards(past, 0) { after.guards(past, scanner) }
  }
}

// Whether the end of a transaction left alone what the others' scans rely on.
pub spec fn keeps_scans(before: Chain, after: Chain, ended: Number) -> Bool {
  keeps_guards(before, after) and every reader: Number {
    if before.can_skip(reader) and reader != ended { after.can_skip(reader) }
  }
}

pub spec fn only_adds_marks(before: Chain, after: Chain) -> Bool {
  keeps_guards(before, after)
    and (every reader: Number {
      if before.is_ready_for(reader) { after.is_ready_for(reader) }
    })
    and every reader: Number {
      if before.can_skip(reader) { after.can_skip(reader) }
    }
}
