// A store's third file, which tells if its head has been replaced by an earlier copy.
//
// The other two can't tell: a journal that goes on past its head is just what a crash leaves. So
// once a head is durable, the witness notes how far it went, and no later head may fall short of
// it.
import crc
import io
import ./chain { Number }

// How far a store's history has got. Neither part ever goes down.
pub data Progress { last_number: Number, journal_size: Size }

pub fn Progress.is_behind(self, other: Progress) -> Bool {
  @last_number < other.last_number or @journal_size < other.journal_size
}

pub unique type Witness { file: io.File }

// Replaces the file as a whole, since a failed sync may have spoiled the old one for good.
pub fn create(folder: io.Folder, progress: Progress) -> Witness {
  folder.save("witness", encode(progress))
  Witness { file: folder.open_to_write("witness", create: false) }
}

// Writes in place, which is much cheaper than replacing the file for each batch.
pub fn Witness.note(self, progress: Progress) {
  @file.write_at(0, encode(progress))
  @file.sync()
}

// Returns none if the file is missing or garbled. That isn't taken for damage: it holds no history,
// older stores have none, and a power cut or a reader can catch it in the middle of a write.
pub fn read(folder: io.Folder) -> Progress? {
  saved = folder.read("witness") catch io.Error { reason: :missing, .. } { return none }
  progress = Progress {
    last_number: try Number.of(try Int.of(try saved.le64(0))),
    journal_size: try Size.of(try Int.of(try saved.le64(8))),
  }

  if saved == encode(progress) { progress } else { none }
}

// The size is fixed, so that each write covers all of the one before.
fn encode(progress: Progress) -> List<u8> {
  body = concat([u64(progress.last_number).le_bytes(), u64(progress.journal_size).le_bytes()])
  concat([body, crc.crc32c(0, body).le_bytes()])
}
