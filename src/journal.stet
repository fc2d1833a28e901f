// A store's files.
//
// `journal` is every saved change, one after another. `head` says how much of the journal counts,
// and is replaced atomically once that much has been synced. So whatever a crash leaves past that
// point is ignored, and anything wrong before it is damage, even at the very end. `witness` is
// written after the head, and tells if an earlier one has been put back.
//
// A command opens the folder once and reaches each file through that, so it can't mix up two stores
// if one takes the other's name.
import bytes { Bytes }
import crc
import file_details
import io
import ./chain { Number }
import ./store { Change, Store }
import ./witness { Progress, Witness }

data Head { last_number: Number = 0, journal_size: Size = 0, journal_checksum: u32 = 0 }

Head is Bytes { is_saved = true }

fn Head.progress(self) -> Progress {
  Progress { last_number: @last_number, journal_size: @journal_size }
}

fn Head.file_contents(self) -> List<u8> {
  body = bytes.encode(self)
  concat([crc.crc32c(0, body).le_bytes(), body])
}

pub table Problem | message: Str {
  no_store        | "there's no store here"
  in_use          | "another run is using this store"
  replaced        | "the store was moved, removed or replaced during this run"
  missing_head    | "the store is damaged: its head is missing"
  bad_head        | "the store is damaged: its head is corrupt"
  stale_head      | "the store is damaged: its head is older than its last save"
  short_journal   | "the store is damaged: its journal is missing or cut short"
  bad_journal     | "the store is damaged: its journal is corrupt"
}

// A store's files, open for one run to add to.
pub unique type Journal {
  path: Path,
  folder: io.Folder,
  head: Head,
  appender: io.Appender,
  witness: Witness,
  _lock: io.Lock,
}

// Restores the store in this folder, or makes an empty one there.
pub fn open(path: Path) -> (Journal, Store) {
  // It goes by the head that was accepted, and numbers go on from there.
  claim before restore(_, used) {
    any read_head(_) returned found { used == (found else Head {}) }
  }

  claim if succeeds {
    any read_head(_) returned found { result.1.last_number >= (found else Head {}).last_number }
  }

  // A damaged store is left as it is, and a sound one loses only what its head doesn't count.
  claim before save_head(_, saved) { restore(head: saved) returned _ }
  claim before io.Appender.cut_to(_, size) {
    any save_head(_, saved) returned _ { size == saved.journal_size }
  }

  claim before witness.create(_, noted) { has_saved(noted) }
  claim if succeeds { witness.create returned _ }

  io.make_folders(path)
  folder = io.Folder.open_to_edit(path)
  lock = folder.lock(0s) catch io.Error { reason: :busy, .. } { fail Problem.in_use }
  head = read_head(folder) else Head {}
  store = restore(folder, head)

  // A new store needs its head before its journal. An old one's head may have been left unsynced by
  // a kill, and has to last before anything is printed from it.
  save_head(folder, head)
  unshare_journal(folder)
  var appender = folder.open_appender("journal")
  appender.cut_to(head.journal_size)
  created = witness.create(folder, head.progress())
  (Journal { path, folder, head, appender, witness: created, _lock: lock }, store)
}

// A copy that's made of hard links shares its files with the original. Opening a store replaces the
// other two, but the journal is cut and added to in place, so it has to be this store's alone.
fn unshare_journal(folder: io.Folder) {
  if file_details.metadata_in(folder, "journal") is some(journal) and journal.links > 1 {
    folder.copy_file("journal", "journal")
  }
}

// Restores the store as of its latest save, changing nothing. It needs no lock, since a run only
// writes past the part of the journal that counts.
pub fn load(path: Path) -> Store {
  claim before restore(_, used) {
    any read_head(_) returned found { found == used }
  }

  claim if succeeds { restore returned _ }
  claim if succeeds {
    after read_head(folder) returned _ { io.Folder.sync(folder, "") returned _ }
  }

  folder = io.Folder.open_to_read(path) catch io.Error { reason: :missing, .. } {
    fail Problem.no_store
  }

  head = read_head(folder) else fail Problem.no_store
  folder.sync()  // The head may be so new that a power cut could still take it back.
  restore(folder, head)
}

// Makes all of the changes durable, along with the last number given, or else none of them. After a
// failure, the journal has to be opened again.
pub fn Journal.save(edit self, changes: [Change], last_number: Number) {
  spec encoded = changes.flat_map(change => bytes.written(change))
  claim before io.Appender.add(_, data) { data == encoded and io.Appender.add never called }

  // The new head counts all of the changes, and they're on the disk before it is.
  claim before save_head(_, head) {
    head.last_number == last_number
      and head.journal_size == old @appender.size + encoded.size
      and (changes.is_empty() or io.Appender.add returned _)
      and after io.Appender.add returned _ { io.Appender.sync returned _ }
  }

  // The witness is never ahead of the head, or a crash would look like damage.
  claim before Witness.note(_, noted) { has_saved(noted) }
  claim if succeeds {
    Witness.note returned _ or (changes.is_empty() and last_number == old @head.last_number)
  }

  // It only writes to what it has open. By now, a path may lead to some other store.
  claim never uses files except [
    files.read,
    io.Folder.save,
    io.Appender.add,
    io.Appender.sync,
    io.File.write_at,
    io.File.sync,
  ]

  if changes.is_empty() and last_number == @head.last_number { return }
  if not @is_in_place() { fail Problem.replaced }

  var added = List<u8>()
  for change in changes { bytes.encode_to(change, edit added) }
  if not changes.is_empty() {
    @appender.add(added)
    @appender.sync()
  }

  head = Head {
    last_number,
    journal_size: @appender.size,
    journal_checksum: crc.crc32c(@head.journal_checksum, added),
  }

  save_head(@folder, head)
  @head = head
  @witness.note(head.progress())
}

// Whether the path still leads to this folder, and the head there is still this run's. The lock
// keeps out other runs, but not whoever moves the store or copies a backup over it.
fn Journal.is_in_place(self) -> Bool {
  named = io.stat(@path) else return false
  opened = @folder.stat() else return false
  saved = @folder.read("head") catch io.Error { reason: :missing, .. } { return false }
  named.is_same_file(opened) and saved == @head.file_contents()
}

spec fn has_saved(progress: Progress) -> Bool {
  any save_head(_, head) returned _ {
    head.last_number == progress.last_number and head.journal_size == progress.journal_size
  }
}

fn save_head(folder: io.Folder, head: Head) {
  claim if succeeds {
    io.Folder.save(folder, "head", head.file_contents(), durable: true) returned _
  }

  folder.save("head", head.file_contents())
}

// Returns none if the folder has no store.
fn read_head(folder: io.Folder) -> Head? {
  // A head that falls short of the witness is never accepted, and nor is the lack of one.
  claim if succeeds {
    any witness.read(_) returned found {
      if found is some(noted) {
        result is some(head)
          and head.last_number >= noted.last_number
          and head.journal_size >= noted.journal_size
      }
    }
  }

  // A run saves the head before it makes the journal or writes the witness. So looking at the head
  // last is right even during a run.
  witnessed = witness.read(folder)
  has_other_files = folder.exists("journal") or folder.exists("witness")
  saved = folder.read("head") catch io.Error { reason: :missing, .. } {
    if has_other_files or witnessed is not none { fail Problem.missing_head }
    return none
  }

  checksum = saved.le32(0) else fail Problem.bad_head
  if checksum != crc.crc32c(0, saved[4..]) { fail Problem.bad_head }
  head = bytes.try_decode<Head>(saved[4..]) else fail Problem.bad_head
  if witnessed is some(noted) and head.progress().is_behind(noted) { fail Problem.stale_head }
  head
}

fn restore(folder: io.Folder, head: Head) -> Store {
  claim if succeeds { result.last_number >= head.last_number }

  var store = Store.new(head.last_number), at = 0
  if head.journal_size == 0 { return store }

  file = folder.open("journal") catch io.Error { reason: :missing, .. } {
    fail Problem.short_journal
  }

  saved = file.read_exact(0, head.journal_size) else fail Problem.short_journal
  if crc.crc32c(0, saved) != head.journal_checksum { fail Problem.bad_journal }

  var earlier_reads = List<Change>()  // Store.restore needs these last.
  while at < saved.size {
    change = bytes.try_decode_at<Change>(saved, edit at) else fail Problem.bad_journal
    if change is :read_earlier(_, _, _, _) {
      earlier_reads.push(change)
    } else if not store.restore(change) {
      fail Problem.bad_journal
    }
  }

  for change in take earlier_reads {
    if not store.restore(change) { fail Problem.bad_journal }
  }

  store
}
