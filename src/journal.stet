// The journal of a change to the file of pages.
//
// A change is committed once the new images of all its pages are saved in the journal. Only then
// are they written in place, and only when that's durable is the journal removed. So a book is
// always its file of pages with the journal, if there is one, laid over it.
import bytes { Bytes }
import crc
import io
import ./page { PageNumber, page_size }

pub type Images = Map<PageNumber, List<u8>>

pub data Change { old_file_size: Size, images: Images }

Change is Bytes { is_saved = true }

pub data DamagedJournal {}

pub DamagedJournal is Shown {
  fn text(self) -> LogLine { "the book is damaged: its journal isn't as it was written" }
}

// The disk failed in a way that leaves it unknown whether the change was committed.
pub data InDoubt { cause: io.Error }

pub InDoubt is Shown {
  fn text(self) -> LogLine { "the change may or may not have been saved: {@cause}" }
}

const name = "journal"
const draft = ".journal.draft"  // A kill can leave one, which the next change removes.

// Returns the committed change that may not be in the file of pages yet.
pub fn pending(folder: io.Folder) -> Change? {
  saved = folder.read(name) catch io.Error { reason: :missing, .. } { return none }

  // A journal appears whole or not at all, so a bad one is damage, and not the mark of a crash.
  if saved.size < 4 or saved.le32(0) != crc.crc32c(0, saved[4..]) { fail DamagedJournal {} }
  bytes.try_decode<Change>(saved[4..]) else fail DamagedJournal {}
}

// Makes the change durable, in a file with the permissions of the one called `pages_name`. If this
// fails, other than with InDoubt, nothing has changed.
pub fn commit(folder: io.Folder, pages_name: Str, change: Change) {
  claim if succeeds {
    io.Folder.rename(folder, draft, name, durable: true) returned _
  }

  claim before io.Folder.rename(_, _, _, _, _) {
    io.Folder.stage(folder, pages_name, at: draft) returned _
  }

  claim before io.Folder.stage(_, _, saved, _, _, _, _) {
    saved.size >= 4
      and saved.le32(0) == crc.crc32c(0, saved[4..])
      and bytes.spells(saved[4..], change)
  }

  claim if fails io.Error(_) {
    io.Folder.rename never called or io.Folder.remove(folder, name, durable: true) returned _
  }

  body = bytes.encode(change)
  contents = concat([crc.crc32c(0, body).le_bytes(), body])
  folder.remove(draft, durable: false)
  folder.stage(pages_name, contents, at: draft, durable: false)

  // This syncs the draft first, and can fail after the file has its name.
  folder.rename(draft, name) catch cause {
    folder.remove(draft, durable: false) catch _ {}
    folder.remove(name) catch _ { fail InDoubt { cause } }
    fail cause
  }
}

// Writes a committed change in place. It can be repeated however far an earlier try got.
pub fn apply(folder: io.Folder, pages: io.File, change: Change) {
  claim before io.Folder.remove(_, _, _) { io.File.sync returned _ }
  claim before io.File.write_at(_, _, _) { io.File.sync never called }
  claim before io.Folder.remove(_, _, _) {
    every number, _ in change.images { io.File.write_at(_, number * page_size, _) returned _ }
  }

  // A block that was added before a failed sync may never reach the disk, unless it's cut off
  // first.
  if pages.size() > change.old_file_size { pages.resize(change.old_file_size) }
  numbers = change.images.keys().sorted()
  for done, number in numbers {
    invariant every k in 0..done { io.File.write_at(_, numbers[k] * page_size, _) returned _ }

    var block = copy change.images[number]
    block.grow_to(page_size, 0)
    pages.write_at(number * page_size, block)
  }

  pages.sync()
  folder.remove(name)
}
