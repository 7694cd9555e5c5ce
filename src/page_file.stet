// A book's file of pages, which is locked while it's open, and changes only through the journal.
import file_details
import io
import ./journal { Change, Images }
import ./page { Damaged, Page, PageNumber, page_size }
import ./queue { Access }

pub data Replaced {}

pub Replaced is Shown {
  fn text(self) -> LogLine {
    "the book was moved, removed or replaced while this command was running"
  }
}

// What a book's name led to when it was opened. The name may come to lead to another book, so
// nothing is read, locked or written by it after that.
pub type Files {
  path: Path,
  folder: io.Folder,
  pages: io.File,
  pages_name: Text,  // In the folder. If `pages` is a link, this is what it leads to.
}

pub type PageFile {
  files: Files,
  // How `pages` looked as this command's turn began. A backup that's copied over it keeps the
  // file's identity, so `commit` notices one only by a change in this.
  as_opened: io.Stat,
  journaled: Images,  // The pages of a journal that a query reads through.
}

fn path_in(folder: Path) -> Path { "{folder}/pages" }

pub fn find(path: Path, access: Access) -> Files {
  (pages, folder) = match access {
    :query => (io.open(path_in(path)), io.Folder.open_to_read(path))
    :change => (io.open_to_write(path_in(path), create: false), io.Folder.open_to_edit(path))
  }

  Files {
    path,
    folder,
    pages,
    pages_name: file_details.resolve_inside_text(path, "pages", :follow),
  }
}

// Fails unless the book's name still leads to these files. While they're open, no others can be
// given their identity.
pub fn Files.check_in_place(self) {
  (some(folder), some(ours)) = (io.stat(@path), @folder.stat()) else fail Replaced {}
  pages = io.stat(path_in(@path)) else fail Replaced {}
  if not folder.is_same_file(ours) or not pages.is_same_file(@pages.stat()) { fail Replaced {} }
}

pub fn create(folder: Path, pages: [Page]) {
  var contents = List<u8>()
  for number, page in pages {
    contents.extend(page.image(number))
    contents.grow_to((number + 1) * page_size, 0)
  }

  io.make_folders(folder)

  // A journal that another book left here would be laid over the new one.
  leftover = journal.pending(io.Folder.open_to_read(folder))
  if leftover is not none { fail io.error(folder, :not_empty) }
  if io.exists(path_in(folder)) { fail io.error(path_in(folder), :exists) }

  io.save_new(path_in(folder), contents) catch cause {
    // A save can fail after the file has its name. It stays, since a command may be using it.
    may_exist = io.exists(path_in(folder)) catch _ { true }
    if may_exist and cause.reason is not :exists { fail journal.InDoubt { cause } }
    fail cause
  }
}

// Waits for its turn. To change the book, it first finishes a change that was interrupted. A query
// reads through the journal instead, so it works on a disk that's full or read-only.
pub fn open(path: Path, access: Access) -> PageFile {
  claim if access is :query { journal.apply never called }

  // Nothing is read before its turn, and only queries share one.
  claim before journal.pending(_) {
    last io.File.lock(_, _, shared) returned _ and shared == (access is :query)
  }

  claim if succeeds {
    last io.File.lock(_, _, shared) returned _ and shared == (access is :query)
  }

  claim if succeeds { journal.pending returned _ }
  claim before journal.apply(_, _, _) { io.Folder.sync returned _ }

  // Whether or not it finds a journal, a power cut can't change that, or else the user is warned.
  claim if succeeds {
    io.Folder.sync(_, "") returned _ or (access is :query and Log.line called)
  }

  claim before io.Folder.sync(_, _) { io.File.lock returned _ }

  // A book that was replaced during the wait is neither used nor changed.
  claim before Files.check_in_place(_) { io.File.lock returned _ }
  claim before journal.apply(_, _, _) { Files.check_in_place returned _ }
  claim if succeeds { Files.check_in_place returned _ }

  files = find(path, access)
  queue.take_turn(files.folder, files.pages, access)

  // The last writer may have named or removed its journal without making that durable. A query goes
  // on even if it can't mend that, so that a book can still be read from a failing disk.
  files.folder.sync() catch cause {
    if access is :change { fail cause }
    Log.line("the book can't be synced, so a power cut could change this answer: {cause}")
  }

  // The journal is read first, since a book that's being removed may already have lost it.
  pending = journal.pending(files.folder)
  files.check_in_place()

  var journaled: Images = Map()
  if take pending is some(change) {
    match access {
      :query => journaled = change.images
      :change => journal.apply(files.folder, files.pages, change)
    }
  }

  PageFile { as_opened: files.pages.stat(), files, journaled }
}

// In bytes, and without any pages that are only in the journal so far.
pub fn PageFile.size(self) -> Int { @files.pages.size() }

pub fn PageFile.read(self, number: PageNumber) -> Page {
  claim if succeeds {
    any Page.from_image(_, asked) returned found { asked == number and found == result }
  }

  page = if @journaled.get(number) is some(image) {
    Page.from_image(image, number)
  } else {
    block = @files.pages.read_exact(number * page_size, page_size)
      else fail Damaged { page: number, flaw: :cut_off }
    Page.from_image(block, number)
  }

  page else fail Damaged { page: number, flaw: :unreadable }
}

// Replaces or adds these pages, all or none, and closes the file.
pub fn PageFile.commit(take self, take images: Images) {
  claim before io.File.write_at(_, _, _) { journal.commit returned _ }
  claim if succeeds { journal.commit returned _ }
  claim before journal.commit(_, _, saved) { saved.images == images }
  claim before journal.apply(_, _, applied) { journal.commit(_, _, applied) returned _ }
  claim before journal.commit(_, _, _) { Files.check_in_place returned _ }

  // No other command has had a turn since it was opened, so any write was a copy over it.
  @files.check_in_place()
  if @files.pages.stat() != @as_opened { fail Replaced {} }

  change = Change { old_file_size: @files.pages.size(), images }
  journal.commit(@files.folder, @files.pages_name, change)

  // The change is made by now, so reporting a failure would invite the user to make it twice.
  journal.apply(@files.folder, @files.pages, change) catch cause {
    Log.line("the change is saved, but stays in the journal until the next one: {cause}")
  }

  @files.check_in_place() catch cause {
    Log.line("the change is saved, but may not be in the book that now has this name: {cause}")
  }
}
