// A book's file of pages, which is locked while it's open, and changes only through the journal.
import io
import ./journal { Change, Images }
import ./page { Damaged, Page, PageNumber, page_size }

// Any number of commands can query a book at once, but one that changes it has it to itself.
pub type Access = query | change

pub type PageFile { folder: Path, file: io.File, journaled: Images }

fn path_in(folder: Path) -> Path { "{folder}/pages" }

pub fn create(folder: Path, pages: [Page]) {
  var contents = List<u8>()
  for number, page in pages {
    contents.extend(page.image(number))
    contents.grow_to((number + 1) * page_size, 0)
  }

  io.make_folders(folder)

  // A journal that another book left here would be laid over the new one.
  if journal.pending(folder) is not none { fail io.error(folder, :not_empty) }
  if io.exists(path_in(folder)) { fail io.error(path_in(folder), :exists) }

  io.save_new(path_in(folder), contents) catch cause {
    // A save can fail after the file has its name. It stays, since a command may be using it.
    may_exist = io.exists(path_in(folder)) catch _ { true }
    if may_exist and cause.reason is not :exists { fail journal.InDoubt { cause } }
    fail cause
  }
}

// Waits for its turn. To change the book, it first finishes a change that was interrupted. A query
// reads through the journal instead, so it works on a disk that's full or read-only.
pub fn open(folder: Path, access: Access) -> PageFile {
  claim if access is :query { journal.apply never called }

  // Nothing is read before its turn, and only queries share one.
  claim before journal.pending(_) { io.File.lock(shared: access is :query) returned _ }
  claim if succeeds { journal.pending returned _ }
  claim before journal.apply(_, _, _) { io.sync returned _ }

  // Whether or not it finds a journal, a power cut can't change that, or else the user is warned.
  claim if succeeds {
    io.sync(folder) returned _ or (access is :query and Log.line called)
  }

  claim before io.sync(_) { io.File.lock returned _ }

  file = match access {
    :query => io.open(path_in(folder))
    :change => io.open_to_write(path_in(folder), create: false)
  }

  // Overlapping queries would keep a change waiting for ever. So each command passes through a lock
  // on the folder, and a change that's waiting there lets no new query by.
  gate = io.lock(folder, shared: access is :query)
  file.lock(shared: access is :query)
  _ = take gate

  // The last writer may have named or removed its journal without making that durable. A query goes
  // on even if it can't mend that, so that a book can still be read from a failing disk.
  io.sync(folder) catch cause {
    if access is :change { fail cause }
    Log.line("the book can't be synced, so a power cut could change this answer: {cause}")
  }

  change = journal.pending(folder) else return PageFile { folder, file, journaled: Map() }
  if access is :query { return PageFile { folder, file, journaled: change.images } }

  journal.apply(folder, file, change)
  PageFile { folder, file, journaled: Map() }
}

// In bytes, and without any pages that are only in the journal so far.
pub fn PageFile.size(self) -> Int { @file.size() }

pub fn PageFile.read(self, number: PageNumber) -> Page {
  claim if succeeds {
    any Page.from_image(_, asked) returned found { asked == number and found == result }
  }

  page = if @journaled.get(number) is some(image) {
    Page.from_image(image, number)
  } else {
    block = @file.read_exact(number * page_size, page_size)
      else fail Damaged { page: number, flaw: :cut_off }
    Page.from_image(block, number)
  }

  page else fail Damaged { page: number, flaw: :unreadable }
}

// Replaces or adds these pages, all or none, and closes the file.
pub fn PageFile.commit(take self, take images: Images) {
  claim before io.File.write_at(_, _, _) { journal.commit returned _ }
  claim if succeeds { journal.commit returned _ }
  claim before journal.commit(_, saved) { saved.images == images }
  claim before journal.apply(_, _, applied) { journal.commit(_, applied) returned _ }

  change = Change { old_file_size: @file.size(), images }
  journal.commit(@folder, change)

  // The change is made by now, so reporting a failure would invite the user to make it twice.
  journal.apply(@folder, @file, change) catch cause {
    Log.line("the change is saved, but stays in the journal until the next one: {cause}")
  }
}
