// Puts the commands that wait for a book in the order that they came. The lock on the pages is what
// keeps them apart, but it serves its waiters in no order, and so could keep one out for ever.
//
// Each waiter takes a ticket above all that are held. It holds that as a shared lock on one byte of
// the book's folder, which needs no right to write, and which ends if the command is killed.
import io
import system

// Any number of commands can query a book at once, but one that changes it has it to itself.
pub type Access = query | change

const ticket_count = 1 << 60

// A query that could have the book, and hasn't taken it after this long, is probably suspended.
const patience = 500ms

// Each kind of command has its own range of bytes.
table offset_of(access: Access) -> Int {
  :query  => 0
  :change => ticket_count
}

// Waits for the commands that came earlier, and locks the pages.
pub fn take_turn(folder: io.Folder, pages: io.File, access: Access) {
  claim if succeeds {
    last io.File.lock(pages, _, shared) returned _ and shared == (access is :query)
  }

  ticket = next_ticket(folder)
  set_ticket(folder, access, ticket, :shared)
  while is_held(folder, :change, 0, ticket) { pause(folder) }

  if access is :change and is_held(folder, :query, 0, ticket) {
    // Once this has a shared lock, those queries can have one too.
    pages.lock(shared: true)
    deadline = Clock.monotonic() + patience
    while is_held(folder, :query, 0, ticket) and Clock.monotonic() < deadline { pause(folder) }
  }

  pages.lock(shared: access is :query)
  set_ticket(folder, access, ticket, :unlock)
}

// Returns the least ticket above all that are held. The system only says whether a range has a lock
// in it, so this is a binary search. It tries 0 first, which settles it if nobody is waiting.
fn next_ticket(folder: io.Folder) -> Int {
  var low = 0, high = ticket_count, tried = 0
  while low < high {
    if is_held(folder, :query, tried, ticket_count)
        or is_held(folder, :change, tried, ticket_count) {
      low = tried + 1
    } else {
      high = tried
    }

    tried = (low + high) / 2
  }

  low
}

// Whether another command of this kind has a ticket in start..end.
fn is_held(folder: io.Folder, access: Access, start: Int, end: Int) -> Bool {
  if start == end { return false }
  match Disk.is_locked(folder.handle, offset_of(access) + start, end - start) {
    :locked => true
    :unlocked => false
    :failed(reason) => fail folder.error("", reason)
  }
}

fn set_ticket(folder: io.Folder, access: Access, ticket: Int, mode: system.Lock) {
  if Disk.lock(folder.handle, offset_of(access) + ticket, 1, mode) is :failed(reason) {
    fail folder.error("", reason)
  }
}

fn pause(folder: io.Folder) {
  if Timer.sleep(1ms) is not :woke { fail folder.error("", :canceled) }
}
