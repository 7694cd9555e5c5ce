import system { FakeDisk }
import tasks

with Fs, Disk, FileInfo, FileControl = FakeDisk.new()

const old_pages: List<Page> = [:free(10), :free(11)]
const new_pages: List<Page> = [:free(20), :free(21), :free(22)]

fn replace_pages() {
  var images: Images = Map()
  for number, page in new_pages { images[number] = page.image(number) }
  open("book", :change).commit(images)
}

fn holds(pages: [Page]) -> Bool {
  file = open("book", :query)
  for number, page in pages {
    if file.read(number) != page { return false }
  }

  true
}

fn leave_a_journal() {
  create("book", old_pages)
  images = Map.of_pairs([(PageNumber(0), Page.free(30).image(0))])
  journal.commit(io.Folder.open_to_edit("book"), "pages", Change {
    old_file_size: 2 * page_size,
    images,
  })
}

test "a commit replaces and adds pages, and leaves no journal" {
  create("book", old_pages)
  expect holds(old_pages)
  replace_pages()
  Disk.restart(each(0..5))
  expect holds(new_pages) and io.list_names("book") == ["pages"]
}

test "a power cut at any step leaves all the old pages or all the new ones" {
  create("book", old_pages)
  Disk.power_loss_after = each(0..16)
  replace_pages() catch _ {}
  Disk.restart(each(0..10))
  is_new = holds(new_pages)
  expect is_new or holds(old_pages)

  _ = open("book", :change)
  expect holds(if is_new { new_pages } else { old_pages }) and not io.exists("book/journal")
}

test "a query reads through a journal, and leaves it for the next change" {
  leave_a_journal()
  Fs.free_bytes = 0
  expect holds([:free(30), :free(11)]) and io.exists("book/journal")
}

test "a damaged journal is reported, and not skipped" {
  leave_a_journal()
  Fs.files["book/journal"][9] ^= 1
  expect open("book", each(Access.all)) fails journal.DamagedJournal {}
}

test "a damaged or missing page is reported" {
  create("book", old_pages)
  Fs.files["book/pages"][page_size] ^= 1
  file = open("book", :query)
  expect file.read(1) fails Damaged { page: 1, flaw: :unreadable }
  expect file.read(2) fails Damaged { page: 2, flaw: :cut_off }
}

test "a new book replaces neither a book nor its journal" {
  create("other", old_pages)
  expect create("other", new_pages) fails io.Error { reason: :exists, .. }
  leave_a_journal()
  io.remove("book/pages")
  expect create("book", new_pages) fails io.Error { reason: :not_empty, .. }
}

test "whichever step of creating a book fails, it's in doubt or has changed nothing" {
  had_a_book = each(false, true)
  if had_a_book { create("book", old_pages) }
  Fs.failing_changes = [each(0..12)]
  create("book", new_pages) catch e {
    Fs.failing_changes = []
    match e {
      io.Error(_) => expect if had_a_book { holds(old_pages) } else { not io.exists("book/pages") }
      journal.InDoubt(_) => expect not had_a_book
      journal.DamagedJournal(_) => panic("there's no journal")
    }

    return
  }

  Fs.failing_changes = []
  expect not had_a_book and holds(new_pages)
}

// As a writer leaves it that's killed just after it has given the journal its name.
fn leave_a_journal_whose_name_isnt_synced() {
  create("book", old_pages)
  var images: Images = Map()
  for number, page in new_pages { images[number] = page.image(number) }
  io.make_folders("other")
  journal.commit(io.Folder.open_to_edit("other"), "pages", Change {
    old_file_size: 2 * page_size,
    images,
  })

  io.save("book/unnamed", io.read("other/journal"))
  io.rename("book/unnamed", "book/journal", durable: false)
}

test "a power cut while a killed writer's change is being finished leaves it whole or not at all" {
  leave_a_journal_whose_name_isnt_synced()
  Disk.power_loss_after = each(0..8)
  _ = open("book", :change) catch _ {}
  Disk.restart(each(0..20))
  expect holds(new_pages) or holds(old_pages)
}

test "a killed writer's change that a query has shown survives a power cut" {
  leave_a_journal_whose_name_isnt_synced()
  expect holds(new_pages)
  Disk.restart(each(0..10))
  expect holds(new_pages)
}

test "a journal that can't be synced is read by a query, and stops a change" {
  leave_a_journal_whose_name_isnt_synced()
  Disk.syncs_before_failure = 0
  expect holds(new_pages)
  expect open("book", :change) fails io.Error { .. }
}

test "whichever steps of a change fail, the pages that are seen next survive a power cut" {
  create("book", old_pages)
  Fs.failing_changes = [each(0..14), each(0..3)]
  replace_pages() catch _ {}
  Fs.failing_changes = []

  is_new = open("book", each(Access.all)).read(0) == new_pages[0]
  Disk.restart(each(0..4))
  expect holds(if is_new { new_pages } else { old_pages })
}

// Opens the book 20 times in a row, as a loop of commands would.
fn keep_querying(delay: Duration, each_for: Duration) {
  _ = tasks.sleep(delay)
  for _ in 0..20 {
    _file = open("book", :query)
    _ = tasks.sleep(each_for)
  }
}

fn wait_to_change(delay: Duration) -> Duration {
  _ = tasks.sleep(delay)
  start = Clock.monotonic()
  _file = open("book", :change)
  Clock.monotonic() - start
}

test "queries that keep overlapping don't keep a change out" {
  create("book", old_pages)
  (_, _, waited) = tasks.all(
    () => keep_querying(0ms, 100ms),
    () => keep_querying(50ms, 100ms),
    () => wait_to_change(70ms),
  )
  expect waited < 200ms
}

type Millis = Int where 1 <= it <= 300

test "a change waits only for the queries that began before it" (
  loops: [(Millis, Millis); 4],
  arrival: Millis,
) {
  create("book", old_pages)
  (_, waited) = tasks.all(
    () => tasks.map(loops, ((delay, each_for)) => keep_querying(1ms * delay, 1ms * each_for)),
    () => wait_to_change(1ms * arrival),
  )
  expect loops.any(((_, each_for)) => waited <= 1ms * each_for + 10ms)
}

// Each leaves the book's name leading to other pages than it did, or to none.
type Upheaval = moved | removed | swapped | removed_and_made_again | pages_swapped | overwritten

fn Upheaval.happen(self) {
  create("backup", [:free(40)])
  match self {
    :moved | :swapped => io.rename("book", "old")
    :removed | :removed_and_made_again => io.remove_tree("book")
    :pages_swapped => io.rename("backup/pages", "book/pages")
    :overwritten => io.open_to_write("book/pages").write_at(0, io.read("backup/pages"))
  }

  if self is :swapped | :removed_and_made_again { io.rename("backup", "book") }
}

test "however its book was replaced, a change that hasn't started to save touches no file" {
  create("book", old_pages)
  file = open("book", :change)
  _ = tasks.sleep(1s)
  each(Upheaval.all).happen()
  before = copy Fs.files
  expect file.commit(Map.of_pairs([(PageNumber(0), Page.free(30).image(0))])) fails Replaced {}
  expect Fs.files == before
}

test "a draft of a journal that a kill left is ignored, and removed by the next change" {
  create("book", old_pages)
  io.save("book/.journal.draft", "half")
  expect holds(old_pages)
  replace_pages()
  expect holds(new_pages) and io.list_names("book") == ["pages"]
}

data Turn { access: Access, asked: MonotonicTime, given: MonotonicTime }

fn take_turn(access: Access, delay: Duration, length: Duration) -> Turn {
  _ = tasks.sleep(delay)
  asked = Clock.monotonic()
  _file = open("book", access)
  turn = Turn { access, asked, given: Clock.monotonic() }
  _ = tasks.sleep(length)
  turn
}

// So neither kind can keep the other out, however many come.
test "in any crowd, nobody goes ahead of an earlier command unless both are queries" (
  crowd: [(Access, Millis, Millis); 6],
) {
  set_time_limit(120s)
  create("book", old_pages)
  turns =
    tasks.map(crowd, ((access, delay, length)) => take_turn(access, 1ms * delay, 2ms * length))
  for first in turns {
    for later in turns.filter(turn => first.asked < turn.asked) {
      expect first.given < later.given or (first.access, later.access) == (:query, :query)
    }
  }
}

test "a query waits only for the changes that came before it" (length: Millis, arrival: Millis) {
  set_time_limit(120s)
  create("book", old_pages)
  each_for = 300ms + 1ms * length
  (_, query) = tasks.all(
    () => tasks.map([1, 2, 3], _ => for _ in 0..5 { _ = take_turn(:change, 0s, each_for) }),
    () => take_turn(:query, 1ms * arrival, 0s),
  )
  expect query.given - query.asked < each_for * 4
}
