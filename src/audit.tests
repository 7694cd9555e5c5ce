import system { FakeDisk }
import ./book
import ./offer { Money }
import ./page { Capacity, page_size }

with Fs, Disk, FileInfo, FileControl = FakeDisk.new()

fn create_book() {
  book.create("book", Capacity { leaf: 4, branch: 4 })
  var opened = book.open("book", :change)
  for step in 0..30 { _ = opened.add(Money(step * step), Money(30 - step)) }
  opened.commit()
}

fn check_book() -> Summary {
  var pages = pager.open("book", :query)
  check(edit pages)
}

test "a page whose write was lost is noticed, though its checksum is good" {
  create_book()
  before = copy Fs.files["book/pages"]
  var opened = book.open("book", :change)
  for number in [3, 4, 5, 12, 20] { _ = opened.withdraw(number) }
  _ = opened.add(0, 9)
  opened.commit()
  after = copy Fs.files["book/pages"]
  expect check_book().offers == 26

  for start in 0..before.size by page_size {
    var stale = copy after
    stale[start..start + page_size].copy_from(before[start..start + page_size])
    if stale == after { continue }
    Fs.files["book/pages"] = stale
    expect check_book() fails Damaged { .. }
  }
}

fn flaw_after(tamper: fn(edit List<Child>)) -> Flaw? {
  var pages = pager.open("book", :query)
  var root = pages.node(Tree.by_rate.root).value
  if edit root is :branch(children) { tamper(edit children) }
  pages.write(Tree.by_rate.root, root)
  _ = check(edit pages) catch Damaged(damage) { return damage.flaw }
  none
}

test "each kind of wrong branch is named" {
  create_book()
  expect flaw_after(_ => {}) is none
  expect flaw_after(children => children.swap(0, 1)) == :out_of_order
  expect flaw_after(children => children[1].first.number += 1) == :out_of_order
  expect flaw_after(children => children[1].page = Tree.by_rate.root) == :used_twice
  expect flaw_after(children => children.truncate(1)) == :unbalanced
  expect flaw_after(children => children[1].leads_from = none) == :wrong_crossover
  expect flaw_after(children => if edit children[1].leads_from is some(start) {
    start.is_just_above = not start.is_just_above
  }) == :wrong_crossover
}
