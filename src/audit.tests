import system { FakeDisk }
import ./book
import ./forgery { forge, leaf, with_one_stale_page }
import ./offer { Limits, Money }
import ./page { Page, Roots }
import ./samples { numbered, tiny, whole_tons }

with Fs, Disk, FileInfo, FileControl = FakeDisk.new()

fn create_book() {
  book.create("book", tiny)
  var opened = book.open("book", :change)
  for step in 0..30 { _ = opened.add(Money(step * step), Money(30 - step)) }
  opened.commit()
}

fn check_book() -> Summary {
  var pages = pager.open("book", :query)
  check(edit pages)
}

test "a page whose write was lost is noticed, though its checksum is good" {
  create_book()
  before = copy Fs.files["book/pages"]
  var opened = book.open("book", :change)
  for number in [3, 4, 5, 12, 20] { _ = opened.withdraw(number) }
  _ = opened.add(0, 9)
  opened.commit()
  after = copy Fs.files["book/pages"]
  expect check_book().offers == 26

  for stale in with_one_stale_page(before, after) {
    Fs.files["book/pages"] = stale
    expect check_book() fails Damaged { .. }
  }
}

fn flaw_after(tamper: fn(edit List<Child>)) -> Flaw? {
  var pages = pager.open("book", :query)
  var root = pages.node(Tree.by_rate.root()).value
  if edit root is :branch(children) { tamper(edit children) }
  pages.write(Tree.by_rate.root(), root)
  _ = check(edit pages) catch Damaged(damage) { return damage.flaw }
  none
}

test "each kind of wrong branch is named" {
  create_book()
  expect flaw_after(_ => {}) is none
  expect flaw_after(children => children.swap(0, 1)) == :out_of_order
  expect flaw_after(children => children[1].first.number += 1) == :out_of_order
  expect flaw_after(children => children[1].page = Tree.by_rate.root()) == :used_twice
  expect flaw_after(children => children.truncate(1)) == :unbalanced
  expect flaw_after(children => children[1].leads_from = none) == :wrong_crossover
  expect flaw_after(children => if edit children[1].leads_from is some(start) {
    start.is_just_above = not start.is_just_above
  }) == :wrong_crossover
}

// Takes each child's first offer and page. With equal terms, only the first child ever leads.
fn branch(tree: Tree, children: [(offer.OfferNumber, PageNumber)]) -> Page {
  var row =
    children.map(((first, page)) => Child { first: numbered(first), page, leads_from: none })
  if tree.has_crossovers() { row[0].leads_from = tonnage.zero }
  :node(:branch(row))
}

// Checks a book that's written page by page.
fn damage_in(
  folder: Path,
  page_count: PageNumber,
  next_offer: offer.OfferNumber,
  pages: List<Page>,
  limited: Roots? = none,
) -> Damaged? {
  forge(folder, pages, next_offer, limited, page_count)
  _ = book.check(folder) catch Damaged(damage) { return damage }
  none
}

test "a header with a wrong count is named" {
  roots = [leaf([1, 2]), leaf([1, 2])]
  wrong_count = Damaged { page: 0, flaw: :wrong_count }
  expect damage_in("sound", 3, 3, roots) is none
  expect damage_in("number to be given again", 3, 2, roots) == wrong_count
  expect damage_in("lost page", 4, 3, roots + [Page.free(none)]) == wrong_count
  expect damage_in("uncounted page", 3, 3, roots + [Page.free(none)]) == wrong_count

  // The count is right, but page 3 is lost and page 5 would be given out again.
  beyond = [
    leaf([1, 2, 3, 4]),
    branch(:by_number, [(1, 4), (3, 5)]),
    Page.free(none),
    leaf([1, 2]),
    leaf([3, 4]),
  ]
  expect damage_in("page beyond the count", 5, 5, beyond) == wrong_count
}

test "a leaf that's too full or out of order, or a lopsided tree, is named" {
  five = leaf([1, 2, 3, 4, 5])
  expect damage_in("too full", 3, 6, [five, five]) == Damaged { page: 1, flaw: :unbalanced }
  expect damage_in("unsorted", 3, 3, [leaf([2, 1]), leaf([1, 2])])
    == Damaged { page: 1, flaw: :out_of_order }

  lopsided = [
    branch(:by_rate, [(1, 3), (3, 4)]),
    leaf([]),
    leaf([1, 2]),
    branch(:by_rate, [(3, 5), (5, 6)]),
    leaf([3, 4]),
    leaf([5, 6]),
  ]
  expect damage_in("lopsided", 7, 7, lopsided) == Damaged { page: 1, flaw: :unbalanced }
}

// Takes each offer's number and min.
fn limited_leaf(offers: [(offer.OfferNumber, tonnage.Natural)]) -> Page {
  :node(:leaf(offers.map(((number, numerator)) => {
    Offer { ..numbered(number), limits: Frozen.of(Limits { min: whole_tons(numerator) }) }
  })))
}

// Offer 1 has no limits, and the next number is 4.
fn damage_among_limited(folder: Path, by_min: Page, by_number: Page) -> Damaged? {
  pages = [leaf([1]), leaf([1]), by_min, by_number]
  damage_in(folder, 5, 4, pages, Roots { by_min: 3, by_number: 4 })
}

test "each flaw among the offers with limits is named" {
  (by_min, by_number) = (limited_leaf([(3, 5), (2, 9)]), limited_leaf([(2, 9), (3, 5)]))
  expect damage_among_limited("sound", by_min, by_number) is none
  expect damage_among_limited("unsorted", by_number, by_number)
    == Damaged { page: 3, flaw: :out_of_order }
  expect damage_among_limited("other limit", by_min, limited_leaf([(2, 9), (3, 6)]))
    == Damaged { page: 3, flaw: :different_offers }
  expect damage_among_limited("no limits", leaf([2]), leaf([2]))
    == Damaged { page: 3, flaw: :wrong_kind }

  (taken, not_given) = (limited_leaf([(1, 5)]), limited_leaf([(4, 5)]))
  expect damage_among_limited("taken", taken, taken) == Damaged { page: 4, flaw: :shared_number }
  expect damage_among_limited("not given", not_given, not_given)
    == Damaged { page: 0, flaw: :wrong_count }
  expect damage_in("limits by rate", 3, 2, [taken, taken]) == Damaged { page: 1, flaw: :wrong_kind }
}
