// The engine's interface. An open Book is one transaction: it sees its own changes, and none of
// them is saved until `commit`. After a failure other than NoSuchOffer, it has to be dropped.
import ./audit { Summary }
import ./by_min
import ./crossovers
import ./envelope
import ./layout { Contents, Layout, Slot }
import ./offer { Amount, Limits, Offer, OfferNumber, better }
import ./page { Capacity, Header, Mismatch, Page, PageNumber, Roots }
import ./page_file
import ./pager { Pager }
import ./queue { Access }
import ./section { unlimited }
import ./stretches { Stretch }
import ./subtree { Subtree }
import ./tonnage { Tonnage }
import ./tree { Edit, Tree }

pub type Book { pages: Pager, has_looked_for_lost_section: Bool = false }
  // A number that has been given out stays given out.
  claim every pub method { @next_number() >= (old self).next_number() }
  claim every pub method { (old self).is_as_expected() or not @is_as_expected() }

// Both sections are sound and apart, and every offer's number has been given out, just to it.
pub spec fn is_sound_book(header: Header, now: Layout) -> Bool {
  unlimited.is_sound_in(now)
    and (every offer: Offer {
      not live_in(header, now).has(offer) or offer.number < header.next_offer
    })
    and if section.limited(header) is some(limited) {
      limited.is_sound_in(now)
        and not unlimited.has_root(limited.index.root())
        and not unlimited.has_root(limited.by_number.root())
        and share_no_number(unlimited.contents(now), limited.contents(now))
    }
}

pub spec fn share_no_number(first: Subtree, second: Subtree) -> Bool {
  every a: Offer {
    every b: Offer { not (first.has(a) and second.has(b)) or a.number != b.number }
  }
}

pub spec fn live_in(header: Header, now: Layout) -> Subtree {
  limited = section.limited(header) else return unlimited.contents(now)
  unlimited.contents(now).with_offers_of(limited.contents(now))
}

// Every page that was read is what `open` was told to expect. The claims below are about such a
// run.
pub spec fn Book.is_as_expected(self) -> Bool { @pages.is_as_expected }

pub spec fn Book.is_sound(self) -> Bool {
  not @is_as_expected() or is_sound_book(@pages.header, @pages.layout)
}

// The live offers.
pub spec fn Book.live(self) -> Subtree { live_in(@pages.header, @pages.layout) }

pub spec fn Book.next_number(self) -> Int { @pages.header.next_offer }

pub spec fn Book.has_only_read(self, before: Book) -> Bool { @pages.has_only_read(before.pages) }

pub data NoSuchOffer { number: OfferNumber }

pub NoSuchOffer is Shown {
  fn text(self) -> LogLine { "there's no live offer {@number}" }
}

pub fn create(folder: Path, capacity: Capacity = Capacity {}) {
  claim before page_file.create(_, pages) {
    every number: PageNumber {
      every page: Page {
        not new_book(capacity).says(number, page) or pages.get(number) == page
      }
    }
  }

  // These are the two roots of the section without limits. The other section is made when needed.
  pager.create(folder, capacity, [:leaf([]), :leaf([])])
}

pub spec fn new_book(capacity: Capacity) -> Contents {
  root = Slot { role: :loose, subtree: Subtree { node: :leaf([]), below: [] } }
  Contents {
    header: Header { capacity, page_count: 3, first_free: none, next_offer: 1 },
    layout: Layout { slots: [Slot { ..root, role: :unused }, root, root] },
    free_list: [],
  }
}

pub proof fn a_new_book_is_sound_and_empty(capacity: Capacity) {
  spec new = new_book(capacity)
  claim pager.is_well_formed(new) and is_sound_book(new.header, new.layout)
  claim every offer: Offer { not live_in(new.header, new.layout).has(offer) }
}

// `expected` is only for proofs. It can be any sound book at all, and changes nothing that runs.
pub fn open(
  folder: Path,
  access: Access,
  expected: ProofOnly<Contents?> = pager.unknown(),
) -> Book {
  proved require expected is not some(saved) or is_sound_book(saved.header, saved.layout)
  claim if succeeds { result.is_sound() }

  Book { pages: pager.open(folder, access, expected) }
}

// Remembers which book a folder held, without taking a turn or keeping anyone out.
pub type Bookmark { files: page_file.Files? }

// If no book can be opened there, it marks nothing, and leaves `open` to report that.
pub fn bookmark(folder: Path) -> Bookmark {
  Bookmark { files: page_file.find(folder, :query) catch _ { none } }
}

// Fails if the book that was marked has since been moved, removed or replaced.
pub fn Bookmark.check_in_place(self) {
  if @files is some(files) { files.check_in_place() }
}

// Reads every page of a book, and fails with the first flaw that it finds.
pub fn check(folder: Path) -> Summary {
  var pages = pager.open(folder, :query)
  audit.check(edit pages)
}

pub fn Book.commit(take self) {
  proved require @is_sound()

  // What's saved is a sound book with the same offers and next number, as the next `open` expects.
  spec saved = (old @pages).contents()
  claim before page_file.PageFile.commit(_, images) {
    not @is_as_expected()
      or (@pages.is_saved_by(images)
        and is_sound_book(saved.header, saved.layout)
        and live_in(saved.header, saved.layout) == @live()
        and saved.header.next_offer == @next_number())
  }

  (take @pages).commit()
}

pub fn Book.add(edit self, fixed: Amount, rate: Amount, limits: Frozen<Limits>? = none) -> Offer {
  proved require @is_sound()
  claim if succeeds {
    @is_sound() and result.fixed == fixed and result.rate == rate and result.limits == limits
  }

  // Its number was never given before, and never will be again.
  claim if succeeds {
    result.number == (old self).next_number() and result.number < @next_number()
  }

  // It's live, whether or not it wins anywhere, and every other offer is as it was.
  claim if succeeds and @is_as_expected() {
    not (old self).live().has(result) and Edit.insert(result).is_made((old self).live(), @live())
  }

  offer = Offer { number: @pages.take_offer_number(), fixed, rate, limits }
  @check_number_is_free(offer)
  @check_no_section_is_lost()
  if offer.has_limits() and @pages.header.limited is none { @make_limited_section() }
  @apply(:insert(offer))
  offer
}

// A header that's out of date would give a live offer's number out again. This looks just in the
// other section, since the new offer's own notices that as it's inserted.
fn Book.check_number_is_free(edit self, offer: Offer) {
  claim @has_only_read(old self)

  if @find(offer.number, has_limits: not offer.has_limits()) is not none { fail Mismatch {} }
}

// A header from before the book's first offer with limits doesn't lead to their section, so their
// numbers can't be looked up. It gives itself away by counting that section's pages as unused.
// The header is read once for each transaction, so one look is enough.
fn Book.check_no_section_is_lost(edit self) {
  claim @has_only_read(old self)

  if @has_looked_for_lost_section or @pages.header.limited is not none { return }
  @pages.check_unused_pages()
  @has_looked_for_lost_section = true
}

fn Book.make_limited_section(edit self) {
  proved require @is_sound() and @pages.header.limited is none
  claim @next_number() == (old self).next_number()
  claim (old self).is_as_expected() or not @is_as_expected()
  claim if succeeds { @is_sound() and @pages.header.limited is not none }
  claim if succeeds and @is_as_expected() {
    every offer: Offer { @live().has(offer) == (old self).live().has(offer) }
  }

  roots = Roots { by_min: @pages.allocate(:leaf([])), by_number: @pages.allocate(:leaf([])) }
  @pages.record_limited(roots)
}

pub fn Book.withdraw(edit self, number: OfferNumber) -> Offer {
  proved require @is_sound()
  claim if succeeds { @is_sound() }

  // The offer with that number is gone, and every other is as it was.
  claim if succeeds and @is_as_expected() {
    result.number == number and Edit.remove(result).is_made((old self).live(), @live())
  }

  claim if fails NoSuchOffer(_) { @has_only_read(old self) }
  claim if fails NoSuchOffer(_) and @is_as_expected() {
    every offer: Offer { not @live().has(offer) or offer.number != number }
  }

  offer = @find(number, has_limits: false)
    else @find(number, has_limits: true)
    else fail NoSuchOffer { number }
  @apply(:remove(offer))
  offer
}

// Looks in one section.
fn Book.find(edit self, number: OfferNumber, has_limits: Bool) -> Offer? {
  claim @has_only_read(old self)
  claim if succeeds and @is_as_expected() and @is_sound() {
    every offer: Offer {
      (result == offer)
        == (@live().has(offer) and offer.number == number and offer.has_limits() == has_limits)
    }
  }

  searched = try section.of(@pages.header, has_limits)
  searched.by_number.find(edit @pages, Offer { number, fixed: 0, rate: 0 })
}

fn Book.apply(edit self, change: Edit) {
  proved require @is_sound()
  proved require if @is_as_expected() and change is :insert(offer) {
    offer.number < @next_number()
      and every other: Offer { not @live().has(other) or other.number != offer.number }
  }

  claim @pages.goes_on_from(old @pages)
  claim if succeeds { @is_sound() }
  claim if succeeds and @is_as_expected() { change.is_made((old self).live(), @live()) }

  own = section.of(@pages.header, change.offer().has_limits()) else fail Mismatch {}
  own.apply(edit @pages, change)
}

pub fn Book.is_empty(edit self) -> Bool {
  claim never panics
  claim @has_only_read(old self)
  claim if succeeds and @is_as_expected() and @is_sound() {
    result == every offer: Offer { not @live().has(offer) }
  }

  if not unlimited.index.is_empty(edit @pages) { return false }
  limited = section.limited(@pages.header) else return true
  limited.index.is_empty(edit @pages)
}

// Returns none if no live offer takes the cargo.
pub fn Book.winner(edit self, tons: Tonnage) -> Offer? {
  claim never panics except ["deep recursion"]
  claim @has_only_read(old self)
  claim if succeeds and @is_as_expected() and @is_sound() {
    @live().is_won_by(result, tonnage.at(tons))
  }

  point = tonnage.at(tons)
  leader = crossovers.winner(edit @pages, @pages.node(unlimited.index.root()).value, point)
  limited = section.limited(@pages.header) else return leader
  better(leader, by_min.winner(edit @pages, limited.index, point), point)
}

// From the smallest cargo to the largest, with the gaps that no offer takes. An empty book has
// none.
pub fn Book.stretches(edit self) -> List<Stretch> {
  claim never panics except ["deep recursion"]
  claim @has_only_read(old self)
  claim if succeeds and @is_as_expected() and @is_sound() {
    envelope.are_all_stretches_of(result, @live())
  }

  leaders = stretches.below(edit @pages, @pages.node(unlimited.index.root()).value)
  spec (now, is_sound) = (@pages.layout, @is_sound())
  proof if @is_as_expected() and is_sound {
    envelope.leaders_are_winners(leaders, unlimited.index.contents(now), unlimited.contents(now))
  }

  limited = section.limited(@pages.header) else return leaders
  offers = limited.index.offers(edit @pages)
  if offers.is_empty() { return leaders }

  others = envelope.among(offers)
  prove if @is_as_expected() and is_sound {
    @live().has(offers[0]) and envelope.name_winners(others, limited.contents(now))
  }

  if leaders.is_empty() { return others }

  found = envelope.merged(leaders, others)
  proof if @is_as_expected() and is_sound {
    envelope.merged_name_winners(
      found,
      leaders,
      others,
      unlimited.contents(now),
      limited.contents(now),
      @live(),
    )
  }

  found
}

// Every live offer, hidden or not, from the earliest.
pub fn Book.offers(edit self) -> List<Offer> {
  claim never panics except ["deep recursion"]
  claim @has_only_read(old self)
  claim if succeeds and @is_as_expected() and @is_sound() { Tree.by_number.lists(@live(), result) }

  claim if succeeds and @is_as_expected() and @is_sound() {
    every k in 1..result.size { result[k - 1].number < result[k].number }
  }

  found = unlimited.by_number.offers(edit @pages)
  limited = section.limited(@pages.header) else return found
  var all = found + limited.by_number.offers(edit @pages)
  all.sort_by(offer => offer.number)
  if not Tree.by_number.is_sorted(all) { fail Mismatch {} }
  all
}
