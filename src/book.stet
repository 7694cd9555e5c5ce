// The engine's interface. An open Book is one transaction: it sees its own changes, and none of
// them is saved until `commit`. After a failure other than NoSuchOffer, it has to be dropped.
import ./audit { Summary }
import ./crossovers
import ./layout { Contents, Layout, Slot }
import ./offer { Amount, Offer, OfferNumber }
import ./page { Capacity, Header, Page, PageNumber }
import ./page_file { Access }
import ./pager { Pager }
import ./stretches { Stretch }
import ./subtree { Subtree }
import ./tonnage { Tonnage }
import ./tree { Edit, Tree }

pub type Book { pages: Pager }
  // A number that has been given out stays given out.
  claim every pub method { @next_number() >= (old self).next_number() }
  claim every pub method { (old self).is_as_expected() or not @is_as_expected() }

// Both trees are sound and have the same offers, whose numbers have all been given out.
pub spec fn is_sound_book(header: Header, now: Layout) -> Bool {
  Tree.by_rate.is_sound_in(now) and Tree.by_number.is_sound_in(now) and every offer: Offer {
    is_live = Tree.by_number.contents(now).has(offer)
    Tree.by_rate.contents(now).has(offer) == is_live
      and (not is_live or offer.number < header.next_offer)
  }
}

// Every page that was read is what `open` was told to expect. The claims below are about such a
// run.
pub spec fn Book.is_as_expected(self) -> Bool { @pages.is_as_expected }

pub spec fn Book.is_sound(self) -> Bool {
  not @is_as_expected() or is_sound_book(@pages.header, @pages.layout)
}

// The live offers.
pub spec fn Book.live(self) -> Subtree { Tree.by_number.contents(@pages.layout) }

pub spec fn Book.next_number(self) -> Int { @pages.header.next_offer }

pub spec fn Book.has_only_read(self, before: Book) -> Bool { @pages.has_only_read(before.pages) }

pub data NoSuchOffer { number: OfferNumber }

pub NoSuchOffer is Shown {
  fn text(self) -> LogLine { "there's no live offer {@number}" }
}

pub fn create(folder: Path, capacity: Capacity = Capacity {}) {
  claim before page_file.create(_, pages) {
    every number: PageNumber {
      every page: Page {
        not new_book(capacity).says(number, page) or pages.get(number) == page
      }
    }
  }

  tree.create_all(folder, capacity)
}

pub spec fn new_book(capacity: Capacity) -> Contents {
  root = Slot { role: :loose, subtree: Subtree { node: :leaf([]), below: [] } }
  Contents {
    header: Header { capacity, page_count: 3, first_free: none, next_offer: 1 },
    layout: Layout { slots: [Slot { ..root, role: :unused }, root, root] },
    free_list: [],
  }
}

pub proof fn a_new_book_is_sound_and_empty(capacity: Capacity) {
  spec new = new_book(capacity)
  claim pager.is_well_formed(new) and is_sound_book(new.header, new.layout)
  claim every offer: Offer { not Tree.by_number.contents(new.layout).has(offer) }
}

// `expected` is only for proofs. It can be any sound book at all, and changes nothing that runs.
pub fn open(
  folder: Path,
  access: Access,
  expected: ProofOnly<Contents?> = pager.unknown(),
) -> Book {
  proved require expected is not some(saved) or is_sound_book(saved.header, saved.layout)
  claim if succeeds { result.is_sound() }

  Book { pages: pager.open(folder, access, expected) }
}

// Reads every page of a book, and fails with the first flaw that it finds.
pub fn check(folder: Path) -> Summary {
  var pages = pager.open(folder, :query)
  audit.check(edit pages)
}

pub fn Book.commit(take self) {
  proved require @is_sound()

  // What's saved is a sound book with the same offers and next number, as the next `open` expects.
  spec saved = (old @pages).contents()
  claim before page_file.PageFile.commit(_, images) {
    not @is_as_expected()
      or (@pages.is_saved_by(images)
        and is_sound_book(saved.header, saved.layout)
        and Tree.by_number.contents(saved.layout) == @live()
        and saved.header.next_offer == @next_number())
  }

  (take @pages).commit()
}

pub fn Book.add(edit self, fixed: Amount, rate: Amount) -> Offer {
  proved require @is_sound()
  claim if succeeds {
    @is_sound() and result.fixed == fixed and result.rate == rate
  }

  // Its number was never given before, and never will be again.
  claim if succeeds {
    result.number == (old self).next_number() and result.number < @next_number()
  }

  // It's live, whether or not it wins anywhere, and every other offer is as it was.
  claim if succeeds and @is_as_expected() {
    not (old self).live().has(result) and Edit.insert(result).is_made((old self).live(), @live())
  }

  offer = Offer { number: @pages.take_offer_number(), fixed, rate }
  @apply(:insert(offer))
  offer
}

pub fn Book.withdraw(edit self, number: OfferNumber) -> Offer {
  proved require @is_sound()
  claim if succeeds { @is_sound() }

  // The offer with that number is gone, and every other is as it was.
  claim if succeeds and @is_as_expected() {
    result.number == number and Edit.remove(result).is_made((old self).live(), @live())
  }

  claim if fails NoSuchOffer(_) { @has_only_read(old self) }
  claim if fails NoSuchOffer(_) and @is_as_expected() {
    every offer: Offer { not @live().has(offer) or offer.number != number }
  }

  probe = Offer { number, fixed: 0, rate: 0 }
  offer = Tree.by_number.find(edit @pages, probe) else fail NoSuchOffer { number }
  @apply(:remove(offer))
  offer
}

fn Book.apply(edit self, change: Edit) {
  proved require @is_sound() and (change is not :insert(offer) or offer.number < @next_number())
  claim @pages.goes_on_from(old @pages)
  claim if succeeds { @is_sound() }
  claim if succeeds and @is_as_expected() { change.is_made((old self).live(), @live()) }

  Tree.by_rate.apply(edit @pages, change)
  Tree.by_number.apply(edit @pages, change)
}

// Returns none if there's no live offer.
pub fn Book.winner(edit self, tons: Tonnage) -> Offer? {
  claim never panics except ["deep recursion"]
  claim @has_only_read(old self)
  claim if succeeds and @is_as_expected() and @is_sound() {
    @live().is_won_by(result, tonnage.at(tons))
  }

  crossovers.winner(edit @pages, @pages.node(Tree.by_rate.root()).value, tonnage.at(tons))
}

// From the smallest cargo to the largest.
pub fn Book.stretches(edit self) -> List<Stretch> {
  claim never panics except ["deep recursion"]
  claim @has_only_read(old self)
  claim if succeeds and @is_as_expected() and @is_sound() {
    stretches.are_stretches_of(result, @live(), stretches.all_cargoes)
  }

  stretches.below(edit @pages, @pages.node(Tree.by_rate.root()).value)
}

// Every live offer, hidden or not, from the earliest.
pub fn Book.offers(edit self) -> List<Offer> {
  claim never panics except ["deep recursion"]
  claim @has_only_read(old self)
  claim if succeeds and @is_as_expected() and @is_sound() { Tree.by_number.lists(@live(), result) }

  claim if succeeds and @is_as_expected() and @is_sound() {
    every k in 1..result.size { result[k - 1].number < result[k].number }
  }

  Tree.by_number.offers(edit @pages)
}
