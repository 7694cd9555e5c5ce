// The engine's interface. An open Book is one transaction: it sees its own changes, and none of
// them is saved until `commit`. After a failure other than NoSuchOffer, it has to be dropped.
import ./audit { Summary }
import ./crossovers
import ./offer { Amount, Offer, OfferNumber }
import ./page { Capacity }
import ./page_file { Access }
import ./pager { Pager }
import ./stretches { Stretch }
import ./tonnage { Tonnage }
import ./tree { Edit, Tree }

pub type Book { pages: Pager }

pub data NoSuchOffer { number: OfferNumber }

pub NoSuchOffer is Shown {
  fn text(self) -> LogLine { "there's no live offer {@number}" }
}

pub fn create(folder: Path, capacity: Capacity = Capacity {}) { tree.create_all(folder, capacity) }

pub fn open(folder: Path, access: Access) -> Book { Book { pages: pager.open(folder, access) } }

// Reads every page of a book, and fails with the first flaw that it finds.
pub fn check(folder: Path) -> Summary {
  var pages = pager.open(folder, :query)
  audit.check(edit pages)
}

pub fn Book.commit(take self) { (take @pages).commit() }

pub fn Book.add(edit self, fixed: Amount, rate: Amount) -> Offer {
  offer = Offer { number: @pages.take_offer_number(), fixed, rate }
  @apply(:insert(offer))
  offer
}

pub fn Book.withdraw(edit self, number: OfferNumber) -> Offer {
  probe = Offer { number, fixed: 0, rate: 0 }
  offer = Tree.by_number.find(edit @pages, probe) else fail NoSuchOffer { number }
  @apply(:remove(offer))
  offer
}

fn Book.apply(edit self, change: Edit) {
  for tree in Tree.all { tree.apply(edit @pages, change) }
}

// Returns none if there's no live offer.
pub fn Book.winner(edit self, tons: Tonnage) -> Offer? {
  crossovers.winner(edit @pages, @pages.node(Tree.by_rate.root).value, tonnage.at(tons))
}

// From the smallest cargo to the largest.
pub fn Book.stretches(edit self) -> List<Stretch> {
  stretches.below(edit @pages, @pages.node(Tree.by_rate.root).value)
}

// Every live offer, hidden or not, from the earliest.
pub fn Book.offers(edit self) -> List<Offer> { Tree.by_number.offers(edit @pages) }
