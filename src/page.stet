// What a page of the book holds, and its bytes.
//
// A page's image is a checksum, a length and the encoded Page. Zeros fill the rest of the page.
import bytes { Bytes }
import crc
import ./offer { Amount, Offer, OfferNumber }
import ./tonnage { Point }

pub const page_size = 4096

// With this bound, every page starts at an offset that a file can have.
pub type PageNumber = Int where 0 <= it <= 1 << 50

// How many entries a node may have. The defaults are what fits in a page when every number is as
// large as it can be. Tests use less, to get deep trees from a few offers.
pub data Capacity { leaf: Int = 150, branch: Int = 56 } where 4 <= leaf <= 150 and 4 <= branch <= 56

// What fits if the offers have limits.
const capacity_with_limits = Capacity { leaf: 56, branch: 36 }

pub data Header {
  capacity: Capacity,
  page_count: PageNumber,
  first_free: PageNumber?,
  next_offer: OfferNumber,
  limited: Roots? = none,  // There are none until the book first has an offer with limits.
}

// Where the two trees of the offers with limits start.
pub data Roots { by_min: PageNumber, by_number: PageNumber }

pub data Child {
  first: Offer,  // The first offer below it, in the tree's order.
  page: PageNumber,
  leads_from: Point?,  // Where it takes the lead among its siblings, if it ever does.
}

pub type Node = leaf(List<Offer>) | branch(List<Child>)

pub fn Node.entry_count(self) -> Size {
  match self {
    :leaf(offers) => offers.size
    :branch(children) => children.size
  }
}

pub fn Node.max_entries(self, capacity: Capacity) -> Int {
  most = if @has_limits() { capacity_with_limits } else { capacity }
  match self {
    :leaf(_) => min(capacity.leaf, most.leaf)
    :branch(_) => min(capacity.branch, most.branch)
  }
}

// A tree's offers all have limits, or none does.
pub fn Node.has_limits(self) -> Bool { @first_offer() is some(first) and first.has_limits() }

pub fn Node.is_mixed(self) -> Bool {
  has_limits = @has_limits()
  match self {
    :leaf(offers) => offers.any(offer => offer.has_limits() != has_limits)
    :branch(children) => children.any(child => child.first.has_limits() != has_limits)
  }
}

// A root may have fewer.
pub fn Node.min_entries(self, capacity: Capacity) -> Int { @max_entries(capacity) / 2 }

// This holds for every node that's saved, even a root.
pub fn Node.has_possible_count(self, capacity: Capacity) -> Bool {
  @entry_count() <= @max_entries(capacity) and (self is :leaf(_) or @entry_count() >= 2)
}

pub fn Node.first_offer(self) -> Offer? {
  match self {
    :leaf(offers) => offers.first()
    :branch(children) => children.first()?.first
  }
}

// A full leaf has no room for even a byte to say that each offer has no limits. So a node without
// any is written as it was before offers could have them.
type SavedNode =
  | leaf(List<PlainOffer>)
  | branch(List<PlainChild>)
  | leaf_with_limits(List<Offer>)
  | branch_with_limits(List<Child>)

data PlainOffer { number: OfferNumber, fixed: Amount, rate: Amount }
data PlainChild { first: PlainOffer, page: PageNumber, leads_from: Point? }

fn plain(offer: Offer) -> PlainOffer {
  PlainOffer { number: offer.number, fixed: offer.fixed, rate: offer.rate }
}

fn PlainOffer.offer(self) -> Offer { Offer { number: @number, fixed: @fixed, rate: @rate } }

pub Node is StandIn {
  fn stand_in(self) -> SavedNode {
    match self {
      :leaf(offers) if offers.any(offer => offer.has_limits()) => :leaf_with_limits(offers)
      :leaf(offers) => :leaf(offers.map(offer => plain(offer)))
      :branch(children) if children.any(child => child.first.has_limits()) =>
        :branch_with_limits(children)
      :branch(children) => :branch(children.map(child => {
        PlainChild { first: plain(child.first), page: child.page, leads_from: child.leads_from }
      }))
    }
  }

  fn from_stand_in(take saved: SavedNode) -> Node? {
    match take saved {
      :leaf_with_limits(offers) => Node.leaf(offers)
      :leaf(offers) => Node.leaf(offers.map(offer => offer.offer()))
      :branch_with_limits(children) => Node.branch(children)
      :branch(children) => Node.branch(children.map(child => {
        Child { first: child.first.offer(), page: child.page, leads_from: child.leads_from }
      }))
    }
  }
}

pub type Page = header(Header) | node(Node) | free(next: PageNumber?)

Page is Bytes { is_saved = true }

pub table Flaw     | wording: Literal {
  cut_off          | "is missing from the file"
  unreadable       | "isn't as it was written"
  wrong_kind       | "is the wrong kind of page"
  different_offers | "doesn't have the offers that the other tree has"
  used_twice       | "is used twice"
  unbalanced       | "is out of balance"
  out_of_order     | "has offers out of order"
  mixed            | "has offers both with limits and without"
  shared_number    | "has an offer whose number another has"
  wrong_crossover  | "has a wrong crossover point"
  wrong_count      | "has a wrong count of pages or offers"
}

pub data Damaged { page: PageNumber, flaw: Flaw }

pub Damaged is Shown {
  fn text(self) -> LogLine { "the book is damaged: page {@page} {@flaw.wording}" }
}

// Pages that are each intact don't fit together, as when one of them is out of date.
pub data Mismatch {}

pub Mismatch is Shown {
  fn text(self) -> LogLine { "the book is damaged: its pages don't agree with each other" }
}

// Every branch has two children or more, so a longer way down from a root is going round a loop.
pub const max_height = 51

const body_start = 6

// The page's number is part of its checksum, so a page that landed in the wrong place is noticed.
fn checksum(number: PageNumber, body: [u8]) -> u32 {
  crc.crc32c(crc.crc32c(0, u64(number).le_bytes()), body)
}

// Whatever follows the encoded Page is ignored.
pub spec fn is_image_of(image: [u8], page: Page) -> Bool {
  image.size >= body_start
    and body_start + body_size(image) <= image.size
    and bytes.spells(image[body_start..body_start + body_size(image)], page)
}

spec fn body_size(image: [u8]) -> Int {
  require image.size >= body_start

  Int(image[4]) + 256 * Int(image[5])
}

pub fn Page.image(self, number: PageNumber) -> List<u8> {
  claim is_image_of(result, self) and result.size <= page_size
  claim Page.from_image(result, number) == self

  body = bytes.encode(self)
  if body_start + body.size > page_size { panic("a node within its Capacity fits in a page") }

  var image = List<u8>()
  image.put_le32(checksum(number, body))
  image.put_le16(u16(body.size))
  image + body
}

pub fn Page.from_image(image: [u8], number: PageNumber) -> Page? {
  claim never panics
  claim every page: Page {
    result is none or not is_image_of(image, page) or result == page
  }

  // Bytes that don't match their checksum are never used.
  claim if result is not none {
    image.size >= body_start + body_size(image)
      and image.le32(0) == checksum(number, image[body_start..body_start + body_size(image)])
  }

  body = try image.slice(body_start, body_start + Int(try image.le16(4)))
  if image.le32(0) != checksum(number, body) { return none }
  bytes.try_decode<Page>(body)
}
