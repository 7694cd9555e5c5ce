// A B+ tree of offers. A book has two of them, with the same offers in different orders.
import ./offer { Offer }
import ./page { Capacity, Child, Damaged, Node, PageNumber }
import ./pager { Pager }

// A root stays in its page as the tree grows and shrinks.
pub table Tree | root: PageNumber {
  by_rate      | 1
  by_number    | 2
}

pub type Edit = insert(Offer) | remove(Offer)

// Creates a book's file, with each tree empty.
pub fn create_all(folder: Path, capacity: Capacity) {
  pager.create(folder, capacity, Tree.all.map(_ => Node.leaf([])))
}

// The highest rate comes first, so that the lead passes from left to right as the cargo grows.
pub fn Tree.is_before(self, a: Offer, b: Offer) -> Bool {
  if self is :by_rate and a.rate != b.rate { a.rate > b.rate } else { a.number < b.number }
}

fn Tree.position_in(self, offers: [Offer], offer: Offer) -> Size {
  offers.partition_point(other => @is_before(other, offer))
}

fn Tree.child_for(self, children: [Child], offer: Offer) -> Size {
  children[1..].partition_point(child => not @is_before(offer, child.first))
}

// Returns the offer that has `probe`'s place in this tree's order.
pub fn Tree.find(self, edit pages: Pager, probe: Offer) -> Offer? {
  var page = @root
  loop {
    node = pages.node(page)
    match node {
      :branch(children) => page = children[@child_for(children, probe)].page
      :leaf(offers) => {
        found = try offers.get(@position_in(offers, probe))
        return if @is_before(probe, found) { none } else { found }
      }
    }
  }
}

// Returns all of the tree's offers, in its order.
pub fn Tree.offers(self, edit pages: Pager) -> List<Offer> { offers_below(edit pages, @root) }

fn offers_below(edit pages: Pager, page: PageNumber) -> List<Offer> {
  node = pages.node(page)
  match node {
    :leaf(offers) => offers
    :branch(children) => children.flat_map(child => offers_below(edit pages, child.page))
  }
}

// Inserts an offer that the tree doesn't have, or removes one that it has.
pub fn Tree.apply(self, edit pages: Pager, change: Edit) {
  var root = @edited(edit pages, @root, change)
  if root.entry_count() > root.max_entries(pages.header.capacity) {
    root = :branch(store(edit pages, root, []))
  } else if root is :branch([only]) {
    page = only.page
    root = pages.node(page).value
    pages.free(page)
  }

  pages.write(@root, root)
}

// Makes the change below a page, and returns that page's new node. Its parent stores it, since it
// may have an entry too many or too few.
fn Tree.edited(self, edit pages: Pager, page: PageNumber, change: Edit) -> Node {
  (:insert(offer) | :remove(offer)) = change
  var node = pages.node(page).value
  match edit node {
    :leaf(offers) => {
      at = @position_in(offers, offer)
      match change {
        :insert(_) => offers.insert(at, offer)
        :remove(_) if offers.get(at) == offer => offers.remove(at)
        :remove(_) => fail Damaged { page, flaw: :different_offers }
      }
    }
    :branch(children) => {
      at = @child_for(children, offer)
      below = @edited(edit pages, children[at].page, change)
      replace_child(edit pages, edit children, at, below)
    }
  }

  node
}

// Stores a child's new node. One that's less than half full is joined to a sibling first.
fn replace_child(edit pages: Pager, edit children: List<Child>, at: Size, take node: Node) {
  var start = at, end = at + 1
  if node.entry_count() < node.min_entries(pages.header.capacity) {
    if at > 0 {
      start -= 1
      node = joined(pages.node(children[start].page).value, node)
    } else {
      node = joined(node, pages.node(children[end].page).value)
      end += 1
    }
  }

  children.replace_range(start, end, store(edit pages, node, children[start..end]))
}

fn joined(left: Node, right: Node) -> Node {
  match (left, right) {
    (:leaf(first), :leaf(second)) => :leaf(first + second)
    (:branch(first), :branch(second)) => :branch(first + second)
    else => panic("siblings are at the same height")
  }
}

fn halves(node: Node) -> List<Node> {
  middle = node.entry_count() / 2
  match node {
    :leaf(offers) => [:leaf(offers[..middle]), :leaf(offers[middle..])]
    :branch(children) => [:branch(children[..middle]), :branch(children[middle..])]
  }
}

// Stores a node in place of some children, in two pages if it's too large for one, and returns the
// children that replace them.
fn store(edit pages: Pager, take node: Node, replaced: [Child]) -> List<Child> {
  fits = node.entry_count() <= node.max_entries(pages.header.capacity)
  pieces: List<Node> = if fits { [node] } else { halves(node) }
  for at in pieces.size..replaced.size { pages.free(replaced[at].page) }

  var stored = List<Child>()
  for at, piece in take pieces {
    first = piece.first_offer() else panic("only a root is ever empty")
    page = if replaced.get(at) is some(child) {
      pages.write(child.page, piece)
      child.page
    } else {
      pages.allocate(piece)
    }

    stored.push(Child { first, page, leads_from: none })
  }

  stored
}
