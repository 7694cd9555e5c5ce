// A B+ tree of offers. A book has two of them, with the same offers in different orders.
import ./crossovers
import ./offer { Offer }
import ./page { Capacity, Child, Damaged, Mismatch, Node, PageNumber, max_height }
import ./pager { Pager }

// A root stays in its page as the tree grows and shrinks.
pub table Tree | root: PageNumber | has_crossovers: Bool {
  by_rate      | 1                | true
  by_number    | 2                | false
}

pub type Edit = insert(Offer) | remove(Offer)

fn Edit.offer(self) -> Offer {
  (:insert(offer) | :remove(offer)) = self
  offer
}

// Creates a book's file, with each tree empty.
pub fn create_all(folder: Path, capacity: Capacity) {
  pager.create(folder, capacity, Tree.all.map(_ => Node.leaf([])))
}

// The highest rate comes first, so that the lead passes from left to right as the cargo grows.
pub fn Tree.is_before(self, a: Offer, b: Offer) -> Bool {
  if self is :by_rate and a.rate != b.rate { a.rate > b.rate } else { a.number < b.number }
}

fn Tree.position_in(self, offers: [Offer], offer: Offer) -> Size {
  offers.partition_point(other => @is_before(other, offer))
}

fn Tree.child_for(self, children: [Child], offer: Offer) -> Size {
  children[1..].partition_point(child => not @is_before(offer, child.first))
}

// Returns the offer that has `probe`'s place in this tree's order.
pub fn Tree.find(self, edit pages: Pager, probe: Offer) -> Offer? {
  @find_below(edit pages, pages.node(@root).value, probe)
}

fn Tree.find_below(self, edit pages: Pager, node: Node, probe: Offer) -> Offer? {
  max_depth max_height

  match node {
    :branch(children) => {
      @find_below(edit pages, pages.child(children[@child_for(children, probe)]).value, probe)
    }
    :leaf(offers) => {
      found = try offers.get(@position_in(offers, probe))
      if @is_before(probe, found) { none } else { found }
    }
  }
}

// Returns all of the tree's offers, in its order.
pub fn Tree.offers(self, edit pages: Pager) -> List<Offer> {
  offers_below(edit pages, pages.node(@root).value)
}

fn offers_below(edit pages: Pager, node: Node) -> List<Offer> {
  max_depth max_height

  match node {
    :leaf(offers) => offers
    :branch(children) =>
      children.flat_map(child => offers_below(edit pages, pages.child(child).value))
  }
}

// Inserts an offer that the tree doesn't have, or removes one that it has.
pub fn Tree.apply(self, edit pages: Pager, change: Edit) {
  var root = pages.node(@root).value
  _ = @edit_below(edit pages, edit root, change)
  if root.entry_count() > root.max_entries(pages.header.capacity) {
    root = :branch(@store(edit pages, root, []))
    @renew_crossovers(edit pages, edit root)
  } else if root is :branch([only]) {
    page = only.page
    root = pages.child(only).value
    pages.free(page)
  }

  pages.write(@root, root)
}

// Makes the change in or below a node. That may leave it with an entry too many or too few, so the
// caller stores it. Returns false if no crossover further up can have moved.
fn Tree.edit_below(self, edit pages: Pager, edit node: Node, change: Edit) -> Bool {
  max_depth max_height

  match edit node {
    :leaf(offers) => @edit_leaf(edit offers, change)
    :branch(children) => @edit_branch(edit pages, edit children, change)
  }
}

fn Tree.edit_leaf(self, edit offers: List<Offer>, change: Edit) -> Bool {
  at = @position_in(offers, change.offer())
  match change {
    :insert(offer) => {
      // A header that's out of date would give a live offer's number out again.
      if offers.get(at)?.number == offer.number { fail Mismatch {} }
      offers.insert(at, offer)
    }
    :remove(offer) => if offers.get(at) != offer {
      fail Damaged { page: @root, flaw: :different_offers }
    }
  }

  has_a_lead = @has_crossovers and crossovers.leaf_leads(offers).any(lead => lead.entry == at)
  if change is :remove(_) { offers.remove(at) }
  has_a_lead
}

fn Tree.edit_branch(self, edit pages: Pager, edit children: List<Child>, change: Edit) -> Bool {
  var start = @child_for(children, change.offer()), end = start + 1
  var node = pages.child(children[start]).value
  has_new_winners = @edit_below(edit pages, edit node, change)

  if node.entry_count() < node.min_entries(pages.header.capacity) {
    if start > 0 {
      start -= 1
      node = joined(pages.child(children[start]).value, node)
    } else {
      node = joined(node, pages.child(children[end]).value)
      end += 1
    }
  }

  stored = @store(edit pages, node, children[start..end])
  if stored is [only] and end == start + 1 and not has_new_winners {
    children[start].first = only.first
    return false
  }

  had_a_lead = any_leads(children[start..end])
  new_end = start + stored.size
  children.replace_range(start, end, stored)
  if @has_crossovers { crossovers.repair(edit pages, edit children, start, new_end) }
  has_new_winners and (had_a_lead or any_leads(children[start..new_end]))
}

fn any_leads(children: [Child]) -> Bool { children.any(child => child.leads_from is not none) }

fn Tree.renew_crossovers(self, edit pages: Pager, edit node: Node) {
  if @has_crossovers and edit node is :branch(children) {
    crossovers.repair(edit pages, edit children, 0, children.size)
  }
}

fn joined(take left: Node, take right: Node) -> Node {
  match (left, right) {
    (:leaf(first), :leaf(second)) => :leaf(first + second)
    (:branch(first), :branch(second)) => :branch(first + second)
    else => fail Mismatch {}  // Siblings are at the same height.
  }
}

fn halves(node: Node) -> List<Node> {
  middle = node.entry_count() / 2
  match node {
    :leaf(offers) => [:leaf(offers[..middle]), :leaf(offers[middle..])]
    :branch(children) => [:branch(children[..middle]), :branch(children[middle..])]
  }
}

// Stores a node in place of some children, in two pages if it's too large for one, and returns the
// children that replace them.
fn Tree.store(self, edit pages: Pager, take node: Node, replaced: [Child]) -> List<Child> {
  fits = node.entry_count() <= node.max_entries(pages.header.capacity)
  var pieces: List<Node> = if fits { [node] } else { halves(node) }
  is_split_or_joined = pieces.size > 1 or replaced.size > 1
  if is_split_or_joined {
    for edit piece in pieces { @renew_crossovers(edit pages, edit piece) }
  }

  for at in pieces.size..replaced.size { pages.free(replaced[at].page) }

  var stored = List<Child>()
  for at, piece in take pieces {
    first = piece.first_offer() else panic("only a root is ever empty")
    page = if replaced.get(at) is some(child) {
      pages.write(child.page, piece)
      child.page
    } else {
      pages.allocate(piece)
    }

    stored.push(Child { first, page, leads_from: none })
  }

  stored
}
