// A B+ tree of offers. A book has up to four, and keeps each offer in the two of its section.
part proofs/splitting, proofs/editing, proofs/replacing

import ./crossovers
import ./layout { Layout, children_of, refers_to }
import ./leads { Lead }
import ./offer { Offer, rank }
import ./page { Child, Damaged, Mismatch, Node, PageNumber, max_height }
import ./pager { Pager }
import ./subtree {
  Subtree, has_started, has_true_crossovers, has_true_crossovers_in, is_in_order, is_row,
  is_sound_row,
}
import ./tonnage { Point }

// The first two have the offers without limits, and the others have those with them.
pub type Tree = by_rate | by_number | by_min(root: PageNumber) | limited_by_number(root: PageNumber)

// A root stays in its page as the tree grows and shrinks.
pub fn Tree.root(self) -> PageNumber {
  match self {
    :by_rate => 1
    :by_number => 2
    :by_min(root) | :limited_by_number(root) => root
  }
}

pub fn Tree.has_crossovers(self) -> Bool { self is :by_rate }

pub type Edit = insert(Offer) | remove(Offer)

pub fn Edit.offer(self) -> Offer {
  (:insert(offer) | :remove(offer)) = self
  offer
}

// The offer is added or removed, and every other is kept.
pub spec fn Edit.is_made(self, before: Subtree, after: Subtree) -> Bool {
  (every other: Offer { other == @offer() or after.has(other) == before.has(other) })
    and match self {
      :insert(offer) => after.has(offer)
      :remove(offer) => before.has(offer) and not after.has(offer)
    }
}

pub spec fn Tree.contents(self, now: Layout) -> Subtree { now.slot(@root()).subtree }

pub spec fn Tree.is_sound_in(self, now: Layout) -> Bool {
  now.slot(@root()).role is :loose and @contents(now).is_sound(self)
}

// The highest rate comes first, so that the lead passes from left to right as the cargo grows.
pub fn Tree.is_before(self, a: Offer, b: Offer) -> Bool {
  match self {
    :by_rate if a.rate != b.rate => a.rate > b.rate
    :by_min(_) if a.start().is_before(b.start()) => true
    :by_min(_) if b.start().is_before(a.start()) => false
    else => a.number < b.number
  }
}

pub fn Tree.is_sorted(self, offers: [Offer]) -> Bool {
  every at in 1..offers.size { @is_before(offers[at - 1], offers[at]) }
}

fn Tree.position_in(self, offers: [Offer], offer: Offer) -> Size {
  offers.partition_point(other => @is_before(other, offer))
}

fn Tree.child_for(self, children: [Child], offer: Offer) -> Size {
  claim belongs_in(self, offer, children, result, result + 1)

  children[1..].partition_point(child => not @is_before(offer, child.first))
}

// Returns the offer that has `probe`'s place in this tree's order.
pub fn Tree.find(self, edit pages: Pager, probe: Offer) -> Offer? {
  spec before = (old pages).layout
  claim pages.has_only_read(old pages)
  claim if succeeds and pages.is_as_expected and @is_sound_in(before) {
    @finds(@contents(before), probe, result)
  }

  @find_below(edit pages, pages.node(@root()).value, probe)
}

// `found` is the one offer that has the probe's place, or none if no offer has it.
pub spec fn Tree.finds(self, whole: Subtree, probe: Offer, found: Offer?) -> Bool {
  every offer: Offer {
    (found == offer)
      == (whole.has(offer) and not @is_before(offer, probe) and not @is_before(probe, offer))
  }
}

fn Tree.find_below(self, edit pages: Pager, node: Node, probe: Offer) -> Offer? {
  max_depth max_height
  spec before = (old pages).layout
  claim pages.has_only_read(old pages)
  claim if succeeds and pages.is_as_expected and before.is_sound_below(node, self) {
    @finds(before.subtree_of(node), probe, result)
  }

  match node {
    :branch(children) => {
      at = @child_for(children, probe)
      @find_below(edit pages, pages.child(children[at]).value, probe)
    }
    :leaf(offers) => {
      found = try offers.get(@position_in(offers, probe))
      if @is_before(probe, found) { none } else { found }
    }
  }
}

pub fn Tree.is_empty(self, edit pages: Pager) -> Bool {
  spec before = (old pages).layout
  claim pages.has_only_read(old pages)
  claim if succeeds and pages.is_as_expected and @is_sound_in(before) {
    result == every offer: Offer { not @contents(before).has(offer) }
  }

  pages.node(@root()).first_offer() is none
}

// Returns all of the tree's offers, in its order.
pub fn Tree.offers(self, edit pages: Pager) -> List<Offer> {
  spec before = (old pages).layout
  claim pages.has_only_read(old pages)
  claim if succeeds and pages.is_as_expected and @is_sound_in(before) {
    @lists(@contents(before), result)
  }

  @offers_below(edit pages, pages.node(@root()).value)
}

// These are all of its offers, once each and in order.
pub spec fn Tree.lists(self, whole: Subtree, offers: [Offer]) -> Bool {
  is_in_order(self, offers) and every offer: Offer { offers.has(offer) == whole.has(offer) }
}

fn Tree.offers_below(self, edit pages: Pager, node: Node) -> List<Offer> {
  max_depth max_height
  spec before = (old pages).layout
  spec is_sound = before.is_sound_below(node, self)
  claim pages.has_only_read(old pages)
  claim if succeeds and pages.is_as_expected and is_sound {
    @lists(before.subtree_of(node), result)
  }

  match node {
    :leaf(offers) => offers
    :branch(children) => {
      spec row = before.row(children)
      var found = List<Offer>()
      for done, child in children {
        invariant pages.has_only_read(old pages)
        invariant if pages.is_as_expected and is_sound {
          is_in_order(self, found) and every offer: Offer {
            found.has(offer) == any k in 0..done { row[k].has(offer) }
          }
        }

        more = @offers_below(edit pages, pages.child(child).value)
        prove if pages.is_as_expected and is_sound {
          (every offer in found { @is_before(offer, child.first) })
            and every offer in more { not @is_before(offer, child.first) }
        }

        found.append(more)
      }

      if not @is_sorted(found) { fail Mismatch {} }
      found
    }
  }
}

// Inserts an offer that the tree doesn't have, or removes one that it has.
pub fn Tree.apply(self, edit pages: Pager, change: Edit) {
  spec before = (old pages).layout
  proved require if pages.is_as_expected { @is_sound_in(pages.layout) }
  claim pages.goes_on_from(old pages)
  claim if succeeds and pages.is_as_expected {
    @is_sound_in(pages.layout) and change.is_made(@contents(before), @contents(pages.layout))
  }

  // Every other tree is left alone.
  claim if succeeds and pages.is_as_expected {
    every page: PageNumber {
      if page != @root() and before.is_held(page) { pages.layout.slot(page) == before.slot(page) }
    }
  }

  var root = pages.take_root(@root())

  // A node that had offers both with limits and without might not fit in its page.
  if root.entry_count() > 0 and root.has_limits() != change.offer().has_limits() {
    fail Mismatch {}
  }

  _ = @edit_below(edit pages, edit root, change)
  @fit_root(edit pages, edit root)
  pages.write(@root(), root)
}

// A root that's too large moves down a level, and a root's only child takes its place.
fn Tree.fit_root(self, edit pages: Pager, edit root: Node) {
  spec before = (old pages).layout
  proved require if pages.is_as_expected { is_sound_node(pages.layout, self, root) }
  claim pages.goes_on_from(old pages)
  claim if succeeds and pages.is_as_expected {
    is_sound_node(pages.layout, self, root)
      and has_same_offers(pages.layout.subtree_of(root), before.subtree_of(old root))
      and pages.layout.keeps(before, children_of(old root), children_of(root))
  }

  if root.entry_count() > root.max_entries(pages.header.capacity) {
    root = :branch(@store_halves(edit pages, replace(edit root, :leaf([])), []))
    @renew_crossovers(edit pages, edit root)
  } else if root is :branch([only]) {
    page = only.page
    root = pages.take_child(only)
    spec opened = pages.layout
    pages.free(page)
    prove if pages.is_as_expected { pages.layout.subtree_of(root) == opened.subtree_of(root) }
  }
}

// Makes the change in or below a node. That may leave it with an entry too many or too few, so the
// caller stores it. Returns false if no crossover further up can have moved.
fn Tree.edit_below(self, edit pages: Pager, edit node: Node, change: Edit) -> Bool {
  max_depth max_height
  proved require if pages.is_as_expected { is_sound_node(pages.layout, self, node) }
  claim pages.goes_on_from(old pages)
  claim if succeeds and pages.is_as_expected {
    is_edited((old pages).layout, pages.layout, self, old node, node, change, result)
  }

  match edit node {
    :leaf(offers) => @edit_leaf(edit offers, change)
    :branch(children) => @edit_branch(edit pages, edit children, change)
  }
}

fn Tree.edit_leaf(self, edit offers: List<Offer>, change: Edit) -> Bool {
  claim if succeeds and is_in_order(self, old offers) {
    is_in_order(self, offers)
      and change.is_made(leaf_of(old offers), leaf_of(offers))
      and (result or is_hidden(self, change.offer(), leaf_of(offers)))
  }

  at = @position_in(offers, change.offer())
  match change {
    :insert(offer) => {
      // A header that's out of date would give a live offer's number out again.
      if offers.get(at)?.number == offer.number { fail Mismatch {} }
      offers.insert(at, offer)
    }
    :remove(offer) => if offers.get(at) != offer {
      fail Damaged { page: @root(), flaw: :different_offers }
    }
  }

  has_a_lead = @has_crossovers() and leads_somewhere(offers, at)
  if change is :remove(_) { offers.remove(at) }
  has_a_lead
}

fn leads_somewhere(offers: [Offer], at: Size) -> Bool {
  require at < offers.size
  claim if succeeds and not result and is_in_order(:by_rate, offers) {
    is_hidden(:by_rate, offers[at], leaf_of(offers))
  }

  row = crossovers.leaf_leads(offers)
  has_a_lead = row.any(lead => lead.entry == at)
  proof if not has_a_lead and is_in_order(:by_rate, offers) {
    offer_without_a_lead_is_hidden(offers, row, at)
  }

  has_a_lead
}

// The node that stands for the children in start..end, once the change has been made below them.
data EditedChild { start: Size, end: Size, node: Node, has_new_winners: Bool }

// Makes the change below one of the children, and joins it to a sibling if it's then too small.
fn Tree.edit_child(self, edit pages: Pager, children: [Child], change: Edit) -> EditedChild {
  spec before = (old pages).layout
  proved require if pages.is_as_expected { is_sound_node(pages.layout, self, :branch(children)) }
  claim pages.goes_on_from(old pages)
  claim if succeeds and pages.is_as_expected {
    stands_for(result, before, pages.layout, self, children, change)
  }

  at = @child_for(children, change.offer())
  var node = pages.take_child(children[at])
  spec (opened, taken) = (pages.layout, node)
  has_new_winners = @edit_below(edit pages, edit node, change)
  alone = EditedChild { start: at, end: at + 1, node, has_new_winners }
  proof if pages.is_as_expected {
    child_is_edited(alone, before, opened, pages.layout, self, children, taken, change)
  }

  if alone.node.entry_count() >= alone.node.min_entries(pages.header.capacity) { return alone }

  spec (edited, unjoined) = (pages.layout, alone)
  beside = if at > 0 { at - 1 } else { at + 1 }
  sibling = pages.take_child(children[beside])
  spec neighbor = sibling
  both = if at > 0 { joined(sibling, alone.node) } else { joined(alone.node, sibling) }
  pair = EditedChild {
    start: min(at, beside),
    end: max(at, beside) + 1,
    node: both,
    has_new_winners,
  }

  proof if pages.is_as_expected {
    sibling_is_joined(
      unjoined, pair, beside, neighbor, before, edited, pages.layout, self, children, change,
    )
  }

  pair
}

fn Tree.edit_branch(self, edit pages: Pager, edit children: List<Child>, change: Edit) -> Bool {
  spec before = (old pages).layout
  proved require if pages.is_as_expected { is_sound_node(pages.layout, self, :branch(children)) }
  claim pages.goes_on_from(old pages)
  claim if succeeds and pages.is_as_expected {
    is_edited(before, pages.layout, self, :branch(old children), :branch(children), change, result)
  }

  edited = @edit_child(edit pages, children, change)
  spec (taken, outcome) = (pages.layout, edited)
  EditedChild { start, end, node, has_new_winners } = take edited
  stored = @store(edit pages, node, children[start..end])
  if stored is [only] and end == start + 1 and not has_new_winners {
    children[start].first = only.first
    proof if pages.is_as_expected {
      crossovers_stand(
        outcome,
        before,
        taken,
        pages.layout,
        self,
        old children,
        stored,
        children,
        change,
      )
    }

    return false
  }

  had_a_lead = any_leads(children[start..end])
  new_end = start + stored.size
  spec new = stored
  children.replace_range(start, end, stored)
  spec unrepaired = children
  proof if pages.is_as_expected {
    branch_is_repairable(
      outcome,
      before,
      taken,
      pages.layout,
      self,
      old children,
      new,
      children,
      change,
    )
  }

  if @has_crossovers() { crossovers.repair(edit pages, edit children, start, new_end) }
  proof if pages.is_as_expected {
    branch_is_repaired(
      before,
      pages.layout,
      self,
      old children,
      unrepaired,
      children,
      start,
      end,
      new_end,
      change,
      has_new_winners,
    )
  }

  has_new_winners and (had_a_lead or any_leads(children[start..new_end]))
}

fn any_leads(children: [Child]) -> Bool { children.any(child => child.leads_from is not none) }

fn Tree.renew_crossovers(self, edit pages: Pager, edit node: Node) {
  spec layout = (old pages).layout
  claim pages.has_only_read(old pages)
  claim if succeeds and pages.is_as_expected and is_detached(layout, self, old node) {
    is_detached(layout, self, node)
      and layout.subtree_of(node).is_sound(self)
      and has_same_offers(layout.subtree_of(node), layout.subtree_of(old node))
      and have_same_pages(children_of(node), children_of(old node))
      and node.first_offer() == (old node).first_offer()
  }

  if @has_crossovers() and edit node is :branch(children) {
    crossovers.repair(edit pages, edit children, 0, children.size)
  }

  prove layout.row(children_of(node)) == layout.row(children_of(old node))
}

fn joined(take left: Node, take right: Node) -> Node {
  claim if succeeds { is_join_of(result, left, right) }

  match (left, right) {
    (:leaf(first), :leaf(second)) => :leaf(first + second)
    (:branch(first), :branch(second)) => :branch(first + second)
    else => fail Mismatch {}  // Siblings are at the same height.
  }
}

fn halves(node: Node) -> (Node, Node) {
  claim is_join_of(node, result.0, result.1)
  claim if node.entry_count() >= 2 { result.0.entry_count() > 0 and result.1.entry_count() > 0 }

  middle = node.entry_count() / 2
  match node {
    :leaf(offers) => (:leaf(offers[..middle]), :leaf(offers[middle..]))
    :branch(children) => (:branch(children[..middle]), :branch(children[middle..]))
  }
}

// Stores a node in place of up to two children, in two pages if it's too large for one, and returns
// the children that replace them.
fn Tree.store(self, edit pages: Pager, take node: Node, replaced: [Child]) -> List<Child> {
  spec before = (old pages).layout
  proved require if pages.is_as_expected {
    is_detached(pages.layout, self, node)
      and (replaced.size == 2 or pages.layout.subtree_of(node).is_sound(self))
      and are_open(pages.layout, replaced)
  }

  claim pages.goes_on_from(old pages)
  claim if succeeds and pages.is_as_expected {
    is_stored(pages.layout, self, result, before.subtree_of(node))
      and pages.layout.keeps(before, replaced + children_of(node), result)
      and (result.size != 1 or replaced.size != 1 or result[0].page == replaced[0].page)
  }

  if node.entry_count() > node.max_entries(pages.header.capacity) {
    return @store_halves(edit pages, node, replaced)
  }

  var whole = node
  if replaced.get(1) is some(spare) {
    @renew_crossovers(edit pages, edit whole)
    pages.free(spare.page)
    prove pages.layout.subtree_of(whole) == before.subtree_of(whole)
  }

  only = @put(edit pages, whole, replaced.first())
  [only]
}

fn Tree.store_halves(self, edit pages: Pager, take node: Node, replaced: [Child]) -> List<Child> {
  spec before = (old pages).layout
  proved require if pages.is_as_expected {
    is_detached(pages.layout, self, node)
      and node.entry_count() >= 2
      and are_open(pages.layout, replaced)
  }

  claim pages.goes_on_from(old pages)
  claim if succeeds and pages.is_as_expected {
    is_stored(pages.layout, self, result, before.subtree_of(node))
      and pages.layout.keeps(before, replaced + children_of(node), result)
      and result.size == 2
  }

  var (left, right) = halves(node)
  proof if pages.is_as_expected { halves_are_in_order(before, self, node, left, right) }
  @renew_crossovers(edit pages, edit left)
  @renew_crossovers(edit pages, edit right)
  prove if pages.is_as_expected { are_apart(children_of(left), children_of(right)) }
  prove if pages.is_as_expected {
    every page: PageNumber {
      refers_to(replaced + children_of(node), page)
        == (refers_to(replaced, page)
          or refers_to(children_of(left), page)
          or refers_to(children_of(right), page))
    }
  }

  spec pieces = [before.subtree_of(left), before.subtree_of(right)]
  first = @put(edit pages, left, replaced.get(0))
  prove if pages.is_as_expected { pages.layout.are_loose(children_of(right)) }
  prove if pages.is_as_expected { pages.layout.subtree_of(right) == before.subtree_of(right) }
  second = @put(edit pages, right, replaced.get(1))
  prove if pages.is_as_expected { pages.layout.row([first, second]) == pieces }

  // The halves make a row, with the offers that the node had.
  prove if pages.is_as_expected { pages.layout.are_loose([first, second]) }
  prove if pages.is_as_expected { is_all_before(self, pieces[0], pieces[1]) }
  prove if pages.is_as_expected { is_sound_row(self, [first, second], pieces) }
  prove if pages.is_as_expected {
    every offer: Offer {
      any_has(pieces, offer) == (pieces[0].has(offer) or pieces[1].has(offer))
    }
  }

  [first, second]
}

// Puts a node in the page of the child that it replaces, or else in a new one.
fn Tree.put(self, edit pages: Pager, take node: Node, replaced: Child?) -> Child {
  spec before = (old pages).layout
  proved require if pages.is_as_expected {
    pages.layout.are_loose(children_of(node))
      and pages.layout.subtree_of(node).is_sound(self)
      and (replaced is not some(child) or pages.layout.slot(child.page).role is :open)
  }

  claim pages.goes_on_from(old pages)
  claim if succeeds and pages.is_as_expected {
    pages.layout.is_closed(before, result.page, node)
      and before.subtree_of(node).starts_with(self, result.first)
      and match replaced {
        some(child) => result.page == child.page
        none => before.slot(result.page).role is :unused
      }
  }

  first = node.first_offer() else panic("only a root is ever empty")
  page = if replaced is some(child) {
    pages.write(child.page, node)
    child.page
  } else {
    pages.allocate(node)
  }

  Child { first, page, leads_from: none }
}
