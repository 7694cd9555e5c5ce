// Why inserting or removing an offer keeps every other, and leaves the tree sound.
part of tree

spec fn leaf_of(offers: [Offer]) -> Subtree { Subtree { node: :leaf(offers), below: [] } }

// It's sound and is in no page, so no page refers to its children.
spec fn is_sound_node(now: Layout, tree: Tree, node: Node) -> Bool {
  now.are_loose(children_of(node)) and now.subtree_of(node).is_sound(tree)
}

// No crossover depends on the offer, since at every point some other is as good.
spec fn is_hidden(tree: Tree, offer: Offer, whole: Subtree) -> Bool {
  not tree.has_crossovers() or every point: Point {
    any rival: Offer {
      whole.has(rival) and rival != offer and rank(rival, point) <= rank(offer, point)
    }
  }
}

spec fn is_edited(
  before: Layout,
  now: Layout,
  tree: Tree,
  was: Node,
  node: Node,
  change: Edit,
  has_new_winners: Bool,
) -> Bool {
  is_sound_node(now, tree, node)
    and change.is_made(before.subtree_of(was), now.subtree_of(node))
    and now.keeps(before, children_of(was), children_of(node))
    and (has_new_winners or is_hidden(tree, change.offer(), now.subtree_of(node)))
}

proof fn offer_without_a_lead_is_hidden(offers: List<Offer>, row: [Lead], at: Int) {
  require is_in_order(:by_rate, offers), leads.are_leads_among(row, offers), 0 <= at < offers.size
  require every lead in row { lead.entry != at }
  claim is_hidden(:by_rate, offers[at], leaf_of(offers))

  prove every point: Point {
    any k in 0..row.size { rank(offers[row[k].entry], point) <= rank(offers[at], point) }
  } by {
    leads.is_covered(row, row.size, point)
  }
}

// The offer's place in the order is among the children in start..end.
spec fn belongs_in(tree: Tree, offer: Offer, children: [Child], start: Int, end: Int) -> Bool {
  0 <= start < end <= children.size
    and (start == 0 or not tree.is_before(offer, children[start].first))
    and (end == children.size or tree.is_before(offer, children[end].first))
}

spec fn group(now: Layout, children: [Child], start: Int, end: Int) -> Subtree {
  require 0 <= start <= end <= children.size

  now.subtree_of(:branch(children[start..end]))
}

spec fn stands_for(
  edited: EditedChild,
  before: Layout,
  now: Layout,
  tree: Tree,
  children: [Child],
  change: Edit,
) -> Bool {
  EditedChild { start, end, node, has_new_winners } = edited
  belongs_in(tree, change.offer(), children, start, end)
    and are_open(now, children[start..end])
    and is_detached(now, tree, node)
    and (end == start + 2 or now.subtree_of(node).is_sound(tree))
    and now.keeps(before, children[start..end], children_of(node))
    and change.is_made(group(before, children, start, end), now.subtree_of(node))
    and (has_new_winners or is_hidden(tree, change.offer(), now.subtree_of(node)))
}

proof fn child_is_edited(
  alone: EditedChild,
  before: Layout,
  opened: Layout,
  now: Layout,
  tree: Tree,
  children: List<Child>,
  taken: Node,
  change: Edit,
) {
  require is_sound_node(before, tree, :branch(children))
  require alone.end == alone.start + 1,
    belongs_in(tree, change.offer(), children, alone.start, alone.end)
  require opened.has_taken_out(before, children[alone.start].page, taken)
  require is_edited(opened, now, tree, taken, alone.node, change, alone.has_new_winners)
  claim stands_for(alone, before, now, tree, children, change)

  child = children[alone.start]
  prove has_same_offers(group(before, children, alone.start, alone.end), opened.subtree_of(taken))
  prove now.keeps(before, [child], children_of(alone.node))
}

proof fn sibling_is_joined(
  alone: EditedChild,
  pair: EditedChild,
  beside: Int,
  sibling: Node,
  before: Layout,
  edited: Layout,
  now: Layout,
  tree: Tree,
  children: List<Child>,
  change: Edit,
) {
  require is_sound_node(before, tree, :branch(children))
  require alone.end == alone.start + 1, stands_for(alone, before, edited, tree, children, change)
  require 0 <= beside < children.size, now.has_taken_out(edited, children[beside].page, sibling)
  require pair.has_new_winners == alone.has_new_winners, pair.end == pair.start + 2
  require if beside < alone.start {
    beside == pair.start and pair.end == alone.end and is_join_of(pair.node, sibling, alone.node)
  } else {
    beside == alone.end and pair.start == alone.start and is_join_of(pair.node, alone.node, sibling)
  }

  claim stands_for(pair, before, now, tree, children, change)

  (child, other) = (children[alone.start], children[beside])
  row = before.row(children)
  (ours, theirs) = (now.subtree_of(alone.node), now.subtree_of(sibling))
  pages_differ(before, tree, children)
  prove children[alone.start..alone.end] == [child]
  prove before.is_held(other.page) and not refers_to([child], other.page)
  prove theirs == row[beside] and ours == edited.subtree_of(alone.node)
  prove change.is_made(row[alone.start], ours)
  prove is_detached(now, tree, sibling) and is_detached(now, tree, alone.node)
  prove not theirs.has(change.offer())
  if beside < alone.start {
    prove children[pair.start..pair.end] == [other, child]
    prove is_all_before(tree, theirs, ours)
    join_is_in_order(now, tree, pair.node, sibling, alone.node)
  } else {
    prove children[pair.start..pair.end] == [child, other]
    prove is_all_before(tree, ours, theirs)
    join_is_in_order(now, tree, pair.node, alone.node, sibling)
  }

  prove every offer: Offer {
    group(before, children, pair.start, pair.end).has(offer)
      == (row[alone.start].has(offer) or theirs.has(offer))
  }

  prove change.is_made(group(before, children, pair.start, pair.end), now.subtree_of(pair.node))
  prove belongs_in(tree, change.offer(), children, pair.start, pair.end)
  prove now.keeps(before, children[pair.start..pair.end], children_of(pair.node))
  prove pair.has_new_winners or is_hidden(tree, change.offer(), now.subtree_of(pair.node))
}
