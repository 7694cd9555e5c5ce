// Why a branch is sound again once its edited children are replaced.
part of tree

// The edited node has been stored as these children.
spec fn is_stored_for(
  edited: EditedChild,
  before: Layout,
  taken: Layout,
  now: Layout,
  tree: Tree,
  was: List<Child>,
  stored: [Child],
  change: Edit,
) -> Bool {
  is_sound_node(before, tree, :branch(was))
    and stands_for(edited, before, taken, tree, was, change)
    and is_stored(now, tree, stored, taken.subtree_of(edited.node))
    and now.keeps(taken, was[edited.start..edited.end] + children_of(edited.node), stored)
}

// All that `is_edited` says, but for the branch's own crossovers.
spec fn is_replaced(
  before: Layout,
  now: Layout,
  tree: Tree,
  was: List<Child>,
  children: List<Child>,
  change: Edit,
  has_new_winners: Bool,
) -> Bool {
  is_detached(now, tree, :branch(children))
    and change.is_made(before.subtree_of(:branch(was)), now.subtree_of(:branch(children)))
    and now.keeps(before, was, children)
    and (has_new_winners or is_hidden(tree, change.offer(), now.subtree_of(:branch(children))))
}

spec fn is_only_within(offer: Offer, row: [Subtree], start: Int, end: Int) -> Bool {
  every k in 0..row.size { start <= k < end or not row[k].has(offer) }
}

proof fn other_children_lack_it(
  tree: Tree,
  children: [Child],
  row: [Subtree],
  start: Int,
  end: Int,
  offer: Offer,
) {
  require is_row(tree, children, row), belongs_in(tree, offer, children, start, end)
  claim every k in 0..start { row[k].is_before(tree, offer) }
  claim every k in end..children.size { tree.is_before(offer, children[k].first) }
  claim is_only_within(offer, row, start, end)
}

// The new children have no offer but the old ones' and the one that belongs among them.
proof fn row_is_spliced(
  tree: Tree,
  was: [Child],
  row: [Subtree],
  start: Int,
  end: Int,
  new: [Child],
  new_row: [Subtree],
  offer: Offer,
) {
  require is_sound_row(tree, was, row), is_sound_row(tree, new, new_row)
  require belongs_in(tree, offer, was, start, end)
  require every other: Offer {
    other == offer or not any_has(new_row, other) or any k in start..end { row[k].has(other) }
  }

  claim is_sound_row(tree, was[..start] + new + was[end..], row[..start] + new_row + row[end..])

  prove every i in 0..new.size {
    every k in end..was.size { new_row[i].is_before(tree, was[k].first) }
  }
}

proof fn other_pages_are_kept(
  edited: EditedChild,
  before: Layout,
  taken: Layout,
  now: Layout,
  tree: Tree,
  was: List<Child>,
  stored: [Child],
  children: List<Child>,
  change: Edit,
) {
  require is_stored_for(edited, before, taken, now, tree, was, stored, change)
  require children == was[..edited.start] + stored + was[edited.end..]
  claim now.row(children)
    == before.row(was)[..edited.start] + now.row(stored) + before.row(was)[edited.end..]
  claim now.are_loose(children) and now.keeps(before, was, children)

  (start, end) = (edited.start, edited.end)
  pages_differ(before, tree, was)
  prove every k in 0..was.size {
    start <= k < end or now.slot(was[k].page) == before.slot(was[k].page)
  }
}

proof fn has_splits(a: [Subtree], b: [Subtree], c: [Subtree]) {
  claim every offer: Offer {
    any_has(a + b + c, offer) == (any_has(a, offer) or any_has(b, offer) or any_has(c, offer))
  }
}

proof fn children_are_replaced(
  edited: EditedChild,
  before: Layout,
  taken: Layout,
  now: Layout,
  tree: Tree,
  was: List<Child>,
  stored: [Child],
  children: List<Child>,
  change: Edit,
) {
  require is_stored_for(edited, before, taken, now, tree, was, stored, change)
  require children == was[..edited.start] + stored + was[edited.end..]
  claim now.row(children)
    == before.row(was)[..edited.start] + now.row(stored) + before.row(was)[edited.end..]
  claim is_replaced(before, now, tree, was, children, change, edited.has_new_winners)
  claim is_only_within(change.offer(), before.row(was), edited.start, edited.end)
  claim is_only_within(change.offer(), now.row(children), edited.start, edited.start + stored.size)

  (start, end) = (edited.start, edited.end)
  (row, new_row) = (before.row(was), now.row(stored))
  other_pages_are_kept(edited, before, taken, now, tree, was, stored, children, change)
  other_children_lack_it(tree, was, row, start, end, change.offer())
  prove before.row(was[start..end]) == row[start..end]
  prove every other: Offer {
    other == change.offer() or any_has(new_row, other) == any_has(row[start..end], other)
  }

  row_is_spliced(tree, was, row, start, end, stored, new_row, change.offer())
  has_splits(row[..start], new_row, row[end..])

  prove every offer: Offer {
    now.subtree_of(:branch(children)).has(offer) == any_has(now.row(children), offer)
  }

  prove change.is_made(before.subtree_of(:branch(was)), now.subtree_of(:branch(children)))
}

proof fn hidden_offer_changes_no_winner(was: Subtree, now: Subtree, change: Edit) {
  require change.is_made(was, now), is_hidden(:by_rate, change.offer(), now)
  claim every point: Point { was.best_rank(point) == now.best_rank(point) }
}

proof fn same_winners_keep_crossovers(
  was: [Child],
  row: [Subtree],
  children: [Child],
  new_row: [Subtree],
) {
  require has_true_crossovers(was, row), children.size == was.size, new_row.size == was.size
  require every k in 0..was.size { children[k].leads_from == was[k].leads_from }
  require every k in 0..was.size {
    every point: Point { new_row[k].best_rank(point) == row[k].best_rank(point) }
  }

  claim has_true_crossovers(children, new_row)
}

// One child changed, and has the same winners as it had.
proof fn crossovers_stand(
  edited: EditedChild,
  before: Layout,
  taken: Layout,
  now: Layout,
  tree: Tree,
  was: List<Child>,
  stored: [Child],
  children: List<Child>,
  change: Edit,
) {
  require is_stored_for(edited, before, taken, now, tree, was, stored, change)
  require edited.end == edited.start + 1, not edited.has_new_winners
  require stored.size == 1, stored[0].page == was[edited.start].page
  require children
    == was.with_item_at(edited.start, Child { ..was[edited.start], first: stored[0].first })
  claim is_edited(before, now, tree, :branch(was), :branch(children), change, false)

  at = edited.start
  kept = [children[at]]
  prove now.row(kept) == now.row(stored)
  prove children == was[..at] + kept + was[at + 1..]
  children_are_replaced(edited, before, taken, now, tree, was, kept, children, change)
  if tree.has_crossovers() {
    (row, new_row) = (before.row(was), now.row(children))
    hidden_offer_changes_no_winner(row[at], new_row[at], change)
    same_winners_keep_crossovers(was, row, children, new_row)
  }
}

proof fn later_crossovers_move(
  was: [Child],
  row: [Subtree],
  end: Int,
  children: [Child],
  new_row: [Subtree],
  new_end: Int,
) {
  require has_true_crossovers(was, row), 0 <= end <= was.size
  require 0 <= new_end <= children.size, new_row.size == children.size
  require children[new_end..] == was[end..], new_row[new_end..] == row[end..]
  claim has_true_crossovers_in(children, new_row, new_end, children.size)

  shift = new_end - end
  prove every k in new_end..children.size {
    children[k] == was[k - shift] and new_row[k] == row[k - shift]
  }
}

proof fn earlier_crossovers_stand(
  was: [Child],
  row: [Subtree],
  children: [Child],
  new_row: [Subtree],
  last: Int,
) {
  require has_true_crossovers(was, row), new_row.size == children.size
  require 0 <= last < was.size, last < children.size, was[last].leads_from is not none
  require every k in 0..last + 1 { children[k] == was[k] and new_row[k] == row[k] }
  claim has_true_crossovers_in(children, new_row, 0, last + 1)
  claim any k in 0..last + 1 { has_started(children[k], tonnage.zero) }

  prove has_true_crossovers_in(was, row, 0, last + 1)
}

proof fn branch_is_repairable(
  edited: EditedChild,
  before: Layout,
  taken: Layout,
  now: Layout,
  tree: Tree,
  was: List<Child>,
  stored: [Child],
  children: List<Child>,
  change: Edit,
) {
  require is_stored_for(edited, before, taken, now, tree, was, stored, change)
  require children == was[..edited.start] + stored + was[edited.end..]

  spec new_end = edited.start + stored.size
  claim is_replaced(before, now, tree, was, children, change, edited.has_new_winners)
  claim is_only_within(change.offer(), before.row(was), edited.start, edited.end)
  claim is_only_within(change.offer(), now.row(children), edited.start, new_end)
  claim not tree.has_crossovers()
    or crossovers.is_repairable(children, now.row(children), edited.start, new_end)

  children_are_replaced(edited, before, taken, now, tree, was, stored, children, change)
  if tree.has_crossovers() {
    (row, new_row) = (before.row(was), now.row(children))
    later_crossovers_move(was, row, edited.end, children, new_row, new_end)
    prove every last in 0..edited.start {
      if children[last].leads_from is not none {
        has_true_crossovers_in(children, new_row, 0, last + 1)
          and any k in 0..last + 1 { has_started(children[k], tonnage.zero) }
      }
    } by {
      earlier_crossovers_stand(was, row, children, new_row, last)
    }
  }
}

spec fn are_hidden(children: [Child], start: Int, end: Int) -> Bool {
  0 <= start and end <= children.size and every k in start..end { children[k].leads_from is none }
}

proof fn some_child_leads(children: [Child], point: Point) {
  require any child in children { has_started(child, point) }
  decreases children.size
  claim any k in 0..children.size {
    has_started(children[k], point)
      and every m in k + 1..children.size { not has_started(children[m], point) }
  }

  if not has_started(children[children.size - 1], point) {
    some_child_leads(children[..children.size - 1], point)
  }
}

proof fn hidden_children_hide_their_offers(
  branch: Subtree,
  children: [Child],
  start: Int,
  end: Int,
  offer: Offer,
) {
  require branch.node is :branch(own) and own == children, branch.is_sound(:by_rate)
  require are_hidden(children, start, end),
    branch.has(offer),
    is_only_within(offer, branch.below, start, end)
  claim is_hidden(:by_rate, offer, branch)

  prove every point: Point {
    any rival: Offer {
      branch.has(rival) and rival != offer and rank(rival, point) <= rank(offer, point)
    }
  } by {
    some_child_leads(children, point)
    prove every k in 0..children.size {
      if has_started(children[k], point)
          and every m in k + 1..children.size { not has_started(children[m], point) } {
        branch.has(branch.below[k].best(point))
          and branch.below[k].best(point) != offer
          and branch.below[k].best_rank(point) <= rank(offer, point)
      }
    } by {
      subtree.leader_has_the_winner(branch, children, k, point)
    }
  }
}

proof fn branch_is_repaired(
  before: Layout,
  now: Layout,
  tree: Tree,
  was: List<Child>,
  unrepaired: List<Child>,
  children: List<Child>,
  start: Int,
  end: Int,
  new_end: Int,
  change: Edit,
  has_new_winners: Bool,
) {
  require is_sound_node(before, tree, :branch(was))
  require is_replaced(before, now, tree, was, unrepaired, change, has_new_winners)
  require is_only_within(change.offer(), before.row(was), start, end)
  require is_only_within(change.offer(), now.row(unrepaired), start, new_end)
  require have_same_pages(children, unrepaired),
    every k in 0..children.size { children[k].first == unrepaired[k].first }
  require not tree.has_crossovers() or has_true_crossovers(children, now.row(unrepaired))
  claim is_edited(
    before,
    now,
    tree,
    :branch(was),
    :branch(children),
    change,
    has_new_winners and not (are_hidden(was, start, end) and are_hidden(children, start, new_end)),
  )

  (earlier, later) = (before.subtree_of(:branch(was)), now.subtree_of(:branch(children)))
  prove now.row(children) == now.row(unrepaired)
  prove has_same_offers(later, now.subtree_of(:branch(unrepaired)))
  prove later.is_sound(tree) and change.is_made(earlier, later)
  if tree.has_crossovers()
      and are_hidden(was, start, end)
      and are_hidden(children, start, new_end) {
    if change is :insert(offer) {
      hidden_children_hide_their_offers(later, children, start, new_end, offer)
    }

    if change is :remove(offer) {
      hidden_children_hide_their_offers(earlier, was, start, end, offer)
    }

    prove is_hidden(tree, change.offer(), later)
  }
}
