// Why splitting, joining and storing nodes keeps their offers, in order.
part of tree

// It's sound, except perhaps for its own crossovers.
spec fn is_ordered(whole: Subtree, tree: Tree) -> Bool {
  match whole.node {
    :leaf(offers) => subtree.is_in_order(tree, offers)
    :branch(children) => is_sound_row(tree, children, whole.below)
  }
}

// The node is in no page, and so no page refers to its children.
spec fn is_detached(now: Layout, tree: Tree, node: Node) -> Bool {
  now.are_loose(children_of(node)) and is_ordered(now.subtree_of(node), tree)
}

spec fn has_same_offers(a: Subtree, b: Subtree) -> Bool {
  every offer: Offer { a.has(offer) == b.has(offer) }
}

spec fn have_same_pages(a: [Child], b: [Child]) -> Bool {
  a.size == b.size and every k in 0..a.size { a[k].page == b[k].page }
}

spec fn are_apart(a: [Child], b: [Child]) -> Bool {
  every child in a { not refers_to(b, child.page) }
}

spec fn are_open(now: Layout, replaced: [Child]) -> Bool {
  replaced.size <= 2
    and (replaced.size < 2 or replaced[0].page != replaced[1].page)
    and every child in replaced { now.slot(child.page).role is :open }
}

spec fn any_has(row: [Subtree], offer: Offer) -> Bool {
  any lower in row { lower.has(offer) }
}

// These new children have exactly the offers of `whole`.
spec fn is_stored(now: Layout, tree: Tree, stored: [Child], whole: Subtree) -> Bool {
  now.are_loose(stored)
    and is_sound_row(tree, stored, now.row(stored))
    and every offer: Offer { any_has(now.row(stored), offer) == whole.has(offer) }
}

spec fn is_join_of(whole: Node, left: Node, right: Node) -> Bool {
  match (whole, left, right) {
    (:leaf(all), :leaf(first), :leaf(second)) => all == first + second
    (:branch(all), :branch(first), :branch(second)) => all == first + second
    else => false
  }
}

spec fn is_all_before(tree: Tree, earlier: Subtree, later: Subtree) -> Bool {
  every offer: Offer { not later.has(offer) or earlier.is_before(tree, offer) }
}

proof fn joining_keeps_offers(now: Layout, whole: Node, left: Node, right: Node) {
  require is_join_of(whole, left, right)
  claim children_of(whole) == children_of(left) + children_of(right)
  claim now.subtree_of(whole).below == now.subtree_of(left).below + now.subtree_of(right).below
  claim every offer: Offer {
    now.subtree_of(whole).has(offer)
      == (now.subtree_of(left).has(offer) or now.subtree_of(right).has(offer))
  }
}

// Two children of a row can't share a page, since they have different offers.
proof fn pages_differ(now: Layout, tree: Tree, children: [Child]) {
  require is_row(tree, children, now.row(children))
  claim every k in 0..children.size {
    every i in 0..k { children[i].page != children[k].page }
  }
}

proof fn slice_is_row(tree: Tree, children: [Child], row: [Subtree], start: Int, end: Int) {
  require is_sound_row(tree, children, row), 0 <= start < end <= children.size
  claim is_sound_row(tree, children[start..end], row[start..end])
}

proof fn halves_are_in_order(now: Layout, tree: Tree, whole: Node, left: Node, right: Node) {
  require is_detached(now, tree, whole), is_join_of(whole, left, right)
  require left.entry_count() > 0, right.entry_count() > 0
  claim is_detached(now, tree, left) and is_detached(now, tree, right)
  claim children_of(whole) == children_of(left) + children_of(right)
  claim are_apart(children_of(left), children_of(right))
  claim is_all_before(tree, now.subtree_of(left), now.subtree_of(right))
  claim every offer: Offer {
    now.subtree_of(whole).has(offer)
      == (now.subtree_of(left).has(offer) or now.subtree_of(right).has(offer))
  }

  middle = left.entry_count()
  if whole is :leaf(offers) {
    prove left is :leaf(first) and first == offers[..middle]
    prove right is :leaf(second) and second == offers[middle..]
  }

  if whole is :branch(children) {
    row = now.row(children)
    prove children_of(left) == children[..middle] and children_of(right) == children[middle..]
    prove now.row(children_of(left)) == row[..middle]
      and now.row(children_of(right)) == row[middle..]
    slice_is_row(tree, children, row, middle, children.size)
  }
}

proof fn rows_join(tree: Tree, a: [Child], a_row: [Subtree], b: [Child], b_row: [Subtree]) {
  require is_row(tree, a, a_row), is_row(tree, b, b_row)
  require every lower in a_row {
    every child in b { lower.is_before(tree, child.first) }
  }

  claim is_row(tree, a + b, a_row + b_row)
}

proof fn join_is_in_order(now: Layout, tree: Tree, whole: Node, left: Node, right: Node) {
  require is_detached(now, tree, left),
    is_detached(now, tree, right),
    is_join_of(whole, left, right)
  require is_all_before(tree, now.subtree_of(left), now.subtree_of(right))
  claim is_detached(now, tree, whole)
  claim children_of(whole) == children_of(left) + children_of(right)
  claim every offer: Offer {
    now.subtree_of(whole).has(offer)
      == (now.subtree_of(left).has(offer) or now.subtree_of(right).has(offer))
  }

  joining_keeps_offers(now, whole, left, right)
  if left is :leaf(first) and right is :leaf(second) {
    prove every offer in first { now.subtree_of(left).has(offer) }
    prove every offer in second { now.subtree_of(right).has(offer) }
  }

  if left is :branch(first) and right is :branch(second) {
    rows_join(tree, first, now.row(first), second, now.row(second))
  }
}
