// Why the search among offers with limits is right.
part of by_min

// It's the winner among the first `count` children.
spec fn is_best_of(best: Offer?, row: [Subtree], count: Int, point: Point) -> Bool {
  0 <= count <= row.size
    and (best is not some(found)
      or (is_taken(found, point) and any k in 0..count { row[k].has(found) }))
    and every k in 0..count {
      every rival: Offer {
        if row[k].has(rival) and is_taken(rival, point) {
          best is some(found) and not is_preferred(rival, found, point)
        }
      }
    }
}

// Once a child's first offer needs a larger cargo, so does every offer from there on.
proof fn later_children_need_more(
  tree: Tree,
  children: [Child],
  row: [Subtree],
  at: Int,
  point: Point,
) {
  require tree is :by_min(_), subtree.is_row(tree, children, row), 0 <= at < children.size
  require tonnage.precedes(point, children[at].first.start())
  claim every k in at..row.size {
    every offer: Offer { not (row[k].has(offer) and is_taken(offer, point)) }
  }
}
