// Facts about subtrees that don't depend on any code.
part of subtree

// Its winner, or any offer at all if it's empty.
pub spec fn Subtree.best(self, point: Point) -> Offer {
  opaque

  claim every offer: Offer {
    if @has(offer) { @has(result) and rank(result, point) <= rank(offer, point) }
  }

  best_of(@offers(), point)
}

spec fn best_of(offers: [Offer], point: Point) -> Offer {
  claim offers.is_empty() or offers.has(result)
  claim every offer in offers { rank(result, point) <= rank(offer, point) }

  last = offers.last() else return Offer { number: 1, fixed: 0, rate: 0 }
  if offers.size == 1 { return last }
  earlier = best_of(offers[..offers.size - 1], point)
  if rank(last, point) < rank(earlier, point) { last } else { earlier }
}

spec fn Subtree.offers(self) -> [Offer] {
  claim every offer: Offer { result.has(offer) == @has(offer) }

  match @node {
    :leaf(offers) => offers
    :branch(_) => @below.flat_map(lower => lower.offers())
  }
}

// The last child to have started has the branch's winner.
pub proof fn leader_has_the_winner(branch: Subtree, children: [Child], k: Int, point: Point) {
  require branch.node is :branch(own) and own == children, branch.is_sound(:by_rate)
  require 0 <= k < children.size, has_started(children[k], point)
  require every m in k + 1..children.size { not has_started(children[m], point) }
  claim k < branch.below.size and branch.best_rank(point) == branch.below[k].best_rank(point)

  row = branch.below
  prove every i in 0..row.size { row[k].best_rank(point) <= row[i].best_rank(point) }
}
