// What a tree of offers means, and when it's sound. Only claims use this module.
part proofs/subtree

import ./offer { Offer, is_preferred, is_taken, rank }
import ./page { Child, Node }
import ./tonnage { Point, position }
import ./tree { Tree }

// A node with all that's below it. A branch has one Subtree for each of its children.
pub spec data Subtree { node: Node, below: List<Subtree> }

pub spec fn Subtree.has(self, offer: Offer) -> Bool {
  match @node {
    :leaf(offers) => offers.has(offer)
    :branch(_) => any lower in @below { lower.has(offer) }
  }
}

// The offers of both. It's no tree that a book could have, so only ask what it has and who wins.
pub spec fn Subtree.with_offers_of(self, other: Subtree) -> Subtree {
  opaque

  claim every offer: Offer { result.has(offer) == (@has(offer) or other.has(offer)) }

  Subtree { node: :branch([]), below: [self, other] }
}

// This is the offer that comparing every one that takes the cargo would find, or none if none does.
pub spec fn Subtree.is_won_by(self, winner: Offer?, point: Point) -> Bool {
  found = winner else return every offer: Offer { not (@has(offer) and is_taken(offer, point)) }
  @has(found) and is_taken(found, point) and every rival: Offer {
    not (@has(rival) and is_taken(rival, point) and is_preferred(rival, found, point))
  }
}

// The same, but with no regard to limits. Crossovers go by this, so they're kept only among offers
// that have none.
pub spec fn Subtree.is_led_by(self, winner: Offer?, point: Point) -> Bool {
  found = winner else return every offer: Offer { not @has(offer) }
  @has(found) and every rival: Offer { not (@has(rival) and is_preferred(rival, found, point)) }
}

// Its offers are in the tree's order, and all that its branches record is true.
pub spec fn Subtree.is_sound(self, tree: Tree) -> Bool {
  match @node {
    :leaf(offers) => is_in_order(tree, offers)
    :branch(children) => {
      (every lower in @below { lower.is_sound(tree) })
        and children.size > 0
        and is_row(tree, children, @below)
        and (not tree.has_crossovers() or has_true_crossovers(children, @below))
    }
  }
}

pub spec fn is_in_order(tree: Tree, offers: [Offer]) -> Bool {
  every k in 0..offers.size {
    every i in 0..k { tree.is_before(offers[i], offers[k]) }
  }
}

// Each child records its first offer, which comes after all the offers of the earlier children.
pub spec fn is_row(tree: Tree, children: [Child], row: [Subtree]) -> Bool {
  children.size == row.size
    and (every k in 0..row.size { row[k].starts_with(tree, children[k].first) })
    and (every k in 0..row.size {
      every i in 0..k { row[i].is_before(tree, children[k].first) }
    })
}

pub spec fn is_sound_row(tree: Tree, children: [Child], row: [Subtree]) -> Bool {
  children.size > 0 and is_row(tree, children, row) and every lower in row { lower.is_sound(tree) }
}

pub spec fn Subtree.starts_with(self, tree: Tree, first: Offer) -> Bool {
  @has(first) and every offer: Offer { not (@has(offer) and tree.is_before(offer, first)) }
}

pub spec fn Subtree.is_before(self, tree: Tree, later: Offer) -> Bool {
  every offer: Offer { not @has(offer) or tree.is_before(offer, later) }
}

// The recorded crossovers say exactly where the lead passes from one child to another.
pub spec fn has_true_crossovers(children: [Child], row: [Subtree]) -> Bool {
  (any child in children { has_started(child, tonnage.zero) })
    and has_true_crossovers_in(children, row, 0, children.size)
}

// Among the children in start..end, each leader starts after the earlier ones. From there on it's
// ahead of every earlier child, and no later child is ahead of it until a later leader has started.
pub spec fn has_true_crossovers_in(
  children: [Child],
  row: [Subtree],
  start: Int,
  end: Int,
) -> Bool {
  0 <= start and end <= children.size and children.size == row.size and every k in start..end {
    if children[k].leads_from is some(from) {
      (every i in start..k {
        if children[i].leads_from is some(earlier) { position(earlier) < position(from) }
      })
        and (every i in start..k {
          every point: Point {
            if position(from) <= position(point) { row[k].is_ahead_of(row[i], point) }
          }
        })
        and (every j in k + 1..end {
          every point: Point {
            if row[j].is_ahead_of(row[k], point) {
              any m in k + 1..end { has_started(children[m], point) }
            }
          }
        })
    }
  }
}

pub spec fn has_started(child: Child, point: Point) -> Bool {
  child.leads_from is some(start) and position(start) <= position(point)
}

pub spec fn Subtree.is_ahead_of(self, rival: Subtree, point: Point) -> Bool {
  @best_rank(point) < rival.best_rank(point)
}

pub spec fn Subtree.best_rank(self, point: Point) -> Int { rank(@best(point), point) }
