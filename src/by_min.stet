// Finds the winner among the offers that have limits.
//
// Their tree records no crossovers, so this compares every offer whose min isn't above the cargo.
part proofs/by_min

import ./offer { Offer, better, cheapest, is_preferred, is_taken }
import ./page { Child, Mismatch, Node, PageNumber, max_height }
import ./pager { Pager }
import ./subtree { Subtree }
import ./tonnage { Point }
import ./tree { Tree }

pub fn winner(edit pages: Pager, tree: Tree, point: Point) -> Offer? {
  spec layout = (old pages).layout
  claim pages.has_only_read(old pages)
  claim if succeeds and pages.is_as_expected and tree is :by_min(_) and tree.is_sound_in(layout) {
    tree.contents(layout).is_won_by(result, point)
  }

  var seen = Set<PageNumber>()
  winner_below(edit pages, edit seen, tree, pages.node(tree.root()).value, point)
}

fn winner_below(
  edit pages: Pager,
  edit seen: Set<PageNumber>,
  tree: Tree,
  node: Node,
  point: Point,
) -> Offer? {
  max_depth max_height
  spec layout = (old pages).layout
  spec is_sound = tree is :by_min(_) and layout.is_sound_below(node, tree)
  claim pages.has_only_read(old pages)
  claim if succeeds and pages.is_as_expected and is_sound {
    layout.subtree_of(node).is_won_by(result, point)
  }

  match node {
    :leaf(offers) => cheapest(offers.filter(offer => offer.takes(point)), point)
    :branch(children) => {
      var best: Offer? = none
      spec row = layout.row(children)
      for done, child in children {
        invariant pages.has_only_read(old pages)
        invariant if pages.is_as_expected and is_sound { is_best_of(best, row, done, point) }

        if point.is_before(child.first.start()) {
          proof if is_sound { later_children_need_more(tree, children, row, done, point) }
          break
        }

        // Damaged branches that shared their pages would multiply the work at each level.
        if seen.has(child.page) { fail Mismatch {} }
        seen.add(child.page)
        rival = winner_below(edit pages, edit seen, tree, pages.child(child).value, point)
        best = better(best, rival, point)
      }

      best
    }
  }
}
