// Why the crossovers are read and found correctly.
part of crossovers

// In a sound branch, each recorded lead's child has the winner all through its stretch.
pub proof fn recorded_leads_are_true(branch: Subtree, children: [Child], recorded: [Lead]) {
  require branch.node is :branch(own) and own == children, branch.is_sound(:by_rate)
  require are_recorded(recorded, children)
  claim recorded.size > 0 and position(recorded[0].start) == 0 and leads.are_rising(recorded)
  claim children.size == branch.below.size
  claim every k in 0..recorded.size {
    every point: Point {
      if covers(recorded, k, point) {
        branch.best_rank(point) == branch.below[recorded[k].entry].best_rank(point)
      }
    }
  } by {
    subtree.leader_has_the_winner(branch, children, recorded[k].entry, point)
  }
}

// `later` is ahead of `earlier` from this point on, and nowhere before it.
spec fn is_crossover(found: Point?, earlier: Subtree, later: Subtree) -> Bool {
  every point: Point {
    later.is_ahead_of(earlier, point)
      == (found is some(start) and position(start) <= position(point))
  }
}

spec fn is_sound_child(layout: Layout, child: Child) -> Bool {
  below = layout.slot(child.page).subtree
  layout.has_subtree(child.page) and below.is_sound(:by_rate) and below.has(child.first)
}

spec fn are_rivals(layout: Layout, left: Child, right: Child) -> Bool {
  is_sound_child(layout, left)
    and is_sound_child(layout, right)
    and rates_fall(layout.slot(left.page).subtree, layout.slot(right.page).subtree)
}

spec fn rates_fall(earlier: Subtree, later: Subtree) -> Bool {
  every a: Offer {
    every b: Offer { not (earlier.has(a) and later.has(b)) or b.rate <= a.rate }
  }
}

spec fn keeps_lead(earlier: Subtree, later: Subtree) -> Bool {
  every point: Point {
    every further: Point {
      if position(point) <= position(further) and later.is_ahead_of(earlier, point) {
        later.is_ahead_of(earlier, further)
      }
    }
  }
}

proof fn lead_is_kept(earlier: Subtree, later: Subtree) {
  require rates_fall(earlier, later)
  require any offer: Offer { earlier.has(offer) }, any offer: Offer { later.has(offer) }
  claim keeps_lead(earlier, later)

  prove every point: Point {
    every further: Point {
      if position(point) <= position(further) and later.is_ahead_of(earlier, point) {
        later.is_ahead_of(earlier, further)
      }
    }
  } by {
    offer.stays_ahead(later.best(point), earlier.best(further), point, further)
  }
}

// The child has the branch's winners over a stretch, and the crossover isn't outside that stretch.
spec fn is_narrowed(
  branch: Subtree,
  child: Subtree,
  end: Point?,
  earlier: Subtree,
  later: Subtree,
) -> Bool {
  (every offer: Offer { branch.has(offer) or not child.has(offer) })
    and (end is not some(limit) or later.is_ahead_of(earlier, limit))
    and any start: Point {
      (position(start) == 0 or not later.is_ahead_of(earlier, start))
        and branch.best_rank(start) == child.best_rank(start)
        and every point: Point {
          if position(start) <= position(point)
              and (end is not some(limit) or position(point) < position(limit)) {
            branch.best_rank(point) == child.best_rank(point)
          }
        }
    }
}

proof fn lead_narrows(
  branch: Subtree,
  children: [Child],
  recorded: [Lead],
  at: Int,
  earlier: Subtree,
  later: Subtree,
) {
  require branch.node is :branch(own) and own == children, branch.is_sound(:by_rate)
  require are_recorded(recorded, children), 0 <= at < recorded.size
  require at == 0 or not later.is_ahead_of(earlier, recorded[at].start)
  require at + 1 == recorded.size or later.is_ahead_of(earlier, recorded[at + 1].start)
  claim children.size == branch.below.size
  claim is_narrowed(
    branch,
    branch.below[recorded[at].entry],
    recorded.get(at + 1)?.start,
    earlier,
    later,
  )

  recorded_leads_are_true(branch, children, recorded)
}

// Two leaves cross at the first of their joint leads that belongs to the later leaf.
proof fn leaves_cross(
  earlier: Subtree,
  later: Subtree,
  offers: [Offer],
  split: Int,
  row: [Lead],
  at: Int,
) {
  require 0 < split < offers.size, leads.are_leads_among(row, offers)
  require earlier.node is :leaf(first) and first == offers[..split]
  require later.node is :leaf(second) and second == offers[split..]
  require 0 <= at <= row.size, at == row.size or row[at].entry >= split
  require every k in 0..at { row[k].entry < split }
  claim is_crossover(row.get(at)?.start, earlier, later)

  prove every i in 0..split { earlier.has(offers[i]) }
  prove every i in split..offers.size { later.has(offers[i]) }
  prove every point: Point {
    if at < row.size and position(row[at].start) <= position(point) {
      later.is_ahead_of(earlier, point)
    }
  } by {
    prove earlier.has(offers[0]) and earlier.has(earlier.best(point))
    prove every i in 0..split { offer.is_preferred(offers[row[at].entry], offers[i], point) }
  }

  prove every point: Point {
    if at == row.size or position(point) < position(row[at].start) {
      not later.is_ahead_of(earlier, point)
    }
  } by {
    leads.is_covered(row, at, point)
    prove later.has(offers[split]) and offers.has(later.best(point))
  }
}
