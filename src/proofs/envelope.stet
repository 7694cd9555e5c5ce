// Why merging stretches is right.
part of envelope

// These stretches cover just the points before `end`.
spec fn cover_up_to(found: [Stretch], end: Point?) -> Bool {
  spec done = Span { start: tonnage.zero, end }
  are_in_order(found)
    and (if found.last() is some(last) { last.span.end == end } else { end == tonnage.zero })
    and every point: Point {
      done.has(point) == any stretch in found { stretch.span.has(point) }
    }
}

// All that `merged` has done when it gets to `end`.
spec fn is_merged(found: [Stretch], first: [Stretch], second: [Stretch], end: Point?) -> Bool {
  cover_up_to(found, end) and neighbors_differ(found) and choose_from(found, first, second)
}

pub spec fn is_at(found: [Stretch], k: Int, point: Point) -> Bool {
  0 <= k < found.size and found[k].span.has(point)
}

pub proof fn first_has_zero(found: [Stretch]) {
  require cover_all(found)
  claim is_at(found, 0, tonnage.zero)
}

// Where one stretch ends, the next one starts.
proof fn next_has_the_end(found: [Stretch], k: Int, end: Point) {
  require cover_all(found), 0 <= k < found.size
  require found[k].span.end is some(own) and position(own) == position(end)
  claim is_at(found, k + 1, end)

  prove any stretch in found { stretch.span.has(end) }
}

spec fn is_extended(found: [Stretch], was: [Stretch], next: Stretch) -> Bool {
  if was.last() is some(last) and last.winner == next.winner {
    found == was.with_item_at(was.size - 1, Stretch {
      ..last,
      span: Span { ..last.span, end: next.span.end },
    })
  } else {
    found == was + [next]
  }
}

proof fn merging_goes_on(
  found: [Stretch],
  was: [Stretch],
  next: Stretch,
  first: [Stretch],
  second: [Stretch],
) {
  require is_merged(was, first, second, next.span.start), is_extended(found, was, next)
  require next.span.has(next.span.start)
  require every point: Point {
    not next.span.has(point) or is_chosen_at(next.winner, first, second, point)
  }

  claim is_merged(found, first, second, next.span.end)

  prove every k in 0..was.size { was[k].span.ends_before(next.span) }
  prove are_in_order(found)
  prove every point: Point {
    (any stretch in found { stretch.span.has(point) })
      == (next.span.has(point) or any stretch in was { stretch.span.has(point) })
  }
}

// The better of two groups' winners is the winner among both.
pub proof fn merged_name_winners(
  found: [Stretch],
  first: [Stretch],
  second: [Stretch],
  ours: Subtree,
  theirs: Subtree,
  whole: Subtree,
) {
  require choose_from(found, first, second), name_winners(first, ours), name_winners(second, theirs)
  require every offer: Offer { whole.has(offer) == (ours.has(offer) or theirs.has(offer)) }
  claim name_winners(found, whole)
}

// Where no offer has limits, the leaders are the winners.
pub proof fn leaders_are_winners(found: [Stretch], index: Subtree, whole: Subtree) {
  require stretches.are_stretches_of(found, index, all_cargoes)
  require every offer: Offer {
    whole.has(offer) == index.has(offer) and not (whole.has(offer) and offer.has_limits())
  }

  claim name_winners(found, whole)
  claim found.is_empty() == every offer: Offer { not whole.has(offer) }
  claim found.is_empty() or cover_all(found)
}
