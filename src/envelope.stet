// Works out who wins where among offers that may have limits.
//
// Such an offer can win many stretches, and the lead can pass back to a higher rate, so a branch
// has no room to record where it does. The stretches of each half of the offers are found instead,
// and then merged.
part proofs/envelope

import ./offer { Offer, is_better_of }
import ./page { Mismatch }
import ./stretches { Span, Stretch, all_cargoes }
import ./subtree { Subtree }
import ./tonnage { Point, position }

// These are a book's stretches. It has none if it has no offers.
pub spec fn are_all_stretches_of(found: [Stretch], whole: Subtree) -> Bool {
  if every offer: Offer { not whole.has(offer) } { return found.is_empty() }
  cover_all(found)
    and name_winners(found, whole)
    and (neighbors_differ(found)
      or every offer: Offer { not (whole.has(offer) and offer.has_limits()) })
}

// Every point is in exactly one of the stretches. They're in order, and none is empty.
pub spec fn cover_all(found: [Stretch]) -> Bool {
  are_in_order(found) and every point: Point {
    any stretch in found { stretch.span.has(point) }
  }
}

pub spec fn are_in_order(found: [Stretch]) -> Bool {
  (every stretch in found { stretch.span.has(stretch.span.start) }) and every k in 0..found.size {
    every i in 0..k { found[i].span.ends_before(found[k].span) }
  }
}

// Each names the offer that wins all through it, or none if no offer takes any of it.
pub spec fn name_winners(found: [Stretch], whole: Subtree) -> Bool {
  every stretch in found {
    every point: Point {
      not stretch.span.has(point) or whole.is_won_by(stretch.winner, point)
    }
  }
}

pub spec fn neighbors_differ(found: [Stretch]) -> Bool {
  every k in 1..found.size { found[k - 1].winner != found[k].winner }
}

// The offers may be in any order.
pub fn among(offers: [Offer]) -> List<Stretch> {
  claim if succeeds { cover_all(result) and neighbors_differ(result) }
  claim if succeeds {
    name_winners(result, Subtree { node: :leaf(offers), below: [] })
  }

  match offers {
    [] => [Stretch { span: all_cargoes, winner: none }]
    [only] => alone(only)
    else => merged(among(offers[..offers.size / 2]), among(offers[offers.size / 2..]))
  }
}

fn alone(offer: Offer) -> List<Stretch> {
  claim cover_all(result) and neighbors_differ(result)
  claim name_winners(result, Subtree { node: :leaf([offer]), below: [] })

  span = Span { start: offer.start(), end: offer.end() }
  var found = List<Stretch>()
  if tonnage.zero.is_before(span.start) {
    found.push(Stretch { span: Span { start: tonnage.zero, end: span.start }, winner: none })
  }

  found.push(Stretch { span, winner: offer })
  if span.end is some(start) {
    found.push(Stretch { span: Span { start, end: none }, winner: none })
  }

  found
}

// Takes the stretches of two groups of offers, and returns those of all of them together.
pub fn merged(first: [Stretch], second: [Stretch]) -> List<Stretch> {
  claim if succeeds and cover_all(first) and cover_all(second) {
    cover_all(result) and neighbors_differ(result) and choose_from(result, first, second)
  }

  spec are_whole = cover_all(first) and cover_all(second)
  proof if are_whole {
    first_has_zero(first)
    first_has_zero(second)
  }

  var found = List<Stretch>(), start = tonnage.zero, in_first: Size = 0, in_second: Size = 0
  loop {
    invariant if are_whole {
      is_at(first, in_first, start) and is_at(second, in_second, start)
    }

    invariant if are_whole { is_merged(found, first, second, start) }

    // Stretches that were read from damaged pages may stop short.
    ours = first.get(in_first) else fail Mismatch {}
    theirs = second.get(in_second) else fail Mismatch {}
    (winner, overtaken) = duel(ours.winner, theirs.winner, start)
    end = tonnage.earlier(overtaken, tonnage.earlier(ours.span.end, theirs.span.end))
    next = Stretch { span: Span { start, end }, winner }
    spec (was, added) = (found, next)
    extend(edit found, next)
    proof if are_whole { merging_goes_on(found, was, added, first, second) }

    start = end else return found
    proof if are_whole and ours.span.is_over_at(start) { next_has_the_end(first, in_first, start) }
    proof if are_whole and theirs.span.is_over_at(start) {
      next_has_the_end(second, in_second, start)
    }

    if ours.span.is_over_at(start) { in_first += 1 }
    if theirs.span.is_over_at(start) { in_second += 1 }
  }
}

// At every point, the winner is the better of the two groups' winners.
pub spec fn choose_from(found: [Stretch], first: [Stretch], second: [Stretch]) -> Bool {
  every stretch in found {
    every point: Point {
      if stretch.span.has(point) { is_chosen_at(stretch.winner, first, second, point) }
    }
  }
}

pub spec fn is_chosen_at(
  winner: Offer?,
  first: [Stretch],
  second: [Stretch],
  point: Point,
) -> Bool {
  any ours in first {
    any theirs in second {
      ours.span.has(point)
        and theirs.span.has(point)
        and is_better_of(winner, ours.winner, theirs.winner, point)
    }
  }
}

// Returns the better of two offers at a point, and the later point at which the other overtakes it.
fn duel(ours: Offer?, theirs: Offer?, start: Point) -> (Offer?, Point?) {
  spec span = Span { start, end: result.1 }
  claim span.has(start)
  claim every point: Point {
    not span.has(point) or is_better_of(result.0, ours, theirs, point)
  }

  a = ours else return (theirs, none)
  b = theirs else return (ours, none)
  (steep, flat) = if a.rate >= b.rate { (a, b) } else { (b, a) }
  crossover = flat.overtakes(steep) else return (steep, none)
  if start.is_before(crossover) { (steep, crossover) } else { (flat, none) }
}

// Adds the next stretch, or lengthens the last one if it has the same winner.
fn extend(edit found: List<Stretch>, take next: Stretch) {
  claim is_extended(found, old found, next)

  if edit found.last() is some(last) and last.winner == next.winner {
    last.span.end = next.span.end
  } else {
    found.push(next)
  }
}
