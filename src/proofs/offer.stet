// Numbers the offers in order of preference, so that proofs can compare them without multiplying.
part of offer

// The lower rank is preferred. Its digits, in base 2^63, are the things that `is_preferred`
// compares.
pub spec fn rank(offer: Offer, point: Point) -> Int {
  opaque
  rate = if point.is_just_above { offer.rate.units } else { 0 }
  (exact_cost(offer, point.tons) * (1 << 63) + rate) * (1 << 63) + offer.number
}

pub proof fn ranks_are_in_order(offer: Offer, rival: Offer, point: Point) {
  about is_preferred(offer, rival, point)
  claim is_preferred(offer, rival, point) == (rank(offer, point) < rank(rival, point))
}

// An offer that's ahead of one whose rate is no lower stays ahead as the cargo grows.
pub proof fn stays_ahead(offer: Offer, rival: Offer, point: Point, later: Point) {
  require offer.rate <= rival.rate, position(point) <= position(later)
  require rank(offer, point) < rank(rival, point)
  claim rank(offer, later) < rank(rival, later)

  prove is_preferred(offer, rival, point) and not precedes(later, point)

  start = offer.overtakes(rival)
  prove start is some(crossover) and not precedes(later, crossover)
  prove is_preferred(offer, rival, later)
}
