// Offers, and how two of them compare.
part proofs/offer

import ./numerals { spells }
import ./tonnage { Point, Positive, Tonnage, position, precedes }

pub type Money = Decimal(4)
pub type Amount = Money where it >= 0

// Offers are numbered as they arrive, so the earlier of two has the lower number.
pub type OfferNumber = Positive

// The least and the greatest cargo that an offer takes. Both are included.
pub data Limits { min: Tonnage? = none, max: Tonnage? = none } where is_range(min, max)

pub fn is_range(min: Tonnage?, max: Tonnage?) -> Bool {
  (some(least), some(greatest)) = (min, max) else return true
  not tonnage.at(greatest).is_before(tonnage.at(least))
}

// A min of zero is no min. Returns none if that leaves no limit, as for an offer without any.
pub fn Limits.without_zero_min(self) -> Frozen<Limits>? {
  claim result?.max == @max
  claim result?.min == if @min is some(min) and min.numerator > 0 { @min } else { none }
  claim (result is none) == (result?.min is none and result?.max is none)

  if @min is some(min) and min.numerator > 0 { return Frozen.of(self) }
  Frozen.of(Limits { max: try @max })
}

pub data Offer {
  number: OfferNumber,
  fixed: Amount,
  rate: Amount,
  limits: Frozen<Limits>? = none,  // Behind a pointer, so that an offer without any stays small.
}

pub fn Offer.has_limits(self) -> Bool { @limits is not none }

// The first point that it takes.
pub fn Offer.start(self) -> Point {
  if @limits is some(limits) and limits.min is some(min) { tonnage.at(min) } else { tonnage.zero }
}

// The first point that's too much for it, if any is.
pub fn Offer.end(self) -> Point? { Point { tons: try (try @limits).max, is_just_above: true } }

pub fn Offer.takes(self, point: Point) -> Bool {
  claim never panics
  claim result == is_taken(self, point)

  not point.is_before(@start()) and (@end() is not some(end) or point.is_before(end))
}

// Only the offers that take a cargo compete for it.
pub spec fn is_taken(offer: Offer, point: Point) -> Bool {
  opaque
  limits = offer.limits else return true
  (limits.min is not some(min) or not precedes(point, tonnage.at(min)))
    and (limits.max is not some(max) or not precedes(tonnage.at(max), point))
}

// The rule that every claim is judged by. The cheaper offer is preferred, and at equal cost the
// earlier one. Just above a tonnage at which they cost the same, the lower rate is the cheaper.
pub spec fn is_preferred(offer: Offer, rival: Offer, point: Point) -> Bool {
  opaque
  saving = exact_cost(rival, point.tons) - exact_cost(offer, point.tons)
  if saving != 0 { return saving > 0 }
  if point.is_just_above and offer.rate != rival.rate { return offer.rate < rival.rate }
  offer.number < rival.number
}

// fixed + rate * tons, times the tonnage's denominator so that it's a whole number.
pub spec fn exact_cost(offer: Offer, tons: Tonnage) -> Int {
  offer.fixed.units * tons.denominator + offer.rate.units * tons.numerator
}

fn Offer.scaled_cost(self, tons: Tonnage) -> i128 {
  claim never panics
  claim result == exact_cost(self, tons)

  i128(@fixed.units) * tons.denominator + i128(@rate.units) * tons.numerator
}

// The cost of a cargo. It's never rounded, so it's a fraction if Money's places can't hold it.
pub fn Offer.cost_text(self, tons: Tonnage) -> Text {
  claim spells(result, exact_cost(self, tons), 10_000 * tons.denominator)

  scaled = @scaled_cost(tons)
  one = i128(Money(1).units)
  if scaled % tons.denominator != 0 { return tonnage.fraction_text(scaled, one * tons.denominator) }

  money_text(scaled / tons.denominator)
}

// Writes a count of Money's smallest units, with no more decimal places than it needs.
pub fn money_text(units: i128) -> Text {
  require units >= 0
  claim spells(result, units, 10_000)

  one = i128(Money(1).units)
  whole = units / one
  if units % one == 0 { return "{whole}" }

  var digits = Int(units % one), places = Money.places
  while digits % 10 == 0 {
    invariant digits * 10_000 == units % one * Int(10).power(places)

    (digits, places) = (digits / 10, places - 1)
  }

  proof numerals.padded_digits(digits, places)
  proof numerals.decimal_reads_back(whole, zero_padded(digits, places))
  "{whole}.{digits.zero_pad(places)}"
}

pub fn Offer.beats(self, rival: Offer, point: Point) -> Bool {
  claim never panics
  claim result == is_preferred(self, rival, point)

  (ours, theirs) = (@scaled_cost(point.tons), rival.scaled_cost(point.tons))
  if ours != theirs { return ours < theirs }
  if point.is_just_above and @rate != rival.rate { return @rate < rival.rate }
  @number < rival.number
}

// Returns the point from which this offer beats a rival whose rate is no lower, if it ever does.
pub fn Offer.overtakes(self, rival: Offer) -> Point? {
  require @rate <= rival.rate
  claim never panics
  claim every point: Point {
    is_preferred(self, rival, point) == (result is some(start) and not precedes(point, start))
  }

  if @beats(rival, tonnage.zero) { return tonnage.zero }
  if @rate == rival.rate { return none }
  tons = Tonnage {
    numerator: (@fixed - rival.fixed).units,
    denominator: (rival.rate - @rate).units,
  }

  Point { tons, is_just_above: @number >= rival.number }
}

// Compares all of these offers, which may be in any order.
pub fn cheapest(offers: [Offer], point: Point) -> Offer? {
  claim (result is none) == offers.is_empty()
  claim if result is some(winner) {
    offers.has(winner) and every rival in offers { not is_preferred(rival, winner, point) }
  }

  // Repairing crossovers spends most of its time here, so each cost is worked out just once.
  var best: Size = 0, lowest = (try offers.first()).scaled_cost(point.tons)
  for at, offer in offers {
    cost = offer.scaled_cost(point.tons)
    if cost < lowest or (cost == lowest and offer.beats(offers[best], point)) {
      (best, lowest) = (at, cost)
    }
  }

  offers[best]
}

// Chooses between the winners of two groups of offers, either of which may have had none.
pub fn better(ours: Offer?, theirs: Offer?, point: Point) -> Offer? {
  claim is_better_of(result, ours, theirs, point)

  a = ours else return theirs
  if theirs is some(b) and b.beats(a, point) { b } else { a }
}

pub spec fn is_better_of(winner: Offer?, ours: Offer?, theirs: Offer?, point: Point) -> Bool {
  a = ours else return winner == theirs
  b = theirs else return winner == ours
  (winner == a and not is_preferred(b, a, point)) or (winner == b and not is_preferred(a, b, point))
}

// The harm that the rule has to prevent: passing over a rival that costs less, or one that costs
// the same and came first.
pub proof fn nobody_is_passed_over(winner: Offer, rival: Offer, tons: Tonnage) {
  require not is_preferred(rival, winner, tonnage.at(tons))

  spec extra = (rival.fixed.units - winner.fixed.units) * tons.denominator
    + (rival.rate.units - winner.rate.units) * tons.numerator
  claim extra >= 0
  claim if rival.number < winner.number { extra > 0 }
}

// The harm that limits have to prevent: a ship that's given a cargo it can't lift or won't sail
// for, or that's denied one it would take.
pub proof fn limits_are_kept(offer: Offer, limits: Limits, tons: Tonnage) {
  require offer.limits is some(own) and own.value == limits

  spec is_too_little =
    limits.min is some(min) and tons.numerator * min.denominator < min.numerator * tons.denominator
  spec is_too_much =
    limits.max is some(max) and tons.numerator * max.denominator > max.numerator * tons.denominator
  claim is_taken(offer, tonnage.at(tons)) == not (is_too_little or is_too_much)
}
