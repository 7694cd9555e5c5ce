// The spec, done the slow way on small whole numbers. It calls none of the engine's code.
import random
import ./offer { Limits, Money, Offer, OfferNumber }
import ./tonnage { Tonnage }

fn is_less(a: Tonnage, b: Tonnage) -> Bool {
  a.numerator * b.denominator < b.numerator * a.denominator
}

fn takes(offer: Offer, tons: Tonnage) -> Bool {
  if offer.limits?.min is some(min) and is_less(tons, min) { return false }
  if offer.limits?.max is some(max) and is_less(max, tons) { return false }
  true
}

// Compares every live offer that takes the cargo. A tie goes to the earlier one.
pub fn winner(live: [Offer], tons: Tonnage) -> Offer? {
  live.filter(offer => takes(offer, tons)).min_by(offer => {
    (offer.fixed.units * tons.denominator + offer.rate.units * tons.numerator, offer.number)
  })
}

fn reduced(numerator: Int, denominator: Int) -> Tonnage {
  divisor = numerator.gcd(denominator)
  Tonnage { numerator: numerator / divisor, denominator: denominator / divisor }
}

// Zero, every limit, and every tonnage at which two offers cost the same, in order and in lowest
// terms.
pub fn ties(live: [Offer]) -> List<Tonnage> {
  var found = Set.of([Tonnage { numerator: 0, denominator: 1 }])
  for a in live {
    for limit in [a.limits?.min, a.limits?.max] {
      if limit is some(tons) { found.add(reduced(tons.numerator, tons.denominator)) }
    }

    for b in live {
      (charge, saving) = ((b.fixed - a.fixed).units, (a.rate - b.rate).units)
      if charge > 0 and saving > 0 { found.add(reduced(charge, saving)) }
    }
  }

  var ordered = found.keys()
  ordered.sort_with(is_less)
  ordered
}

// Each stretch as it's printed, with its winner. The winner can change only at a tie or a limit, so
// this tries each of those, and one tonnage between it and the next.
pub fn stretches(live: [Offer]) -> List<(Text, Offer?)> {
  if live.is_empty() { return [] }
  all_ties = ties(live)
  var leader = winner(live, all_ties[0])
  var found = List<(Text, Offer?)>(), opening = "[0"
  for at, tie in all_ties {
    next = all_ties.get(at + 1) else Tonnage { numerator: tie.numerator + 1, denominator: 1 }
    between = Tonnage {
      numerator: tie.numerator + next.numerator,
      denominator: tie.denominator + next.denominator,
    }

    written = "{tie.numerator}/{tie.denominator}"
    tons = written.trim_suffix("/1")
    for (sample, closes, opens) in [(tie, ")", "["), (between, "]", "(")] {
      best = winner(live, sample)
      if best == leader { continue }
      found.push(("{opening}, {tons}{closes}", leader))
      (opening, leader) = ("{opens}{tons}", best)
    }
  }

  found.push(("{opening}, inf)", leader))
  found
}

// Each run of whole tonnages that have the same winner, as its first, its last and that winner.
// This tries every one, until it's past the last tie or limit.
pub fn bands(live: [Offer]) -> List<(u64, u64?, Offer?)> {
  if live.is_empty() { return [] }
  all_ties = ties(live)
  top = all_ties[all_ties.size - 1]
  var found = List<(u64, u64?, Offer?)>(), first: u64 = 0, leader = winner(live, all_ties[0])
  for tons in 1..=top.numerator / top.denominator + 1 {
    best = winner(live, Tonnage { numerator: tons, denominator: 1 })
    if best == leader { continue }
    found.push((first, u64(tons - 1), leader))
    (first, leader) = (u64(tons), best)
  }

  found.push((first, none, leader))
  found
}

// Kinds of offers that are each hard in their own way.
pub type Market =
  | scattered  // Most are hidden.
  | repeated   // There are few rates and charges, so many are twins.
  | curved     // Nearly all win somewhere, or come close.
  | pencil     // Most cost the same at 7 tons.
  | one_rate

pub fn Market.offer(self, edit rng: random.Rng, number: OfferNumber) -> Offer {
  step = rng.below(40)
  (fixed, rate) = match self {
    :scattered => (rng.below(400), step)
    :repeated => (rng.below(4), rng.below(4))
    :curved => (step * (step + 1) / 2 + rng.below(3), 40 - step)
    :pencil => (7 * step + rng.below(5) / 4, 40 - step)
    :one_rate => (step, 3)
  }

  Offer { number, fixed: Money(fixed), rate: Money(rate) }
}

// Ways of giving offers limits.
pub type Fleet =
  | unlimited
  | mixed   // Half have limits, which are often equal to each other or to a crossover.
  | narrow  // All have limits, and there are gaps between them.

pub fn Fleet.limits(self, edit rng: random.Rng) -> Frozen<Limits>? {
  if self is :unlimited or (self is :mixed and rng.below(2) == 0) { return none }
  least = rng.below(60)
  greatest = least + rng.below(if self is :narrow { 4 } else { 40 })
  min = Tonnage { numerator: least, denominator: 2 }
  max = Tonnage { numerator: 3 * greatest, denominator: 6 }
  Frozen.of(match if self is :narrow { 2 } else { rng.below(4) } {
    0 => Limits { min }
    1 => Limits { max }
    else => Limits { min, max }
  })
}
