// The spec, done the slow way on small whole numbers. It calls none of the engine's code.
import random
import ./offer { Money, Offer, OfferNumber }
import ./tonnage { Tonnage }

// Compares every live offer. A tie goes to the earlier one.
pub fn winner(live: [Offer], tons: Tonnage) -> Offer? {
  live.min_by(offer => {
    (offer.fixed.units * tons.denominator + offer.rate.units * tons.numerator, offer.number)
  })
}

// Zero, and every tonnage at which two offers cost the same, in order and in lowest terms.
pub fn ties(live: [Offer]) -> List<Tonnage> {
  var found = Set.of([Tonnage { numerator: 0, denominator: 1 }])
  for a in live {
    for b in live {
      (charge, saving) = ((b.fixed - a.fixed).units, (a.rate - b.rate).units)
      if charge <= 0 or saving <= 0 { continue }
      divisor = charge.gcd(saving)
      found.add(Tonnage { numerator: charge / divisor, denominator: saving / divisor })
    }
  }

  var ordered = found.keys()
  ordered.sort_with((a, b) => a.numerator * b.denominator < b.numerator * a.denominator)
  ordered
}

// Each stretch as it's printed, with its winner. The winner can change only at a tie, so this tries
// each tie, and one tonnage between it and the next.
pub fn stretches(live: [Offer]) -> List<(Text, Offer)> {
  all_ties = ties(live)
  var leader = winner(live, all_ties[0]) else return []
  var found = List<(Text, Offer)>(), opening = "[0"
  for at, tie in all_ties {
    next = all_ties.get(at + 1) else Tonnage { numerator: tie.numerator + 1, denominator: 1 }
    between = Tonnage {
      numerator: tie.numerator + next.numerator,
      denominator: tie.denominator + next.denominator,
    }

    written = "{tie.numerator}/{tie.denominator}"
    tons = written.trim_suffix("/1")
    for (sample, closes, opens) in [(tie, ")", "["), (between, "]", "(")] {
      best = winner(live, sample) else panic("there are offers")
      if best == leader { continue }
      found.push(("{opening}, {tons}{closes}", leader))
      (opening, leader) = ("{opens}{tons}", best)
    }
  }

  found.push(("{opening}, inf)", leader))
  found
}

// Kinds of offers that are each hard in their own way.
pub type Market =
  | scattered  // Most are hidden.
  | repeated   // There are few rates and charges, so many are twins.
  | curved     // Nearly all win somewhere, or come close.
  | pencil     // Most cost the same at 7 tons.
  | one_rate

pub fn Market.offer(self, edit rng: random.Rng, number: OfferNumber) -> Offer {
  step = rng.below(40)
  (fixed, rate) = match self {
    :scattered => (rng.below(400), step)
    :repeated => (rng.below(4), rng.below(4))
    :curved => (step * (step + 1) / 2 + rng.below(3), 40 - step)
    :pencil => (7 * step + rng.below(5) / 4, 40 - step)
    :one_rate => (step, 3)
  }

  Offer { number, fixed: Money(fixed), rate: Money(rate) }
}
