// The spec, done the slow way on small whole numbers. It calls none of the engine's code.
import random
import ./offer { Money, Offer, OfferNumber }
import ./tonnage { Tonnage }

// Compares every live offer. A tie goes to the earlier one.
pub fn winner(live: [Offer], tons: Tonnage) -> Offer? {
  live.min_by(offer => {
    (offer.fixed.units * tons.denominator + offer.rate.units * tons.numerator, offer.number)
  })
}

// Kinds of offers that are each hard in their own way.
pub type Market =
  | scattered  // Most are hidden.
  | repeated   // There are few rates and charges, so many are twins.
  | curved     // Nearly all win somewhere, or come close.
  | pencil     // Most cost the same at 7 tons.
  | one_rate

pub fn Market.offer(self, edit rng: random.Rng, number: OfferNumber) -> Offer {
  step = rng.below(40)
  (fixed, rate) = match self {
    :scattered => (rng.below(400), step)
    :repeated => (rng.below(4), rng.below(4))
    :curved => (step * (step + 1) / 2 + rng.below(3), 40 - step)
    :pencil => (7 * step + rng.below(5) / 4, 40 - step)
    :one_rate => (step, 3)
  }

  Offer { number, fixed: Money(fixed), rate: Money(rate) }
}
