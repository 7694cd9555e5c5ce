// Offers and tonnages that the tests of several modules use.
import ./offer { Limits, Offer, OfferNumber }
import ./page { Capacity }
import ./tonnage { Natural, Tonnage }

// With this, a few offers make a deep tree.
pub const tiny = Capacity { leaf: 4, branch: 4 }

pub fn tons(text: Str) -> Tonnage { Tonnage.read(text) else panic("the test gives a tonnage") }

pub fn whole_tons(numerator: Natural) -> Tonnage { Tonnage { numerator, denominator: 1 } }

// They cost the same at 2500/3 tons.
pub const coaster = Offer { number: 1, fixed: 1000, rate: 30 }
pub const handy = Offer { number: 2, fixed: 3500, rate: 27 }

// They cost the same at 100 tons.
pub const small = Offer { number: 1, fixed: 0, rate: 30 }
pub const large = Offer { number: 2, fixed: 1000, rate: 20 }

// These differ only in their numbers.
pub fn numbered(number: OfferNumber) -> Offer { Offer { number, fixed: 1, rate: 1 } }

pub fn between(offer: Offer, min: Str, max: Str) -> Offer {
  Offer { ..offer, limits: Frozen.of(Limits { min: tons(min), max: tons(max) }) }
}
