// The stretches in whole tons, which the desk quotes from.
part proofs/rate_card

import ./envelope { cover_all }
import ./offer { Offer }
import ./stretches { Stretch }
import ./subtree { Subtree }
import ./tonnage { Natural, Point, Tonnage, position, precedes }

// The whole tonnages from `first` to `last`, both included. Without a last, it goes on for ever.
pub data Band { first: u64, last: u64?, winner: Offer? }

pub spec fn Band.has(self, tons: Int) -> Bool {
  @first <= tons and (@last is not some(last) or tons <= last)
}

pub fn Band.tons_text(self) -> Text {
  claim result == match @last {
    some(last) => "{@first} to {last} tons"
    none => "{@first} tons and up"
  }

  if @last is some(last) { "{@first} to {last} tons" } else { "{@first} tons and up" }
}

// These are a book's bands. At every whole tonnage, they name what comparing all of its offers
// would find. It has none if it has no offers.
pub spec fn are_all_bands_of(card: [Band], book: Subtree) -> Bool {
  if every offer: Offer { not book.has(offer) } { return card.is_empty() }
  run_up_to(card, none) and every band in card {
    every tons: Natural {
      not band.has(tons) or book.is_won_by(band.winner, at_whole(tons))
    }
  }
}

// The first starts at 0, and each later one a ton above the one before, with another winner. None
// is empty, and they stop just short of `end`, or without one go on for ever.
pub spec fn run_up_to(card: [Band], end: u64?) -> Bool {
  final = card.last() else return end == 0
  card[0].first == 0
    and (every band in card { band.has(band.first) })
    and (every k in 1..card.size {
      card[k - 1].last is some(last)
        and card[k].first == last + 1
        and card[k].winner != card[k - 1].winner
    })
    and if final.last is some(last) { end is some(next) and next == last + 1 } else { end is none }
}

pub spec fn at_whole(tons: Natural) -> Point {
  tonnage.at(Tonnage { numerator: tons, denominator: 1 })
}

// Each band has just the whole tonnages that its offer wins. So a stretch that has none is left
// out, and that can bring two with the same winner together.
pub fn bands(found: [Stretch]) -> List<Band> {
  claim every book: Subtree {
    if envelope.are_all_stretches_of(found, book) { are_all_bands_of(result, book) }
  }

  // Stretches that were read from damaged pages may be anything.
  claim never panics

  proof if cover_all(found) { envelope.first_has_zero(found) }

  var card = List<Band>()
  for done, stretch in found {
    invariant card.size <= done
    invariant if cover_all(found) { run_up_to(card, reached(found, done)) and agree(card, found) }

    proof if cover_all(found) { next_starts_at_the_end(found, done) }
    first = next_whole_ton(stretch.span.start)
    end = stretch.span.end.map(next_whole_ton)
    if end is some(limit) and limit <= first { continue }

    last = end.map(limit => limit - 1)
    if edit card.last() is some(band) and band.winner == stretch.winner {
      band.last = last
    } else {
      card.push(Band { first, last, winner: stretch.winner })
    }
  }

  card
}

// The least whole tonnage that isn't before the point. It can be a ton more than a Tonnage holds.
fn next_whole_ton(point: Point) -> u64 {
  claim result <= 1 << 63
  claim every tons: Natural { (tons < result) == precedes(at_whole(tons), point) }

  below = u64(point.tons.numerator / point.tons.denominator)
  is_whole = point.tons.numerator % point.tons.denominator == 0 and not point.is_just_above
  if is_whole { below } else { below + 1 }
}
