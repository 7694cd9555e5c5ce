// The stretches in whole tons, which the desk quotes from.
import ./offer { Offer }
import ./stretches { Stretch }
import ./tonnage { Point }

// The whole tonnages from `first` to `last`, both included. Without a last, it goes on for ever.
pub data Band { first: u64, last: u64?, winner: Offer? }

pub fn Band.tons_text(self) -> Text {
  if @last is some(last) { "{@first} to {last} tons" } else { "{@first} tons and up" }
}

// Each band has just the whole tonnages that its offer wins. So a stretch that has none is left
// out, and that can bring two with the same winner together.
pub fn bands(found: [Stretch]) -> List<Band> {
  var card = List<Band>()
  for stretch in found {
    first = next_whole_ton(stretch.span.start)
    end = stretch.span.end.map(next_whole_ton)
    if end is some(limit) and limit <= first { continue }

    last = end.map(limit => limit - 1)
    if edit card.last() is some(band) and band.winner == stretch.winner {
      band.last = last
    } else {
      card.push(Band { first, last, winner: stretch.winner })
    }
  }

  card
}

// The least whole tonnage that isn't before the point. It can be a ton more than a Tonnage holds.
fn next_whole_ton(point: Point) -> u64 {
  below = u64(point.tons.numerator / point.tons.denominator)
  is_whole = point.tons.numerator % point.tons.denominator == 0 and not point.is_just_above
  if is_whole { below } else { below + 1 }
}
