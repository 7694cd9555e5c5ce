// The words of each answer. The functions that edit `out` add whole lines to it.
import ./numerals { spells }
import ./offer { Amount, Offer }
import ./rate_card { Band }
import ./stretches { Stretch }
import ./tonnage { Tonnage }

pub fn add_addition(edit out: Text, offer: Offer) { out.add("added {describe(offer)}\n") }

pub fn add_withdrawal(edit out: Text, offer: Offer) { out.add("withdrew {describe(offer)}\n") }

pub fn add_winner(edit out: Text, winner: Offer, tons: Tonnage) {
  out.add("{describe(winner)}, {winner.cost_text(tons)} in all\n")
}

pub fn add_no_winner(edit out: Text, is_book_empty: Bool) {
  out.add(if is_book_empty { "no offers\n" } else { "no offer takes that cargo\n" })
}

pub fn add_stretches(edit out: Text, found: [Stretch]) {
  claim out == old out + found.flat_map(stretch => stretch_line(stretch).bytes)

  for stretch in found { out.add(stretch_line(stretch)) }
}

pub fn add_bands(edit out: Text, card: [Band]) {
  claim out == old out + card.flat_map(band => band_line(band).bytes)

  for band in card { out.add(band_line(band)) }
}

pub fn add_offers(edit out: Text, offers: [Offer]) {
  claim out == old out + offers.flat_map(offer => offer_line(offer).bytes)

  for offer in offers { out.add(offer_line(offer)) }
}

pub fn stretch_line(stretch: Stretch) -> Text {
  claim result == match stretch.winner {
    some(winner) => "{stretch.span} {describe(winner)}\n"
    none => "{stretch.span} no offer\n"
  }

  winner = stretch.winner else return "{stretch.span} no offer\n"
  "{stretch.span} {describe(winner)}\n"
}

pub fn band_line(band: Band) -> Text {
  claim result == match band.winner {
    some(winner) => "{band.tons_text()}, {describe(winner)}\n"
    none => "{band.tons_text()}, no offer\n"
  }

  winner = band.winner else return "{band.tons_text()}, no offer\n"
  "{band.tons_text()}, {describe(winner)}\n"
}

pub fn offer_line(offer: Offer) -> Text {
  claim result == "{describe(offer)}\n"

  "{describe(offer)}\n"
}

pub fn describe(offer: Offer) -> Text {
  claim any fixed: Text {
    any rate: Text {
      spells(fixed, offer.fixed.units, 10_000)
        and spells(rate, offer.rate.units, 10_000)
        and result
          == "offer {offer.number}: {fixed} + {rate} per ton"
            + (if offer.limits?.min is some(min) { ", min {min}" } else { "" })
            + (if offer.limits?.max is some(max) { ", max {max}" } else { "" })
    }
  }

  var text = "offer {offer.number}: {amount_text(offer.fixed)} + {amount_text(offer.rate)} per ton"
  if offer.limits?.min is some(min) { text.add(", min {min}") }
  if offer.limits?.max is some(max) { text.add(", max {max}") }
  text
}

pub fn amount_text(amount: Amount) -> Text { offer.money_text(amount.units) }
