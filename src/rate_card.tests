import random
import ./envelope
import ./model { Fleet, Market }
import ./samples { between, large, small }

fn described(offers: [Offer]) -> Text {
  bands(envelope.among(offers))
    .map(band => {
      last = if band.last is some(tons) { "{tons}" } else { "" }
      "{band.first}-{last}: {band.winner?.number else 0}"
    })
    .join("; ")
}

test "no offer is quoted outside its limits, however near they are to a whole ton" {
  expect described([between(small, "2.01", "5.99")]) == "0-2: 0; 3-5: 1; 6-: 0"
  expect described([between(small, "2", "6")]) == "0-1: 0; 2-6: 1; 7-: 0"
}

test "a crossover is never rounded up to a ton that the next offer wins" {
  expect described([small, Offer { ..large, fixed: 999 }]) == "0-99: 1; 100-: 2"
}

test "a tie at a whole ton goes to the earlier offer" {
  expect described([small, large]) == "0-100: 1; 101-: 2"
  expect described([Offer { ..small, number: 3 }, large]) == "0-99: 3; 100-: 2"
}

test "a stretch with no whole ton is left out, and its neighbors are joined if they're alike" {
  expect described([between(small, "5.2", "5.8"), large]) == "0-: 2"
  expect described([between(small, "5.2", "5.8")]) == "0-: 0"
  expect described([between(small, "0", "5"), between(large, "6", "9")]) == "0-5: 1; 6-9: 2; 10-: 0"
}

test "the last band can start a ton above the largest tonnage" {
  most = "9223372036854775807"
  expect described([between(small, most, most)])
    == "0-9223372036854775806: 0; {most}-{most}: 1; 9223372036854775808-: 0"
}

test "the bands are the model's, in every kind of market" {
  (market, fleet) = (each(Market.all), each(Fleet.all))
  var rng = random.new(each(0..4)), offers = List<Offer>()
  for number in 1..=25 {
    offers.push(Offer { ..market.offer(edit rng, number), limits: fleet.limits(edit rng) })
    expect bands(envelope.among(offers)).map(band => (band.first, band.last, band.winner))
      == model.bands(offers)
  }
}
