fn described(offers: [Offer]) -> Text {
  among(offers)
    .map(lead => {
      side = if lead.start.is_just_above { "above" } else { "from" }
      "{offers[lead.entry].number} {side} {lead.start.tons}"
    })
    .join(", ")
}

const steep = Offer { number: 2, fixed: 0, rate: 30 }
const flat = Offer { number: 3, fixed: 2000, rate: 10 }

test "an offer between two others leads over a stretch, at one point or nowhere" {
  middle = Offer { number: 1, fixed: 1000, rate: 20 }
  expect described([]) == ""
  expect described([steep, Offer { ..middle, fixed: 900 }, flat])
    == "2 from 0, 1 from 90, 3 above 110"
  expect described([steep, middle, flat]) == "2 from 0, 1 from 100, 3 above 100"
  expect described([steep, Offer { ..middle, number: 4 }, flat]) == "2 from 0, 3 above 100"
}

test "a tie at zero tons goes to the earlier offer" {
  expect described([steep, Offer { ..flat, fixed: 0 }]) == "2 from 0, 3 above 0"
  expect described([steep, Offer { ..flat, fixed: 0, number: 1 }]) == "1 from 0"
}
