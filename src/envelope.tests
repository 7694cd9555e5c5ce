import random
import ./model { Fleet, Market }
import ./samples { between, large, small }

fn described(offers: [Offer]) -> Text {
  among(offers).map(stretch => "{stretch.span} {stretch.winner?.number else 0}").join("; ")
}

test "a range that no offer takes is a stretch, even the first or the last" {
  expect described([between(small, "0", "0")]) == "[0, 0] 1; (0, inf) 0"
  expect described([between(large, "5", "9"), between(small, "2", "3")])
    == "[0, 2) 0; [2, 3] 1; (3, 5) 0; [5, 9] 2; (9, inf) 0"
}

test "a tie exactly at a limit goes to the earlier offer" {
  expect described([between(small, "100", "200"), large])
    == "[0, 100) 2; [100, 100] 1; (100, inf) 2"
  expect described([small, between(large, "0", "100")]) == "[0, inf) 1"
  expect described([Offer { ..small, number: 3 }, between(large, "0", "100")])
    == "[0, 100) 3; [100, 100] 2; (100, inf) 3"
}

test "an offer that's dearer at every tonnage wins where the other doesn't take the cargo" {
  dear = Offer { number: 2, fixed: 5000, rate: 40 }
  expect described([between(small, "10", "20"), dear]) == "[0, 10) 2; [10, 20] 1; (20, inf) 2"
}

test "the stretches are the model's, in every kind of market" {
  (market, fleet) = (each(Market.all), each(Fleet.all))
  var rng = random.new(each(0..8)), offers = List<Offer>()
  for number in 1..=25 {
    offer = Offer { ..market.offer(edit rng, number), limits: fleet.limits(edit rng) }
    offers.insert(rng.below(number), offer)
    expect among(offers).map(stretch => ("{stretch.span}", stretch.winner))
      == model.stretches(offers)
  }
}

test "stretches that stop short are reported" {
  short = among([between(small, "0", "5")])[..1]
  expect merged(short, among([large])) fails Mismatch {}
  expect merged(among([large]), short) fails Mismatch {}
}
