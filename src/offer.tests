fn tons(text: Str) -> Tonnage { Tonnage.read(text) else panic("the test gives a tonnage") }

const coaster = Offer { number: 1, fixed: 1000, rate: 30 }
const handy = Offer { number: 2, fixed: 3500, rate: 27 }

test "the earlier offer has the crossover point itself" {
  crossover = try handy.overtakes(coaster)
  expect "{crossover.tons}" == "2500/3" and crossover.is_just_above
  expect cheapest([handy, coaster], tonnage.at(crossover.tons)) == coaster
  expect cheapest([handy, coaster], crossover) == handy
  expect handy.overtakes(Offer { ..coaster, number: 3 }) == tonnage.at(crossover.tons)
}

test "at the same rate, an offer leads everywhere or nowhere" {
  expect Offer { ..coaster, number: 2 }.overtakes(coaster) is none
  expect Offer { ..coaster, number: 2, fixed: 999.9999 }.overtakes(coaster) == tonnage.zero
}

test "a cost is printed exactly" {
  expect coaster.cost_text(tons("0")) == "1000"
  expect coaster.cost_text(tons("0.001")) == "1000.03"
  expect coaster.cost_text(tons("2500/3")) == "26000"
  expect coaster.cost_text(tons("1/7")) == "7030/7"
}

test "the largest amounts and cargo don't overflow" {
  most = Money.units(Int.max_value())
  expect Offer { number: 1, fixed: most, rate: most }.cost_text(tons("{Int.max_value()}"))
    == "8507059173023461585662027982108727.7056"
}
