fn tons(text: Str) -> Tonnage { Tonnage.read(text) else panic("the test gives a tonnage") }

const coaster = Offer { number: 1, fixed: 1000, rate: 30 }
const handy = Offer { number: 2, fixed: 3500, rate: 27 }

test "the earlier offer has the crossover point itself" {
  crossover = try handy.overtakes(coaster)
  expect "{crossover.tons}" == "2500/3" and crossover.is_just_above
  expect cheapest([handy, coaster], tonnage.at(crossover.tons)) == coaster
  expect cheapest([handy, coaster], crossover) == handy
  expect handy.overtakes(Offer { ..coaster, number: 3 }) == tonnage.at(crossover.tons)
}

test "at the same rate, an offer leads everywhere or nowhere" {
  expect Offer { ..coaster, number: 2 }.overtakes(coaster) is none
  expect Offer { ..coaster, number: 2, fixed: 999.9999 }.overtakes(coaster) == tonnage.zero
}

test "a cost is printed exactly" {
  expect coaster.cost_text(tons("0")) == "1000"
  expect coaster.cost_text(tons("0.001")) == "1000.03"
  expect coaster.cost_text(tons("2500/3")) == "26000"
  expect coaster.cost_text(tons("1/7")) == "7030/7"
}

test "the largest amounts and cargo don't overflow" {
  most = Money.units(Int.max_value())
  expect Offer { number: 1, fixed: most, rate: most }.cost_text(tons("{Int.max_value()}"))
    == "8507059173023461585662027982108727.7056"
}

test "money is printed as std prints it, and reads back" (amount: Amount) {
  expect money_text(amount.units) == amount.text().without_trailing_zeros()
  expect Money.read(money_text(amount.units)) == amount
}

test "a cost is a decimal if four places hold it, and otherwise a fraction" (
  fixed: u16,
  rate: u16,
  above: u16,
  below: u8,
) {
  offer = Offer { number: 1, fixed: Money.units(fixed), rate: Money.units(rate) }
  (numerator, denominator) = (Int(above), Int(below) + 1)
  scaled = Int(fixed) * denominator + Int(rate) * numerator
  divisor = scaled.gcd(10_000 * denominator)
  expect offer.cost_text(Tonnage { numerator, denominator })
    == if scaled % denominator == 0 {
      Money.units(scaled / denominator).text().without_trailing_zeros()
    } else {
      "{scaled / divisor}/{10_000 * denominator / divisor}"
    }
}
