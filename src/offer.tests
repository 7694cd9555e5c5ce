import ./samples { coaster, handy, tons }

test "the earlier offer has the crossover point itself" {
  crossover = try handy.overtakes(coaster)
  expect "{crossover.tons}" == "2500/3" and crossover.is_just_above
  expect cheapest([handy, coaster], tonnage.at(crossover.tons)) == coaster
  expect cheapest([handy, coaster], crossover) == handy
  expect handy.overtakes(Offer { ..coaster, number: 3 }) == tonnage.at(crossover.tons)
}

test "at the same rate, an offer leads everywhere or nowhere" {
  expect Offer { ..coaster, number: 2 }.overtakes(coaster) is none
  expect Offer { ..coaster, number: 2, fixed: 999.9999 }.overtakes(coaster) == tonnage.zero
}

test "a cost is printed exactly" {
  expect coaster.cost_text(tons("0")) == "1000"
  expect coaster.cost_text(tons("0.001")) == "1000.03"
  expect coaster.cost_text(tons("2500/3")) == "26000"
  expect coaster.cost_text(tons("1/7")) == "7030/7"
}

test "the largest amounts and cargo don't overflow" {
  most = Money.units(Int.max_value())
  expect Offer { number: 1, fixed: most, rate: most }.cost_text(tons("{Int.max_value()}"))
    == "8507059173023461585662027982108727.7056"
}

test "money is printed as std prints it, and reads back" (amount: Amount) {
  expect money_text(amount.units) == amount.text().without_trailing_zeros()
  expect Money.read(money_text(amount.units)) == amount
}

test "a cost is a decimal if four places hold it, and otherwise a fraction" (
  fixed: u16,
  rate: u16,
  above: u16,
  below: u8,
) {
  offer = Offer { number: 1, fixed: Money.units(fixed), rate: Money.units(rate) }
  (numerator, denominator) = (Int(above), Int(below) + 1)
  scaled = Int(fixed) * denominator + Int(rate) * numerator
  divisor = scaled.gcd(10_000 * denominator)
  expect offer.cost_text(Tonnage { numerator, denominator })
    == if scaled % denominator == 0 {
      Money.units(scaled / denominator).text().without_trailing_zeros()
    } else {
      "{scaled / divisor}/{10_000 * denominator / divisor}"
    }
}

test "an offer takes every cargo from its min to its max, both included" {
  ship = Offer { ..handy, limits: Frozen.of(Limits { min: tons("8000"), max: tons("12500.5") }) }
  for cargo in ["8000", "16000/2", "9000", "25001/2"] { expect ship.takes(tonnage.at(tons(cargo))) }
  for cargo in ["0", "7999.9999", "12500.5001"] { expect not ship.takes(tonnage.at(tons(cargo))) }
  expect ship.takes(Point { tons: tons("8000"), is_just_above: true })
  expect not ship.takes(Point { tons: tons("12500.5"), is_just_above: true })
}

test "an offer without limits takes any cargo" (point: Point) { expect coaster.takes(point) }

test "a min may equal the max, but not be above it" {
  expect is_range(tons("1/3"), tons("2/6")) and is_range(tons("0"), tons("0"))
  expect is_range(none, tons("0")) and is_range(tons("5"), none)
  expect not is_range(tons("0.3334"), tons("1/3"))
}
