// Why printed digits read back.
part of numerals

pub proof fn digits_join(whole: [u8], places: [u8]) {
  decreases places.size
  claim value(whole + places) == value(whole) * Int(10).power(places.size) + value(places)

  if places.size > 0 { digits_join(whole, places[..places.size - 1]) }
}

pub proof fn only_zeros_are_zero(digits: [u8]) {
  require are_digits(digits)
  decreases digits.size
  claim (value(digits) == 0) == every c in digits { c == '0' }

  if digits.size > 0 { only_zeros_are_zero(digits[..digits.size - 1]) }
}

spec fn decimal_of(whole: [u8], places: [u8]) -> Fraction {
  scale = Int(10).power(places.size)
  Fraction { numerator: value(whole) * scale + value(places), denominator: scale }
}

// Only zeros follow the first `kept` places, which don't end with one.
pub proof fn last_zeros_drop(whole: [u8], places: [u8], kept: Int) {
  require are_digits(places), 0 <= kept <= places.size, kept == 0 or places[kept - 1] != '0'
  require every k in kept..places.size { places[k] == '0' }
  decreases places.size

  spec (long, short) = (decimal_of(whole, places), decimal_of(whole, places[..kept]))
  claim without_tens(long) == short
  claim long.numerator * short.denominator == short.numerator * long.denominator

  if places.size > 0 {
    fewer = places[..places.size - 1]
    before = decimal_of(whole, fewer)
    prove long.denominator == before.denominator * 10
    prove long.numerator == before.numerator * 10 + (Int(places[places.size - 1]) - Int('0'))
    if kept < places.size { last_zeros_drop(whole, fewer, kept) }
  }
}

pub proof fn printed_digits(n: Int) {
  require n >= 0
  claim signed_decimal(n).size > 0
    and are_digits(signed_decimal(n))
    and value(signed_decimal(n)) == n
}

pub proof fn whole_number_reads_back(n: Int) {
  require n >= 0
  claim number_in(signed_decimal(n)) == Fraction { numerator: n, denominator: 1 }
  claim not signed_decimal(n).has('/')
}

pub proof fn fraction_reads_back(above: Int, below: Int) {
  require above >= 0, below >= 1

  spec text = signed_decimal(above) + "/" + signed_decimal(below)
  claim number_in(text) == Fraction { numerator: above, denominator: below } and text.has('/')
}

pub proof fn decimal_reads_back(whole: Int, digits: [u8]) {
  require whole >= 0, are_digits(digits)

  spec text = signed_decimal(whole) + "." + digits
  spec scale = Int(10).power(digits.size)
  claim number_in(text) == Fraction { numerator: whole * scale + value(digits), denominator: scale }
}

pub proof fn neighbors_are_coprime(a: Fraction, b: Fraction) {
  require (a.numerator * b.denominator - a.denominator * b.numerator).abs() == 1
  claim any factors: Fraction {
    a.numerator * factors.denominator - a.denominator * factors.numerator == 1
  }

  opposite = Fraction { numerator: -b.numerator, denominator: -b.denominator }
  prove a.numerator * b.denominator - a.denominator * b.numerator == 1
    or a.numerator * opposite.denominator - a.denominator * opposite.numerator == 1
}

pub proof fn padded_digits(n: Int, width: Int) {
  require 1 <= width <= 18, 0 <= n < Int(10).power(width), n <= Int.max_value()
  claim zero_padded(n, width).size == width and are_digits(zero_padded(n, width))
  claim value(zero_padded(n, width)) == n
}
