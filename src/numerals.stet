// What a written number means. Only claims use this module.
part proofs/numerals

pub spec data Fraction { numerator: Int, denominator: Int }

// Reads 1200, 12.5 or 2500/3 as a person would, however many digits it has.
pub spec fn number_in(text: [u8]) -> Fraction? {
  opaque
  if text.cut('/') is (above, some(below)) {
    if above.is_empty() or not are_digits(above) or not are_digits(below) { return none }
    if value(below) == 0 { return none }
    return Fraction { numerator: value(above), denominator: value(below) }
  }

  (whole, after_point) = text.cut('.')
  places = after_point else []
  if whole.size + places.size == 0 or not are_digits(whole) or not are_digits(places) {
    return none
  }

  scale = Int(10).power(places.size)
  Fraction { numerator: value(whole) * scale + value(places), denominator: scale }
}

// The two numbers that a text needs room for. Zeros at the end of its decimals aren't part of them.
pub spec fn room_for(text: [u8]) -> Fraction? {
  written = try number_in(text)
  if text.has('/') { written } else { without_tens(written) }
}

pub spec fn without_tens(number: Fraction) -> Fraction {
  decreases max(number.denominator, 0)

  if number.denominator < 10 or number.numerator % 10 != 0 { return number }
  without_tens(Fraction { numerator: number.numerator / 10, denominator: number.denominator / 10 })
}

pub spec fn are_digits(text: [u8]) -> Bool {
  every c in text { '0' <= c <= '9' }
}

pub spec fn value(digits: [u8]) -> Int { value_of_digits(digits, 10) }

// The text is exactly this number.
pub spec fn spells(text: [u8], numerator: Int, denominator: Int) -> Bool {
  number_in(text) is some(written)
    and written.denominator > 0
    and written.numerator * denominator == numerator * written.denominator
}

// It's a whole number, or a fraction whose two parts have no common factor. If they had one, it
// would divide the 1 here.
pub spec fn is_in_lowest_terms(text: [u8]) -> Bool {
  number_in(text) is some(written)
    and text.has('/') == (written.denominator > 1)
    and any factors: Fraction {
      written.numerator * factors.denominator - written.denominator * factors.numerator == 1
    }
}
