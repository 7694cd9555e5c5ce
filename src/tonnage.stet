// Exact cargo sizes, and the points along them at which the lead can change hands.
part proofs/tonnage

import ./numerals { Fraction, is_in_lowest_terms, number_in, room_for, spells }

pub type Natural = Int where it >= 0
pub type Positive = Int where it >= 1

// A number of tons. It's reduced only for printing, so compare two as Points, and not with `==`.
pub data Tonnage { numerator: Natural, denominator: Positive }

pub Tonnage is Shown {
  fn text(self) -> Text {
    claim spells(result, @numerator, @denominator) and is_in_lowest_terms(result)

    fraction_text(@numerator, @denominator)
  }
}

pub fn Tonnage.read(text: Str) -> Tonnage? {
  // It's exactly the number that's written.
  claim if result is some(tons) { spells(text, tons.numerator, tons.denominator) }

  // It's refused only if it isn't a number, or needs more than 64 bits.
  claim (result is not none)
    == (room_for(text) is some(needed)
      and max(needed.numerator, needed.denominator) <= Int.max_value())

  proof unfold number_in(text)
  if not is_numeral(text) { return none }
  if text.cut('/') is (above, some(below)) {
    return Tonnage {
      numerator: try above.parse_digits(10),
      denominator: try Positive.of(try below.parse_digits(10)),
    }
  }

  (whole, after_point) = text.cut('.')
  written = after_point else ""
  places = written.trim_end_chars("0")
  proof numerals.last_zeros_drop(whole, written, places.size)
  proof numerals.digits_join("0", whole)
  proof numerals.digits_join("0" + whole, places)
  Tonnage {
    numerator: try "0{whole}{places}".parse_digits(10),
    denominator: try 10.checked_pow(places.size),
  }
}

// Whether it's written as a tonnage is, however many digits it has.
pub fn is_numeral(text: Str) -> Bool {
  claim result == (number_in(text) is not none)

  if text.cut('/') is (above, some(below)) {
    proof if numerals.are_digits(below) { numerals.only_zeros_are_zero(below) }
    return not above.is_empty()
      and are_digits(above)
      and are_digits(below)
      and below.bytes.any(c => c != '0')
  }

  (whole, after_point) = text.cut('.')
  places = after_point else ""
  whole.size + places.size > 0 and are_digits(whole) and are_digits(places)
}

fn are_digits(text: Str) -> Bool { text.bytes.all(c => c.is_digit()) }

// A page holds the two numbers, which are shorter and quicker to write than the text.
pub Tonnage is StandIn {
  fn stand_in(self) -> (Natural, Positive) { (@numerator, @denominator) }

  fn from_stand_in(take pair: (Natural, Positive)) -> Tonnage? {
    Tonnage { numerator: pair.0, denominator: pair.1 }
  }
}

// Writes a fraction in its lowest terms, or as a whole number if it is one.
pub fn fraction_text(numerator: i128, denominator: i128) -> Text {
  require numerator >= 0, denominator >= 1
  claim spells(result, numerator, denominator) and is_in_lowest_terms(result)

  (above, below) = lowest_terms(numerator, denominator)
  proof numerals.whole_number_reads_back(above)
  proof numerals.fraction_reads_back(above, below)
  if below == 1 { "{above}" } else { "{above}/{below}" }
}

fn lowest_terms(numerator: i128, denominator: i128) -> (i128, i128) {
  require numerator >= 0, denominator >= 1
  claim result.0 >= 0 and result.1 >= 1 and result.0 * denominator == numerator * result.1
  claim any factors: Fraction {
    result.0 * factors.denominator - result.1 * factors.numerator == 1
  }

  var divisor = denominator, remainder = numerator % denominator

  // The last two convergents of the continued fraction.
  spec var last = Fraction { numerator: numerator / denominator, denominator: 1 }
  spec var previous = Fraction { numerator: 1, denominator: 0 }
  while remainder > 0 {
    invariant divisor > 0 and remainder >= 0
    invariant numerator == last.numerator * divisor + previous.numerator * remainder
    invariant denominator == last.denominator * divisor + previous.denominator * remainder

    // This is why the last one has no common factor.
    invariant (last.numerator * previous.denominator - last.denominator * previous.numerator).abs()
      == 1

    spec times = divisor / remainder
    spec next = Fraction {
      numerator: last.numerator * times + previous.numerator,
      denominator: last.denominator * times + previous.denominator,
    }

    spec previous = last
    spec last = next
    (divisor, remainder) = (remainder, divisor % remainder)
  }

  prove numerator / divisor == last.numerator and denominator / divisor == last.denominator
  proof numerals.neighbors_are_coprime(last, previous)
  (numerator / divisor, denominator / divisor)
}

// A tonnage, or the place just above it and below every larger one. An offer that loses the tie at
// a crossover takes the lead just above it. With these, every stretch includes its start and
// excludes its end, whoever wins the ties.
pub data Point { tons: Tonnage, is_just_above: Bool }

pub const zero = at(Tonnage { numerator: 0, denominator: 1 })

pub fn at(tons: Tonnage) -> Point { Point { tons, is_just_above: false } }

pub fn Point.is_before(self, other: Point) -> Bool {
  claim result == precedes(self, other)

  ours = i128(@tons.numerator) * other.tons.denominator
  theirs = i128(other.tons.numerator) * @tons.denominator
  if ours != theirs { ours < theirs } else { other.is_just_above and not @is_just_above }
}

pub spec fn precedes(a: Point, b: Point) -> Bool {
  opaque
  gap = b.tons.numerator * a.tons.denominator - a.tons.numerator * b.tons.denominator
  gap > 0 or (gap == 0 and not a.is_just_above and b.is_just_above)
}

// Here none stands for a point that's never reached.
pub fn earlier(a: Point?, b: Point?) -> Point? {
  first = a else return b
  if b is some(second) and second.is_before(first) { second } else { first }
}
