// Reads the numbers in a request, for both the command line and a batch, and says what's wrong with
// one that it refuses.
import decimal { Unbounded }
import ./numerals { number_in, spells }
import ./offer { Amount, Limits, Money, OfferNumber }
import ./tonnage { Tonnage }

pub table Operand | label: Literal {
  fixed           | "FIXED"
  rate            | "RATE"
  offer           | "OFFER"
  tons            | "TONS"
  min             | "--min"
  max             | "--max"
}

pub table Fault  | wording: Literal {
  missing        | "is missing"
  no_value       | "needs a value after it"
  repeated       | "was given twice"
  not_an_amount  | "has to be a number with at most 4 decimal places"
  not_a_tonnage  | "must be a number of tons, such as 1200, 12.5 or 2500/3"
  not_an_integer | "has to be an integer"
  below_zero     | "must be at least 0"
  below_one      | "must be at least 1"
  out_of_range   | "is out of range"
  above_max      | "is above --max"
}

pub type Mistake = bad(Operand, Fault) | unknown_command(Text) | extra_word(Text) | not_text

pub Mistake is Shown {
  fn text(self) -> LogLine {
    match self {
      :bad(operand, fault) => "{operand.label} {fault.wording}"
      :unknown_command(word) => "a batch has no command {word}"
      :extra_word(word) => "the word {word} doesn't belong there"
      :not_text => "it isn't UTF-8 text"
    }
  }
}

pub fn amount(operand: Operand, text: Str) -> Amount {
  claim if succeeds { Money.read(text) == result }

  money = Money.read(text) else fail Mistake.bad(
    operand,
    if is_beyond_money(text) { :out_of_range } else { :not_an_amount },
  )
  Amount.of(money) else fail Mistake.bad(operand, :below_zero)
}

fn is_beyond_money(text: Str) -> Bool {
  exact = Unbounded.read(text) else return false
  exact.compare(Unbounded.of(Money.units(Int.max_value()))) > 0
    or exact.compare(Unbounded.of(Money.units(Int.min_value()))) < 0
}

pub fn tons(operand: Operand, text: Str) -> Tonnage {
  claim if succeeds { spells(text, result.numerator, result.denominator) }
  claim succeeds == (Tonnage.read(text) is not none)
  claim succeeds or fails Mistake.bad(_, _)
  claim if fails Mistake.bad(_, fault) {
    fault == if number_in(text) is none { :not_a_tonnage } else { :out_of_range }
  }

  Tonnage.read(text) else fail Mistake.bad(
    operand,
    if tonnage.is_numeral(text) { :out_of_range } else { :not_a_tonnage },
  )
}

pub fn offer_number(text: Str) -> OfferNumber {
  number = text.parse_int() catch e {
    fail Mistake.bad(:offer, if e is :too_large { :out_of_range } else { :not_an_integer })
  }

  OfferNumber.of(number) else fail Mistake.bad(:offer, :below_one)
}

pub fn limits(min: Str?, max: Str?) -> Limits {
  (least, greatest) = (min.map(text => tons(:min, text)), max.map(text => tons(:max, text)))
  if not offer.is_range(least, greatest) { fail Mistake.bad(:min, :above_max) }
  Limits { min: least, max: greatest }
}
