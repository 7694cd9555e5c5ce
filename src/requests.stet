// What a user can ask of a book, how a request is read, and what's wrong with one that's refused.
//
// std/cli takes the command line apart, and `parse` does that for a batch's line. Both then call
// `addition` or `best` to read the amounts and tonnages.
import decimal { Unbounded }
import ./numerals { number_in, spells }
import ./offer { Amount, Limits, Money, OfferNumber }
import ./tonnage { Tonnage }

pub type Request =
  | add(fixed: Amount, rate: Amount, limits: Frozen<Limits>?)
  | withdraw(OfferNumber)
  | best(Tonnage)
  | stretches
  | whole_stretches
  | list

pub table Operand | label: Literal {
  fixed           | "FIXED"
  rate            | "RATE"
  offer           | "OFFER"
  tons            | "TONS"
  min             | "--min"
  max             | "--max"
}

pub table Fault  | wording: Literal {
  missing        | "is missing"
  no_value       | "needs a value after it"
  repeated       | "was given twice"
  not_an_amount  | "has to be a number with at most 4 decimal places"
  not_a_tonnage  | "must be a number of tons, such as 1200, 12.5 or 2500/3"
  not_an_integer | "has to be an integer"
  below_zero     | "must be at least 0"
  below_one      | "must be at least 1"
  out_of_range   | "is out of range"
  above_max      | "is above --max"
}

pub type Mistake = bad(Operand, Fault) | unknown_command(Text) | extra_word(Text) | not_text

pub Mistake is Shown {
  fn text(self) -> LogLine {
    match self {
      :bad(operand, fault) => "{operand.label} {fault.wording}"
      :unknown_command(word) => "a batch has no command {word}"
      :extra_word(word) => "the word {word} doesn't belong there"
      :not_text => "it isn't UTF-8 text"
    }
  }
}

// A word that's missing or out of place is reported ahead of a bad number.
pub fn parse(words: [Str]) -> Request {
  command = words.first() else fail Mistake.unknown_command("")
  rest = words[1..]
  match command {
    "add" => {
      (fixed, rate) = (word_at(0, rest, :fixed), word_at(1, rest, :rate))
      (min, max) = limit_words(rest[2..])
      addition(fixed, rate, min, max)
    }
    "withdraw" => :withdraw(read_offer_number(only_word(rest, :offer)))
    "best" => best(only_word(rest, :tons))
    "stretches" if rest is ["--whole", ..] => with_no_more(:whole_stretches, rest[1..])
    "stretches" => with_no_more(:stretches, rest)
    "list" => with_no_more(:list, rest)
    else => fail Mistake.unknown_command(command)
  }
}

fn word_at(at: Size, words: [Str], operand: Operand) -> Str {
  words.get(at) else fail Mistake.bad(operand, :missing)
}

fn only_word(words: [Str], operand: Operand) -> Str {
  if words.get(1) is some(extra) { fail Mistake.extra_word(extra) }
  word_at(0, words, operand)
}

fn with_no_more(take request: Request, words: [Str]) -> Request {
  if words.first() is some(extra) { fail Mistake.extra_word(extra) }
  request
}

// Returns what follows --min, and what follows --max.
fn limit_words(words: [Str]) -> (Str?, Str?) {
  var min: Str? = none, max: Str? = none
  for pair in words.chunks(2) {
    operand: Operand = match pair[0] {
      "--min" => :min
      "--max" => :max
      else => fail Mistake.extra_word(pair[0])
    }

    edit value = if operand is :min { min } else { max }
    if value is not none { fail Mistake.bad(operand, :repeated) }
    if pair.size < 2 or pair[1].starts_with("--") { fail Mistake.bad(operand, :no_value) }
    value = pair[1]
  }

  (min, max)
}

pub fn addition(fixed: Str, rate: Str, min: Str?, max: Str?) -> Request {
  :add(
    read_amount(:fixed, fixed),
    read_amount(:rate, rate),
    read_limits(min, max).without_zero_min(),
  )
}

pub fn best(tons: Str) -> Request { :best(read_tons(:tons, tons)) }

fn read_amount(operand: Operand, text: Str) -> Amount {
  claim if succeeds { Money.read(text) == result }

  money = Money.read(text) else fail Mistake.bad(
    operand,
    if is_beyond_money(text) { :out_of_range } else { :not_an_amount },
  )
  Amount.of(money) else fail Mistake.bad(operand, :below_zero)
}

fn is_beyond_money(text: Str) -> Bool {
  exact = Unbounded.read(text) else return false
  exact.compare(Unbounded.of(Money.units(Int.max_value()))) > 0
    or exact.compare(Unbounded.of(Money.units(Int.min_value()))) < 0
}

fn read_tons(operand: Operand, text: Str) -> Tonnage {
  claim if succeeds { spells(text, result.numerator, result.denominator) }
  claim succeeds == (Tonnage.read(text) is not none)
  claim succeeds or fails Mistake.bad(_, _)
  claim if fails Mistake.bad(_, fault) {
    fault == if number_in(text) is none { :not_a_tonnage } else { :out_of_range }
  }

  Tonnage.read(text) else fail Mistake.bad(
    operand,
    if tonnage.is_numeral(text) { :out_of_range } else { :not_a_tonnage },
  )
}

// This is only for a batch, since std/cli reads the command line's. The two refuse in the same
// words, except that std/cli says that a huge number with a plus sign isn't an integer.
fn read_offer_number(text: Str) -> OfferNumber {
  number = text.parse_int() catch e {
    fail Mistake.bad(:offer, if e is :too_large { :out_of_range } else { :not_an_integer })
  }

  OfferNumber.of(number) else fail Mistake.bad(:offer, :below_one)
}

fn read_limits(min: Str?, max: Str?) -> Limits {
  (least, greatest) =
    (min.map(text => read_tons(:min, text)), max.map(text => read_tons(:max, text)))
  if not offer.is_range(least, greatest) { fail Mistake.bad(:min, :above_max) }
  Limits { min: least, max: greatest }
}
