// What a user can ask of a book.
import ./offer { Amount, Limits, OfferNumber }
import ./operands { Mistake, Operand }
import ./tonnage { Tonnage }

pub type Request =
  | add(fixed: Amount, rate: Amount, limits: Frozen<Limits>?)
  | withdraw(OfferNumber)
  | best(Tonnage)
  | stretches
  | whole_stretches
  | list

pub fn parse(words: [Str]) -> Request {
  match words {
    ["add", fixed, rate, ..] => {
      (min, max) = limit_words(words[3..])
      addition(fixed, rate, min, max)
    }
    ["withdraw", number] => :withdraw(operands.offer_number(number))
    ["best", tons] => :best(operands.tons(:tons, tons))
    ["stretches"] => :stretches
    ["stretches", "--whole"] => :whole_stretches
    ["list"] => :list
    else => fail mistake_in(words)
  }
}

// Says why these words don't have the shape of any request.
fn mistake_in(words: [Str]) -> Mistake {
  match words {
    ["add"] => :bad(:fixed, :missing)
    ["add", _] => :bad(:rate, :missing)
    ["withdraw"] => :bad(:offer, :missing)
    ["best"] => :bad(:tons, :missing)
    ["withdraw" | "best", _, extra, ..] | ["stretches", "--whole", extra, ..] => :extra_word(extra)
    ["stretches" | "list", extra, ..] => :extra_word(extra)
    [command, ..] => :unknown_command(command)
    [] => :unknown_command("")
  }
}

// Returns what follows --min, and what follows --max.
fn limit_words(words: [Str]) -> (Str?, Str?) {
  var min: Str? = none, max: Str? = none
  for pair in words.chunks(2) {
    operand: Operand = match pair[0] {
      "--min" => :min
      "--max" => :max
      else => fail Mistake.extra_word(pair[0])
    }

    edit value = if operand is :min { min } else { max }
    if value is not none { fail Mistake.bad(operand, :repeated) }
    if pair.size < 2 or pair[1].starts_with("--") { fail Mistake.bad(operand, :no_value) }
    value = pair[1]
  }

  (min, max)
}

pub fn addition(fixed: Str, rate: Str, min: Str?, max: Str?) -> Request {
  :add(
    operands.amount(:fixed, fixed),
    operands.amount(:rate, rate),
    operands.limits(min, max).kept(),
  )
}
