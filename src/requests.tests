import ./offer { Money }
import ./wording { amount_text }

fn parsed(line: Str) -> Request? {
  parse(line.words().list()) catch _ { none }
}

test "any amounts are read exactly, with or without their zeros" (fixed: Amount, rate: Amount) {
  padded = "{fixed.units / 10_000}.{(fixed.units % 10_000).zero_pad(4)}"
  expect parsed("add {padded} {amount_text(rate)}") == :add(fixed, rate, none)
}

test "an amount that's negative or too fine is refused, and never rounded" (amount: Amount) {
  expect parsed("add {amount.text()}{each(1, 5, 9)} 0") is none
  expect amount == 0 or parsed("add 0 -{amount.text()}") is none
}

test "the largest amount is read, and the next is refused" {
  expect parsed("add 922337203685477.5807 0") == :add(Money.units(Int.max_value()), 0, none)
  expect parsed("add 922337203685477.5808 0") is none
}

test "a request with a word too many or too few is refused" {
  line = each(
    "add 1 2",
    "add 1 2 --min 3",
    "add 1 2 --max 4 --min 3",
    "withdraw 1",
    "best 1",
    "stretches",
    "list",
  )
  words = line.words().list()
  expect parsed(line) is not none
  expect parsed("{line} 1") is none and parsed(words[..words.size - 1].join(" ")) is none
}

test "any limits are read exactly, in either order" (min: Tonnage, max: Tonnage) {
  (least, greatest) =
    ("--min {min.numerator}/{min.denominator}", "--max {max.numerator}/{max.denominator}")
  request = parsed(each("add 1 2 {least} {greatest}", "add 1 2 {greatest} {least}"))
  if i128(min.numerator) * max.denominator > i128(max.numerator) * min.denominator {
    expect request is none
  } else {
    expect request is some(:add(_, _, some(limits)))
      and limits.max == max
      and limits.min == if min.numerator == 0 { none } else { some(min) }
  }
}
