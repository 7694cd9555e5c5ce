fn reprinted(text: Str) -> Text? { Tonnage.read(text).map(tons => "{tons}") }

test "a tonnage is read exactly, and printed in its lowest terms" {
  expect reprinted("1200") == "1200"
  expect reprinted("12.50") == "25/2"
  expect reprinted("5000/6") == "2500/3"
  expect reprinted("0/7") == "0"
  expect reprinted("0.000000000000000001") == "1/1000000000000000000"
  expect reprinted("9223372036854775807") == "9223372036854775807"
}

test "anything else is refused, and never rounded" {
  text = each("", ".", "-1", "+1", "1/0", "1/", "/2", "1.5/2", "1/2/3", "1.2.3", "1e3", "ten")
  expect Tonnage.read(text) is none
  expect Tonnage.read("9223372036854775808") is none
  expect Tonnage.read("0.0000000000000000001") is none
}

test "what's printed reads back as the same tonnage" (tons: Tonnage) {
  again = at(try Tonnage.read("{tons}"))
  expect not again.is_before(at(tons)) and not at(tons).is_before(again)
}

test "just above a tonnage is after it, and before any larger one" {
  third = at(try Tonnage.read("1/3"))
  above = Point { ..third, is_just_above: true }
  expect third.is_before(above) and not above.is_before(third)
  expect above.is_before(at(try Tonnage.read("0.333333333333333334")))
}

test "zeros at the end of the decimals change nothing" (whole: Natural, places: u32, zeros: u8) {
  text = each("{whole}.", "{whole % 1000}.{places}", ".{places}")
  expect reprinted(text) is not none and reprinted(text + "0".repeat(zeros)) == reprinted(text)
}
