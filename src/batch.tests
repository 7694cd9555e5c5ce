test "a line that isn't text is refused, and not skipped" {
  expect parse(concat(["list\nadd 1 ", [u8(0xff)], "\nlist\n"])) fails BadLine {
    number: 2,
    mistake: :not_text,
  }
}

test "white space needs no newline after it" {
  space = each("", " ", "\t", "\r", "\u{a0}", "\u{feff}")
  expect parse(space) == []
  expect parse("list\n{space}") == [:list]
}

test "an unfinished line is cut off, whatever it holds" {
  line = each("list", "list ", "list\r", "add 1", "init", "\0")
  expect parse("list\n\n{line}") fails CutOff { number: 3 }
}

test "a batch that ends inside a character is cut off" {
  expect parse(concat(["list\n", "\u{a0}".bytes[..1]])) fails CutOff { number: 2 }
}
