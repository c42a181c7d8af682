fn show(lines: [Line]) -> Text {
  lines.map(line => "{line.number}:{line.keyword}<{line.rest}>({show(line.children)})").join(" ")
}

test "lines nest by their indentation" {
  expect show(parse("a  b c \n  d\n      e\n  f\ng")) == "1:a<b c>(2:d<>(3:e<>()) 4:f<>()) 5:g<>()"
}

test "comments, blank lines, a byte-order mark and CR LF are skipped" {
  expect show(parse("\u{feff}# a\r\n\r\nb # c\r\n     # d\r\n  e\r\n")) == "3:b<# c>(5:e<>())"
  expect parse("").is_empty()
}

test "unclear indentation is a mistake" {
  expect parse("a\n    b\n  c") fails Mistake { line: 3, .. }
  expect parse(" a") fails Mistake { line: 1, .. }
  expect parse("a\n\tb") fails Mistake { line: 2, message: "indent with spaces only" }
}

test "a NUL, which no command could be given, is a mistake" {
  expect parse("a\nb \u{0}") fails Mistake { line: 2, .. }
}
