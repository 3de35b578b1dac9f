test "case and spacing don't matter" {
  expect parse("  WHO ") == :play(:who)
  expect parse("") == :play(:look)
  expect parse("who me") fails :unknown_command
}

test "a name is up to 16 letters, and gets one capital" {
  expect parse_name(" hAZEL ") == "Hazel"
  expect parse_name("a".repeat(16)) is not none
  expect parse_name(each("", "two words", "r2d2", "zoë", "a\u{1b}", "aaaaaaaaaaaaaaaaa")) is none
}

test "no line makes a parser panic" (line: Text) {
  _ = parse_name(line)
  _ = parse(line) catch _ { return }
}
