test "case and spacing don't matter" {
  expect parse("  WHO ") == :play(:who)
  expect parse("") == :play(:look)
  expect parse("who me") fails :unknown_command
}

test "a raid names a garden or its fox, and takes 1 to 10 carrots" {
  expect parse("raid mill") == :play(:raid(Raid { fox: :rufus, haul: 5 }))
  expect parse("raid Tod 10") == :play(:raid(Raid { fox: :tod, haul: 10 }))
  expect parse(each("raid", "raid moon", "raid 5")) fails :unknown_garden
  expect parse("raid mill {each("0", "11", "-1", "lots", "99999999999999999999")}") fails :bad_haul
}

test "a plea uses each trick once at most, and each on its own ground" {
  expect parse("hush") == :play(:plead(Plea {}))
  expect parse("shrug gorse beg briars boast bog")
    == :play(:plead(Plea { beg: :briars, boast: :bog, shrug: :gorse }))
  expect parse(each("beg", "beg bog boast", "beg bog sing gorse")) fails :bad_plea
  expect parse("beg moon") fails :unknown_ground
  expect parse(each("beg bog beg gorse", "beg bog boast bog")) fails :repeated_plea
}

test "a stall takes no other word, apart from small ones" {
  expect parse(each("stall", "Stall!", "and stall")) == :play(:stall)
  expect parse(
    "stall {each("10", "reynard", "the fox", "stall", "beg bog")}"
  ) fails :unknown_command
}

test "a whisper names one trick and one ground" {
  trick = each(Manner.beg, :boast, :shrug)
  ground = each(Ground.all)
  expect parse("whisper {trick.name} {ground.name}") == :play(:whisper(trick, ground))
  expect parse("Whisper, boast about the bog!") == :play(:whisper(:boast, :bog))
}

test "any other line that begins with whisper is refused as a bad one" {
  expect parse(
    each(
      "whisper",
      "whisper bog",
      "whisper beg",
      "whisper hush bog",
      "whisper silence bog",
      "whisper beg moon",
      "whisper bog beg",
      "whisper beg bog boast gorse",
      "whisper anywhere but the bog",
      "whisper,5",
      "Whispering beg bog",
    )
  ) fails :bad_whisper
}

test "small words can be put in or left out" {
  expect parse("Anywhere but the Briars") == parse("beg briars")
  expect parse("boast about the bog and shrug at the gorse") == parse("boast bog shrug gorse")
  expect parse("surrender to Tod") == :play(:raid(Raid { fox: :tod, haul: 0 }))
}

test "punctuation counts as a space" {
  expect parse("Anywhere but the briars!") == parse("beg briars")
  expect parse(each("beg bog, boast gorse.", "beg bog;boast gorse")) == parse("beg bog boast gorse")
  expect parse("Bolt!!") == :play(:react(:bolt))
  expect parse("...") == :play(:look)
  expect parse("Raid the manor, 3.") == :play(:raid(Raid { fox: :reynard, haul: 3 }))
  expect parse("beg bog, beg gorse") fails :repeated_plea
}

test "punctuation before a digit isn't taken for a space" {
  expect parse("raid manor {each(".5", "1.5", "0,005")}") fails :bad_haul
}

test "a raid's number may be followed by carrot or carrots" {
  expect parse("raid manor 3 carrots") == :play(:raid(Raid { fox: :reynard, haul: 3 }))
  expect parse("raid mill 1 carrot") == :play(:raid(Raid { fox: :rufus, haul: 1 }))
  expect parse("raid manor {each("11 carrots", "0 carrots", "carrots")}") fails :bad_haul
  expect parse(
    each("raid manor carrots 3", "raid manor 3 turnips", "surrender tod carrots")
  ) fails :unknown_command
}

table Mark    | typed: Str {
  space       | " "
  comma       | ","
  full_stop   | "."
  semicolon   | ";"
  exclamation | "!"
}

const plain_lines: List<Text> = [
  "",
  "help",
  "quit",
  "look",
  "who",
  "dig",
  "spy",
  "stall",
  "hush",
  "bolt",
  "howl",
  "taunt",
  "raid mill",
  "raid the manor 10",
  "raid abbey 1 carrot",
  "raid tod 3 carrots",
  "surrender to rufus",
  "anywhere but the briars",
  "whisper shrug at the bog",
  "beg bog boast gorse shrug scree",
]

test "any command means the same however it's punctuated, unless a mark comes just before a digit" (
  gaps: [List<Mark>; 6],
  ending: List<Mark>,
) {
  for plain in plain_lines {
    var line = "", has_mark_before_digit = false
    for at, word in plain.words().list() {
      gap = if at > 0 and gaps[at].is_empty() { " " } else { type_out(gaps[at]) }
      if word[0].is_digit() and not gap.ends_with(" ") { has_mark_before_digit = true }
      line += gap + word
    }

    line += type_out(ending)
    if has_mark_before_digit {
      expect parse(line) fails _
    } else {
      expect parse(line) == parse(plain)
    }

    if ending.last() is some(mark) and mark != :space { expect parse(line + "5") fails _ }
  }
}

fn type_out(marks: [Mark]) -> Text { marks.map(mark => mark.typed).join("") }

test "a name is up to 16 letters, and gets one capital" {
  expect parse_name(" hAZEL ") == "Hazel"
  expect parse_name("a".repeat(16)) is not none
  expect parse_name(each("", "TOD", "two words", "r2d2", "zoë", "a\u{1b}", "aaaaaaaaaaaaaaaaa"))
    is none
}

test "no line makes a parser panic" (line: Text) {
  _ = parse_name(line)
  _ = parse(line) catch _ { return }
}
