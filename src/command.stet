// Reads the lines that players type.
import ./fox { Fox }
import ./ground { Ground }
import ./plea { Manner, Plea, Trick }
import ./rabbit { Haul, Raid, max_haul }

pub const max_name_size = 16
const usual_haul = 5
const punctuation = ascii_set(",.;!")

pub type Command = play(Move) | help | quit

pub type Move =
  | look
  | who
  | raid(Raid)
  | stall
  | plead(Plea)
  | react(Reaction)
  | spy
  | whisper(Trick, Ground)
  | dig

// Whether a free rabbit that makes this move is then busy for a time.
pub fn Move.starts_a_wait(self) -> Bool {
  match self {
    :raid(_) | :spy | :whisper(_, _) | :dig => true
    :look | :who | :stall | :plead(_) | :react(_) => false
  }
}

pub type Reaction = bolt | howl | taunt

pub type Mistake =
  | unknown_command
  | unknown_garden
  | bad_haul
  | bad_plea
  | unknown_ground
  | repeated_plea
  | bad_whisper

pub fn parse(line: Str) -> Command fails Mistake {
  plain = punctuation_to_spaces(line).lower_ascii()
  words = plain.words().filter(word => not is_filler(word))
  match words {
    ["help"] => :help
    ["quit"] => :quit
    [] | ["look"] => :play(:look)
    ["who"] => :play(:who)
    ["raid" | "surrender"] => fail Mistake.unknown_garden
    ["raid", garden] => :play(:raid(Raid { fox: parse_fox(garden), haul: usual_haul }))
    ["raid", garden, haul] | ["raid", garden, haul, "carrot" | "carrots"] => {
      :play(:raid(Raid { fox: parse_fox(garden), haul: parse_haul(haul) }))
    }
    ["surrender", fox] => :play(:raid(Raid { fox: parse_fox(fox), haul: 0 }))
    ["bolt"] => :play(:react(:bolt))
    ["howl"] => :play(:react(:howl))
    ["taunt"] => :play(:react(:taunt))
    ["dig"] => :play(:dig)
    ["spy"] => :play(:spy)
    ["whisper", trick, place] => :play(parse_whisper(trick, place) else fail Mistake.bad_whisper)
    [first, ..] if first.starts_with("whisper") => fail Mistake.bad_whisper
    ["stall"] => :play(:stall)
    ["hush"] => :play(:plead(Plea {}))
    ["anywhere", "but", ground] => :play(:plead(parse_plea(["beg", ground])))
    ["beg" | "boast" | "shrug", ..] => :play(:plead(parse_plea(words)))
    else => fail Mistake.unknown_command
  }
}

// A mark just before a digit is kept, so that ".5" isn't read as 5. No command has a word with a
// mark in it, so such a line is refused.
fn punctuation_to_spaces(line: Str) -> Text {
  var bytes = copy line.bytes
  for at, byte in line.bytes {
    is_before_digit = line.get(at + 1) is some(next) and next.is_digit()
    if punctuation.has(byte) and not is_before_digit { bytes[at] = ' ' }
  }

  bytes.into_text() else panic("only ASCII was replaced")
}

fn is_filler(word: Str) -> Bool { word is "the" | "about" | "at" | "and" | "to" }

// Reads pairs of words, as in "beg briars boast bog".
fn parse_plea(words: [Str]) -> Plea {
  var plea = Plea {}
  for pair in words.chunks(2) {
    [trick, place] = pair else fail Mistake.bad_plea
    ground = Ground.from_name(place) else fail Mistake.unknown_ground
    if plea.manner(ground) != :silence { fail Mistake.repeated_plea }
    earlier = match trick {
      "beg" => replace(edit plea.beg, ground)
      "boast" => replace(edit plea.boast, ground)
      "shrug" => replace(edit plea.shrug, ground)
      else => fail Mistake.bad_plea
    }

    if earlier is not none { fail Mistake.repeated_plea }
  }

  plea
}

fn parse_whisper(trick: Str, place: Str) -> Move? {
  manner = try Manner.from_name(trick)
  Move.whisper(try Trick.of(manner), try Ground.from_name(place))
}

// A fox goes by its own name, or by its garden's.
fn parse_fox(word: Str) -> Fox {
  Fox.all.first_where(fox => word == fox.garden or word == fox.name)
    else fail Mistake.unknown_garden
}

fn parse_haul(word: Str) -> Haul {
  if word.to_int() is some(count) and 1 <= count <= max_haul {
    count
  } else {
    fail Mistake.bad_haul
  }
}

// Returns the name with one capital, so that two spellings can't pass for two rabbits. Other
// players see it, so it has only letters, and it can't be a fox's.
pub fn parse_name(line: Str) -> Text? {
  name = line.trim()
  if not (1 <= name.size <= max_name_size and name.bytes.all(byte => byte.is_letter())) {
    return none
  }

  if Fox.from_name(name.lower_ascii()) is not none { return none }
  name[..1].upper_ascii() + name[1..].lower_ascii()
}
