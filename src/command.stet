// Reads the lines that players type.

pub const max_name_size = 16

pub type Command = play(Move) | help | quit

pub type Move = look | who

pub type Mistake = unknown_command

pub fn parse(line: Str) -> Command fails Mistake {
  lowered = line.lower_ascii()
  match lowered.words().list() {
    ["help"] => :help
    ["quit"] => :quit
    [] | ["look"] => :play(:look)
    ["who"] => :play(:who)
    else => fail Mistake.unknown_command
  }
}

// Returns the name with one capital, so that two spellings can't pass for two rabbits. Other
// players see it, so it has only letters.
pub fn parse_name(line: Str) -> Text? {
  name = line.trim()
  if not (1 <= name.size <= max_name_size and name.bytes.all(byte => byte.is_letter())) {
    return none
  }

  name[..1].upper_ascii() + name[1..].lower_ascii()
}
