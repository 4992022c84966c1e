// The lines that a player may type.

const max_name_size = 16
const default_room = "lagoon"

// Others see a name, so it can't hold anything that would pass for another message.
pub type Name = Text where is_name(it)

fn is_name(text: Str) -> Bool {
  1 <= text.size <= max_name_size and text.bytes.all(byte => byte.is_letter() or byte.is_digit())
}

pub type Command = join(name: Name, room: Name) | help | quit

// Why a command wasn't carried out, in words for the player who typed it.
pub data Refusal { reason: Text }

pub fn parse(line: Str) -> Command fails Refusal {
  lowered = line.lower_ascii()
  match lowered.words().list() {
    ["join", name] => :join(parse_name(capitalized(name)), parse_name(default_room))
    ["join", name, room] => :join(parse_name(capitalized(name)), parse_name(room))
    ["help"] => :help
    ["quit"] => :quit
    else => fail Refusal { reason: "I don't understand that. Type `help` for the commands." }
  }
}

fn parse_name(word: Str) -> Name {
  Name.of(word) else fail Refusal { reason: "A name is 1 to {max_name_size} letters or digits." }
}

fn capitalized(word: Str) -> Text {
  initial = word.first_bytes(1)
  initial.upper_ascii() + word[initial.size..]
}

test parse {
  "join ann"         => :join("Ann", "lagoon")
  " JOIN  aNN Reef " => :join("Ann", "reef")
  "quit"             => :quit
}

test "a name is short and plain" {
  name = each("a:b", "émile", "a\u{1b}[2J", "abcdefghijklmnopq")
  expect parse("join {name}") fails Refusal { .. }
  expect parse("join ann {name}") fails Refusal { .. }
}
