// The lines that a player may type.
import ./computer { Level }
import ./marks { Color }

const max_name_size = 16
const default_room = "lagoon"

// Others see a name, so it can't hold anything that would pass for another message.
pub type Name = Text where is_name(it)

fn is_name(text: Str) -> Bool {
  1 <= text.size <= max_name_size and text.bytes.all(byte => byte.is_letter() or byte.is_digit())
}

pub type Command = join(name: Name, room: Name) | in_room(Action) | help | quit

pub type Action =
  | start
  | play(number: Int)
  | pass
  | name(Color)
  | look
  | walkthrough(step: Int?)
  | bot(name: Name, level: Level)
  | dismiss(Name)

// Why a command wasn't carried out, in words for the player who typed it.
pub data Refusal { reason: Text }

pub fn parse(line: Str) -> Command fails Refusal {
  lowered = line.lower_ascii()
  match lowered.words().list() {
    ["join", name] => :join(parse_name(capitalized(name)), parse_name(default_room))
    ["join", name, room] => :join(parse_name(capitalized(name)), parse_name(room))
    ["start"] => :in_room(:start)
    ["play", number] => :in_room(:play(parse_number(number)))
    ["pass"] => :in_room(:pass)
    ["name", color] => :in_room(:name(parse_color(color)))
    ["look"] => :in_room(:look)
    ["walkthrough"] => :in_room(:walkthrough(none))
    ["walkthrough", number] => :in_room(:walkthrough(parse_number(number)))
    ["bot", name, level] => :in_room(:bot(parse_name(capitalized(name)), parse_level(level)))
    ["dismiss", name] => :in_room(:dismiss(parse_name(capitalized(name))))
    ["help"] => :help
    ["quit"] => :quit
    else => fail Refusal { reason: "I don't understand that. Type `help` for the commands." }
  }
}

fn parse_name(word: Str) -> Name {
  Name.of(word) else fail Refusal { reason: "A name is 1 to {max_name_size} letters or digits." }
}

fn parse_number(word: Str) -> Int {
  word.to_int() else fail Refusal { reason: "That needs a number." }
}

fn parse_color(word: Str) -> Color {
  Color.from_name(word) else fail Refusal { reason: "The colors are red, green and blue." }
}

fn parse_level(word: Str) -> Level {
  Level.from_name(word) else fail Refusal { reason: "The levels are easy and sharp." }
}

fn capitalized(word: Str) -> Text {
  initial = word.first_bytes(1)
  initial.upper_ascii() + word[initial.size..]
}

test parse {
  "join ann"         => :join("Ann", "lagoon")
  " JOIN  aNN Reef " => :join("Ann", "reef")
  "play 2"           => :in_room(:play(2))
  "Name RED"         => :in_room(:name(:red))
  "bot KAI Sharp"    => :in_room(:bot("Kai", :sharp))
  "dismiss kai"      => :in_room(:dismiss("Kai"))
  "quit"             => :quit
}

expect parse("name mauve") fails Refusal { .. }
expect parse("play 99999999999999999999") fails Refusal { .. }

test "a name is short and plain" {
  name = each("a:b", "émile", "a\u{1b}[2J", "abcdefghijklmnopq")
  expect parse("join {name}") fails Refusal { .. }
  expect parse("join ann {name}") fails Refusal { .. }
  expect parse("bot {name} easy") fails Refusal { .. }
  expect parse("dismiss {name}") fails Refusal { .. }
}
