// What the scenes share: typing as a player, playing a game through, and reading what was sent.
import server/scenarios { write_bytes }

pub const trio: List<Text> = ["Ann", "Bo", "Cy"]
pub const five_bots = "bot kai sharp\nbot lea easy\nbot max sharp\nbot ned easy\nbot oz sharp"
pub const room_is_full = "That room is full. Type `join NAME ROOM` to use another.\n"

pub const too_few =
  "A game needs at least 3 players. Type `bot NAME easy` to add a computer player.\n"

// Sends a line on the named connection, which stays open, and returns what has arrived on it.
pub fn send(connection: Str, line: Str) -> Text {
  write_bytes(connection, "{line}\n", 1s).bytes().utf8_lossy()
}

pub fn receive(connection: Str) -> Text { write_bytes(connection, "", 200ms).bytes().utf8_lossy() }

// Reads and drops whatever has arrived on these connections.
pub fn drain(connections: [Str]) {
  for connection in connections { _ = receive(connection) }
}

// Joins each player on a connection of the same name, and reads what they've been sent.
pub fn join(players: [Str], room: Str = "lagoon") {
  for player in players {
    expect send(player, "join {player} {room}").contains("{player} joins.")
  }

  drain(players)
}

// Starts a game, and returns each player's color, as the next player sees it.
pub fn start_game(players: [Text]) -> List<Text> {
  opening =
    List.filled_by(players.size, at => send(players[at], if at == 0 { "start" } else { "" }))
  List.filled_by(players.size, at => {
    expect not opening[at].contains("{players[at]} is ")
    seen = opening[(at + 1) % players.size]
    color = ["red", "green", "blue"].first_where(color => seen.contains("{players[at]} is {color}"))
    color else panic("no color in {seen}")
  })
}

// Has everyone play their first card and name their true color. Returns what the first player read.
pub fn finish_game(players: [Text], colors: [Text]) -> Text {
  var transcript = ""
  while not transcript.contains("Game over.") {
    for at, player in players {
      reply = send(player, "play 1\nname {colors[at]}")
      if at == 0 { transcript.add(reply) }
    }
  }

  drain(players)
  transcript
}

// Starts a game in which Ann is the only person, and answers just her own prompts. Returns all that
// she read.
pub fn play_alone() -> Text {
  var transcript = send("Ann", "start")
  while not transcript.contains("Game over.") {
    is_her_turn = transcript.ends_with("Type `play NUMBER`, or `pass`.\n")
    expect is_her_turn or transcript.lines().last()?.starts_with("Type `name COLOR`") == true
    transcript.add(send("Ann", if is_her_turn { "play 1" } else { "name red" }))
  }

  transcript
}

// The sides of each card in the hand that this text shows.
pub fn listed_cards(text: Str) -> List<List<Text>> {
  var cards = List<List<Text>>()
  for line in text.lines() {
    if line.strip_prefix("  {cards.size + 1}. ") is some(side) { cards.push([side]) }
    if line.strip_prefix("     or: ") is some(side) { cards[cards.size - 1].push(side) }
  }

  cards
}

// The number after this name, in the line that begins with this heading.
pub fn number_for(name: Str, heading: Str, transcript: Str) -> Int {
  line = transcript.lines().last_where(line => line.starts_with(heading)) else panic("no {heading}")
  line.cut_text("{name} ").1?.split_in(ascii_set(",.")).first()?.to_int() else panic("no {name}")
}

pub fn totals_seen_by(connection: Str) -> Text {
  send(connection, "look").lines().last_where(line => line.starts_with("Running totals: "))
    else panic("no totals")
}
