// What becomes of totals and first turns as players come and go. The helpers are in ../room.tests.
import ../dice
import ../marks { Color }
import ../samples { Truth }

// Someone enters, wins these points and leaves.
fn Room.pass_through(edit self, name: Name, points: Int) {
  @join(ClientId(99), name)
  @members[@position_of(ClientId(99))].total += points
  @leave(ClientId(99))
  @unsent.clear()
}

fn Room.total_of(self, name: Name) -> Int? {
  @members.first_where(member => member.name == name)?.total
}

// What each name's total should be, kept from nothing but what the room is heard to say. `absent`
// has the names that have points, in the order that they left.
type Ledger { points: Map<Text, Int> = Map(), absent: List<Text> = [] }

fn Ledger.hear(edit self, lines: [Text]) {
  // Someone who is made way for has arrived by the time that the other leaves.
  for line in lines {
    if line.words().list() is [name, "joins.", ..] { @absent.retain(other => other != name) }
  }

  for line in lines {
    match line.words().list() {
      [name, "names", _, "and", "scores", won, _] =>
        @points.get_or_insert(name, 0) += won.to_int() else panic("no points")
      [name, "leaves."] => @see_off(name)
      else => {}
    }
  }
}

fn Ledger.see_off(edit self, name: Str) {
  if @points.has(name) { @absent.push(name) }
  if @absent.size > 100 { _ = @points.swap_remove(@absent.remove(0)) }
}

fn Ledger.total_of(self, name: Str) -> Int { @points.get(name) else 0 }

test "a room remembers the last 100 absent names that have points" {
  (others, total) = each((99, 2), (100, 0))
  var room = room_of(1)
  room.pass_through("Bo", 2)
  for number in 0..others {
    room.pass_through("Won{number}", 1)
    room.pass_through("Lost{number}", 0)
  }

  room.join(ClientId(1), "Bo")
  expect room.total_of("Bo") == total
}

test "whoever is next to be forgotten keeps their total when a computer player makes way for them" {
  var room = room_with([none, :easy, :easy, :easy, :easy])
  room.pass_through("Zed", 2)
  for number in 0..99 { room.pass_through("Won{number}", 1) }
  room.act(ClientId(0), :bot("Oz", :easy))
  room.members[5].total = 3

  room.join(ClientId(1), "Zed")
  expect room.total_of("Zed") == 2 and room.total_of("Oz") is none
  room.leave(ClientId(1))
  room.act(ClientId(0), :bot("Oz", :easy))
  expect room.total_of("Oz") == 3
}

type Crowd = Int where 92 <= it <= 100

test "whoever uses a name, and however they leave, its total is all that was scored under it" (
  truth: Truth,
  seed: u64,
  crowd: Crowd?,
  moves: Moves,
) {
  // The guests have won points before. With a crowd after them, they're close to being forgotten.
  var room = room_of(1), ledger = Ledger {}
  for name in people[1..] + List.filled_by(crowd else 0, number => Name("Won{number}")) {
    room.pass_through(name, 10)
    ledger.points[name] = 10
    ledger.see_off(name)
  }

  opening: List<Move> = [:come_or_go(6), :come_or_go(5), :bot(4), :start]
  with Random = dice.loaded(truth, seed) {
    for move in opening + keeping_ann(moves) {
      ledger.hear(texts_for(0, room.make(move)))
      for member in room.members { expect member.total == ledger.total_of(member.name) }
    }
  }
}

test "whoever comes and goes, all hear each event once, and a total is what its owner was heard to score" (
  truth: Truth,
  seed: u64,
  moves: Moves,
) {
  var room = room_of(truth.size), ledger = Ledger {}
  _ = room.start_with(truth, seed)

  // These turns try each color, and go on into further games.
  turns = List.filled_by(24, at => if at % 4 == 3 {
    Move.act(1, :start)
  } else {
    :take_turn(1, Color.all[at % 4])
  })

  for move in moves + turns {
    games = room.games_begun
    heard = room.latest().game.events.size
    sent = room.make(move)

    sitting = room.latest()
    events = sitting.game.events[if room.games_begun == games { heard } else { 0 }..]
    news = events.map(event => narration.event(event, sitting.names))
    for reader in readers(room.members) { expect news_for(reader.client, sent) == news }
    ledger.hear(news)
    for member in room.members { expect member.total == ledger.total_of(member.name) }
  }
}

// Who comes or goes before each of an evening's games.
type Traffic = List<Someone> where it.size <= 16
type Evening = List<Traffic> where it.size <= 16

// The opener goes to the back of the line, and so does a newcomer.
test "whoever comes and goes, players open games in the order of a line" (
  players: marks.PlayerCount,
  evening: Evening,
) {
  var room = room_of(players), line = copy people[..players]
  for traffic in evening {
    for someone in traffic {
      _ = room.make(:come_or_go(someone))
      line.retain(name => name != people[someone])
      if room.has(someone) { line.push(people[someone]) }
    }

    if line.size < min_players { continue }
    _ = room.start_with([:red, :green, :blue], 0)
    opener = line.remove(0)
    expect room.make(:time_out).any(message => message.text.contains("Round 1. {opener} says"))
    line.push(opener)
    while room.is_playing() { _ = room.make(:time_out) }
  }
}
