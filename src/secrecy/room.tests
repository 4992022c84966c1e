// Tries the claims in room.stet with generated moves. The helpers are in ../room.tests.
import ../computer { Level }
import ../marks { Color }
import ../samples { Truth }

const every_action: List<Action> = [
  :look,
  :start,
  :walkthrough(none),
  :walkthrough(1),
  :name(:red),
  :name(:green),
  :name(:blue),
  :play(0),
  :play(1),
  :play(2),
  :play(3),
  :play(4),
  :pass,
  :bot("Kai", :sharp),
  :dismiss("Bo"),
]

// Is this room's game still going, with these marks among those that fit all that's been heard?
fn Room.might_be(self, truth: Arrangement) -> Bool {
  @is_playing() and @latest().game.island.knowledge.possible.has(truth)
}

// Do the twin's marks still fit, and has each sharp player played the same card in both rooms?
fn Room.is_heard_like(self, twin: Room, twin_truth: Arrangement) -> Bool {
  if not @might_be(twin_truth) { return false }
  for at, event in @latest().game.events {
    if event is :said(_, speaker, statement)
        and @latest().levels[speaker] == :sharp
        and twin.latest().game.events.get(at) is some(:said(_, _, other))
        and statement.card != other.card {
      return false
    }
  }

  true
}

// Leaves out what's sent to those who can see the mark at this seat.
fn Room.unless_seeing(self, seat: Seat, messages: [Message]) -> List<Message> {
  messages.filter(
    message => not readers(@members)
      .any(reader => reader.client == message.to and reader.seat is some(own) and own != seat)
  )
}

fn expect_secrecy(
  levels: [Level?],
  truth: Arrangement,
  seed: u64,
  seat: Seat,
  is_next_color: Bool,
  is_second_game: Bool,
  moves: [Move],
) {
  color = Color.all[(Int(truth[seat]) + if is_next_color { 1 } else { 2 }) % 3]
  other_truth = marks.recolored(truth, seat, color)
  var room = room_with(levels)
  if is_second_game {
    _ = room.start_with(truth.reversed(), seed)
    while room.is_playing() { _ = room.make(:time_out) }
  }

  var twin = copy room
  opener = room.next_opener()
  opening = room.start_with(truth, seed)
  twin_opening = twin.start_with(other_truth, seed)

  // A computer player that opens has already been heard.
  if levels[opener] is not none and not room.is_heard_like(twin, other_truth) { return }
  expect room.unless_seeing(seat, opening) == twin.unless_seeing(seat, twin_opening)

  for move in [:come_or_go(max_players)] + turn_by_turn(moves) {
    sent = room.make(move)
    twin_sent = twin.make(move)
    if not room.is_heard_like(twin, other_truth) { return }
    expect room.unless_seeing(seat, sent) == twin.unless_seeing(seat, twin_sent)

    for someone in [Int(seat), max_players] {
      for action in every_action {
        var tried = copy room, twin_tried = copy twin
        reply = tried.make(:act(someone, action))
        twin_reply = twin_tried.make(:act(someone, action))
        if tried.is_heard_like(twin_tried, other_truth) {
          expect tried.unless_seeing(seat, reply) == twin_tried.unless_seeing(seat, twin_reply)
        }
      }
    }
  }
}

// Plays in two rooms that differ only in one mark. Neither its wearer nor someone who's watching
// may be able to tell them apart, for as long as both fit what everyone has heard.
test "nothing that a player or a watcher is sent gives a mark away" (
  truth: Truth,
  seed: u64,
  any_seat: Seat,
  is_next_color: Bool,
  is_second_game: Bool,
  moves: Moves,
) {
  expect_secrecy(
    List.filled(truth.size, none),
    truth,
    seed,
    any_seat % truth.size,
    is_next_color,
    is_second_game,
    moves,
  )
}

// Nor when the others are computer players, as long as the sharp ones are heard to play the same
// cards.
test "computer players give no mark away" (
  seating: [Level?; 6],
  truth: Truth,
  seed: u64,
  any_seat: Seat,
  is_next_color: Bool,
  is_second_game: Bool,
  moves: Moves,
) {
  seat = any_seat % truth.size
  levels = List.filled_by(truth.size, at => if at == seat { none } else { seating[at] })
  expect_secrecy(levels, truth, seed, seat, is_next_color, is_second_game, moves)
}

test "someone who is watching is shown no marks and no cards, and is never asked to move" {
  var room = room_of(3), sent = List<Message>()
  _ = room.start_with([:red, :green, :blue], u64(each(0..4)))
  _ = room.make(:come_or_go(3))
  while room.is_playing() {
    sent.append(room.make(:act(3, :look)))
    sent.append(room.make(:take_turn(1, :red)))
  }

  for message in sent {
    if message.to != ClientId(3) { continue }
    expect ["You see", "Your cards", "Your turn", "You're called"].all(
      words => not message.text.contains(words)
    )
  }

  expect news_for(ClientId(3), sent).size == room.latest().game.events.size
}
