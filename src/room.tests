import ./computer { Level }
import ./dice
import ./marks { Color }
import ./samples { Passes, Truth }

const move_time = 1m
const people: List<Name> = ["Ann", "Bo", "Cy", "Di", "Ed", "Flo", "Gus"]

// Someone is a position in `people`, which is also their ClientId and their first seat.
type Someone = Int where 0 <= it <= max_players
type CardNumber = Int where 1 <= it <= 3

// Something that happens in a room. `act` may be any command, but is seldom one that's accepted, so
// the cases after it are there to make things happen.
type Move =
  | come_or_go(Someone)
  | time_out
  | act(Someone, Action)
  // These are made by whomever the game is waiting for. `finish` takes all the turns that are left.
  | take_turn(CardNumber, Color)
  | pass_turn
  | finish
  // These are typed by the person who has been there longest.
  | start
  | bot(Someone)
  | dismiss(Someone)

type Moves = List<Move> where it.size <= 36

// Leaves out the moves that skip the rest of a game, for a test that looks at each turn.
fn turn_by_turn(moves: [Move]) -> List<Move> { moves.filter(move => move is not :finish) }

// Leaves out the moves that could remove Ann, for a test that goes by what she hears.
fn keeping_ann(moves: [Move]) -> List<Move> {
  moves.filter(move => move is not :come_or_go(0) | :act(_, :dismiss("Ann")))
}

fn room_of(players: Int) -> Room { room_with(List.filled(players, none)) }

// Each place has a computer player of this level, or else a person.
fn room_with(levels: [Level?]) -> Room {
  var room = Room("reef", move_time)
  for at, level in levels {
    room.admit(
      if level is some(chosen) { :computer(chosen) } else { :person(ClientId(at)) },
      people[at],
    )
  }

  room
}

// Returns all that's sent because of the move, including a refusal.
fn Room.make(edit self, move: Move) -> List<Message> {
  now = Clock.monotonic()
  match move {
    :take_turn(number, color) => for reader in readers(@members) {
      if reader.seat is some(seat) {
        game = @latest().game
        if game.standings[seat] is :called(_) {
          return @make(:act(Int(reader.client), :name(color)))
        }

        if game.phase() == :speaking(seat) { return @make(:act(Int(reader.client), :play(number))) }
      }
    }
    :pass_turn => for reader in readers(@members) {
      if reader.seat is some(seat) and @latest().game.phase() == :speaking(seat) {
        return @make(:act(Int(reader.client), :pass))
      }
    }
    :act(someone, action) => if @has(someone) {
      @act(ClientId(someone), action) catch refusal { @tell(ClientId(someone), refusal.reason) }
    }
    :come_or_go(someone) => if @has(someone) {
      @leave(ClientId(someone))
    } else {
      @join(ClientId(someone), people[someone]) catch refusal {
        @tell(ClientId(someone), refusal.reason)
      }
    }
    :time_out => @time_out_if_overdue(now + move_time)
    :finish => {
      var sent = List<Message>()
      while @is_playing() { sent.append(@make(:take_turn(1, :red))) }
      return sent
    }
    :start => return @act_as_host(:start)
    :bot(someone) => return @act_as_host(:bot(people[someone], :easy))
    :dismiss(someone) => return @act_as_host(:dismiss(people[someone]))
  }

  @take_messages(now)
}

fn Room.act_as_host(edit self, action: Action) -> List<Message> {
  host = readers(@members).first()?.client else return []
  @make(:act(Int(host), action))
}

fn Room.has(self, someone: Someone) -> Bool {
  @members.any(member => member.player == :person(ClientId(someone)))
}

// The game that began last, whether or not it's over.
fn Room.latest(self) -> read Sitting {
  if @current is some(sitting) { return sitting }
  @finished else panic("no game has begun")
}

fn Room.start_with(edit self, truth: Arrangement, seed: u64) -> List<Message> {
  with Random = dice.loaded(truth, seed) { @make(:start) }
}

const every_action: List<Action> = [
  :look,
  :start,
  :walkthrough(none),
  :walkthrough(1),
  :name(:red),
  :name(:green),
  :name(:blue),
  :play(0),
  :play(1),
  :play(2),
  :play(3),
  :play(4),
  :pass,
  :bot("Kai", :sharp),
  :dismiss("Bo"),
]

// Is this room's game still going, with these marks among those that fit all that's been heard?
fn Room.might_be(self, truth: Arrangement) -> Bool {
  @is_playing() and @latest().game.island.knowledge.possible.has(truth)
}

// Do the twin's marks still fit, and has each sharp player played the same card in both rooms?
fn Room.is_heard_like(self, twin: Room, twin_truth: Arrangement) -> Bool {
  if not @might_be(twin_truth) { return false }
  for at, event in @latest().game.events {
    if event is :said(_, speaker, statement)
        and @latest().levels[speaker] == :sharp
        and twin.latest().game.events.get(at) is some(:said(_, _, other))
        and statement.card != other.card {
      return false
    }
  }

  true
}

// Leaves out what's sent to those who can see the mark at this seat.
fn Room.unless_seeing(self, seat: Seat, messages: [Message]) -> List<Message> {
  messages.filter(
    message => not readers(@members)
      .any(reader => reader.client == message.to and reader.seat is some(own) and own != seat)
  )
}

// Plays in two rooms that differ only in one mark. Neither its wearer nor someone who's watching
// may be able to tell them apart, for as long as both fit what everyone has heard.
test "nothing that a player or a watcher is sent gives a mark away" (
  truth: Truth,
  seed: u64,
  any_seat: Seat,
  is_next_color: Bool,
  is_second_game: Bool,
  moves: Moves,
) {
  expect_secrecy(
    List.filled(truth.size, none),
    truth,
    seed,
    any_seat % truth.size,
    is_next_color,
    is_second_game,
    moves,
  )
}

// Nor when the others are computer players, as long as the sharp ones are heard to play the same
// cards.
test "computer players give no mark away" (
  seating: [Level?; 6],
  truth: Truth,
  seed: u64,
  any_seat: Seat,
  is_next_color: Bool,
  is_second_game: Bool,
  moves: Moves,
) {
  seat = any_seat % truth.size
  levels = List.filled_by(truth.size, at => if at == seat { none } else { seating[at] })
  expect_secrecy(levels, truth, seed, seat, is_next_color, is_second_game, moves)
}

fn expect_secrecy(
  levels: [Level?],
  truth: Arrangement,
  seed: u64,
  seat: Seat,
  is_next_color: Bool,
  is_second_game: Bool,
  moves: [Move],
) {
  color = Color.all[(Int(truth[seat]) + if is_next_color { 1 } else { 2 }) % 3]
  other_truth = marks.recolored(truth, seat, color)
  var room = room_with(levels)
  if is_second_game {
    _ = room.start_with(truth.reversed(), seed)
    while room.is_playing() { _ = room.make(:time_out) }
  }

  var twin = copy room
  opener = room.next_opener()
  opening = room.start_with(truth, seed)
  twin_opening = twin.start_with(other_truth, seed)

  // A computer player that opens has already been heard.
  if levels[opener] is not none and not room.is_heard_like(twin, other_truth) { return }
  expect room.unless_seeing(seat, opening) == twin.unless_seeing(seat, twin_opening)

  for move in [:come_or_go(max_players)] + turn_by_turn(moves) {
    sent = room.make(move)
    twin_sent = twin.make(move)
    if not room.is_heard_like(twin, other_truth) { return }
    expect room.unless_seeing(seat, sent) == twin.unless_seeing(seat, twin_sent)

    for someone in [Int(seat), max_players] {
      for action in every_action {
        var tried = copy room, twin_tried = copy twin
        reply = tried.make(:act(someone, action))
        twin_reply = twin_tried.make(:act(someone, action))
        if tried.is_heard_like(twin_tried, other_truth) {
          expect tried.unless_seeing(seat, reply) == twin_tried.unless_seeing(seat, twin_reply)
        }
      }
    }
  }
}

// The lines that this client is sent about what happens in the game.
fn news_for(client: ClientId, messages: [Message]) -> List<Text> {
  messages
    .filter(message => message.to == client)
    .map(message => message.text)
    .filter(
      text => text.starts_with("\nRound ")
        or text.starts_with("The bell rings.")
        or text.words().get(1) == "names"
    )
}

test "whoever comes and goes, all hear each event once, and a total is what its owner was heard to score" (
  truth: Truth,
  seed: u64,
  moves: Moves,
) {
  var room = room_of(truth.size), ledger = Ledger {}
  _ = room.start_with(truth, seed)

  // These turns try each color, and go on into further games.
  turns = List.filled_by(24, at => if at % 4 == 3 {
    Move.act(1, :start)
  } else {
    :take_turn(1, Color.all[at % 4])
  })

  for move in moves + turns {
    games = room.games_begun
    heard = room.latest().game.events.size
    sent = room.make(move)

    sitting = room.latest()
    events = sitting.game.events[if room.games_begun == games { heard } else { 0 }..]
    news = events.map(event => narration.event(event, sitting.names))
    for reader in readers(room.members) { expect news_for(reader.client, sent) == news }
    ledger.hear(news)
    for member in room.members { expect member.total == ledger.total_of(member.name) }
  }
}

test "someone who is watching is shown no marks and no cards, and is never asked to move" {
  var room = room_of(3), sent = List<Message>()
  _ = room.start_with([:red, :green, :blue], u64(each(0..4)))
  _ = room.make(:come_or_go(3))
  while room.is_playing() {
    sent.append(room.make(:act(3, :look)))
    sent.append(room.make(:take_turn(1, :red)))
  }

  for message in sent {
    if message.to != ClientId(3) { continue }
    expect ["You see", "Your cards", "Your turn", "You're called"].all(
      words => not message.text.contains(words)
    )
  }

  expect news_for(ClientId(3), sent).size == room.latest().game.events.size
}

// Who comes or goes before each of an evening's games.
type Traffic = List<Someone> where it.size <= 16
type Evening = List<Traffic> where it.size <= 16

// The opener goes to the back of the line, and so does a newcomer.
test "whoever comes and goes, players open games in the order of a line" (
  players: marks.PlayerCount,
  evening: Evening,
) {
  var room = room_of(players), line = copy people[..players]
  for traffic in evening {
    for someone in traffic {
      _ = room.make(:come_or_go(someone))
      line.retain(name => name != people[someone])
      if room.has(someone) { line.push(people[someone]) }
    }

    if line.size < min_players { continue }
    _ = room.start_with([:red, :green, :blue], 0)
    opener = line.remove(0)
    expect room.make(:time_out).any(message => message.text.contains("Round 1. {opener} says"))
    line.push(opener)
    while room.is_playing() { _ = room.make(:time_out) }
  }
}

fn texts_for(someone: Someone, messages: [Message]) -> List<Text> {
  messages.filter(message => message.to == ClientId(someone)).map(message => message.text)
}

// Ann, Kai and Lea are green, red and green, and Di is watching. Lea is a computer player, and so
// is Kai if he has a level. Returns the room, and what's sent when Ann opens by saying that she and
// Lea wear the same color.
fn after_ann_and_lea_are_called(kai: Level?) -> (Room, List<Message>) {
  for seed in 0..100 {
    var room = room_of(1)
    room.admit(if kai is some(level) { :computer(level) } else { :person(ClientId(1)) }, "Kai")
    room.act(ClientId(0), :bot("Lea", :sharp))
    _ = room.start_with([:green, :red, :green], u64(seed))
    _ = room.make(:come_or_go(3))
    at = room.latest().game.hand_shown_to(0).find_where(sides => sides[0].card == :alike(0, 2))
      else continue
    sent = room.make(:act(0, :play(at + 1)))
    return (room, sent)
  }

  panic("Ann is never dealt that card")
}

test "a computer player names its color before any person is prompted" {
  (_, sent) = after_ann_and_lea_are_called(each(none, some(Level.easy), some(Level.sharp)))
  news: List<Text> = [
    "\nRound 1. Ann says: \"Ann and Lea wear the same color.\"",
    "The bell rings. Ann and Lea could now be certain. Still in the dark: Kai.",
    "Lea names green, and scores 2 points!",
  ]
  expect texts_for(0, sent)
    == news + ["You're called! You see: Kai is red, Lea is green.\nType `name COLOR` for 2 points."]
  expect texts_for(3, sent) == news + ["Waiting for Ann to name a color."]
}

test "once no person has a move left, the computer players finish the game at once" {
  var room = after_ann_and_lea_are_called(each(Level.all)).0
  heard =
    texts_for(3, room.make(each(Move.act(0, :name(:green)), :time_out, :come_or_go(0)))).join("\n")
  expect [
    "Round 2. Kai says:",
    "Kai names red, and scores 1 point!",
    "=== Walkthrough ===",
    "Game over.",
  ].all(words => heard.contains(words))
  expect not heard.contains("Waiting for") and not room.is_playing()
}

test "whoever acts, leaves or runs out of time, a game only waits for people" (
  seating: [Level?; 5],
  truth: Truth,
  seed: u64,
  moves: Moves,
) {
  var room = room_with([none] + seating[..truth.size - 1])
  var sent = room.start_with(truth, seed)
  for move in turn_by_turn(moves) + [:take_turn(1, :red), :time_out] {
    for message in sent {
      line = message.text.lines().last_where(line => line.starts_with("Waiting for ")) else continue
      for seat, name in room.latest().names {
        expect room.latest().levels[seat] is none
          or not line.words().any(word => word.trim_suffix(",") == name)
      }
    }

    // A game that's still going has a person in it who can move it on.
    var tried = copy room
    expect not room.is_playing() or not tried.make(:take_turn(1, :red)).is_empty()
    sent = room.make(move)
  }
}

// Someone enters, wins these points and leaves.
fn Room.pass_through(edit self, name: Name, points: Int) {
  @join(ClientId(99), name)
  @members[@position_of(ClientId(99))].total += points
  @leave(ClientId(99))
  @unsent.clear()
}

fn Room.total_of(self, name: Name) -> Int? {
  @members.first_where(member => member.name == name)?.total
}

test "a room remembers the last 100 absent names that have points" {
  (others, total) = each((99, 2), (100, 0))
  var room = room_of(1)
  room.pass_through("Bo", 2)
  for number in 0..others {
    room.pass_through("Won{number}", 1)
    room.pass_through("Lost{number}", 0)
  }

  room.join(ClientId(1), "Bo")
  expect room.total_of("Bo") == total
}

// What each name's total should be, kept from nothing but what the room is heard to say. `absent`
// has the names that have points, in the order that they left.
type Ledger { points: Map<Text, Int> = Map(), absent: List<Text> = [] }

fn Ledger.hear(edit self, lines: [Text]) {
  // Someone who is made way for has arrived by the time that the other leaves.
  for line in lines {
    if line.words().list() is [name, "joins.", ..] { @absent.retain(other => other != name) }
  }

  for line in lines {
    match line.words().list() {
      [name, "names", _, "and", "scores", won, _] =>
        @points.get_or_insert(name, 0) += won.to_int() else panic("no points")
      [name, "leaves."] => @see_off(name)
      else => {}
    }
  }
}

fn Ledger.see_off(edit self, name: Str) {
  if @points.has(name) { @absent.push(name) }
  if @absent.size > 100 { _ = @points.swap_remove(@absent.remove(0)) }
}

fn Ledger.total_of(self, name: Str) -> Int { @points.get(name) else 0 }

type Crowd = Int where 92 <= it <= 100

test "whoever uses a name, and however they leave, its total is all that was scored under it" (
  truth: Truth,
  seed: u64,
  crowd: Crowd?,
  moves: Moves,
) {
  // The guests have won points before. With a crowd after them, they're close to being forgotten.
  var room = room_of(1), ledger = Ledger {}
  for name in people[1..] + List.filled_by(crowd else 0, number => Name("Won{number}")) {
    room.pass_through(name, 10)
    ledger.points[name] = 10
    ledger.see_off(name)
  }

  opening: List<Move> = [:come_or_go(6), :come_or_go(5), :bot(4), :start]
  with Random = dice.loaded(truth, seed) {
    for move in opening + keeping_ann(moves) {
      ledger.hear(texts_for(0, room.make(move)))
      for member in room.members { expect member.total == ledger.total_of(member.name) }
    }
  }
}

test "whoever is next to be forgotten keeps their total when a computer player makes way for them" {
  var room = room_with([none, :easy, :easy, :easy, :easy])
  room.pass_through("Zed", 2)
  for number in 0..99 { room.pass_through("Won{number}", 1) }
  room.act(ClientId(0), :bot("Oz", :easy))
  room.members[5].total = 3

  room.join(ClientId(1), "Zed")
  expect room.total_of("Zed") == 2 and room.total_of("Oz") is none
  room.leave(ClientId(1))
  room.act(ClientId(0), :bot("Oz", :easy))
  expect room.total_of("Oz") == 3
}

// What someone is sent when they ask for the walkthrough, and for steps in it and outside it.
fn Room.walkthroughs_for(edit self, client: ClientId) -> List<Text> {
  [none, some(0), some(1), some(2), some(999)].map(step => {
    [message] = @make(:act(Int(client), :walkthrough(step))) else panic("not just one reply")
    expect message.to == client
    message.text
  })
}

test "whatever happens, everyone gets the walkthrough of the last game that they heard end" (
  truth: Truth,
  seed: u64,
  moves: Moves,
) {
  var room = room_of(3), games_over = 0
  var expected: List<Text> = List.filled(5, "The walkthrough comes when a game is over.")
  with Random = dice.loaded(truth, seed) {
    for move in [Move.start] + keeping_ann(moves) + [:finish, :start] {
      heard = texts_for(0, room.make(move))
      if heard.any(text => text.starts_with("\n=== Game ")) {
        expected = expected.map(text => {
          is_refusal = ["The walkthrough comes", "Choose a step", "No card was played"].any(
            words => text.starts_with(words)
          )
          if is_refusal { text } else { "From game {games_over}:\n{text}" }
        })
      }

      if heard.first_where(text => text.starts_with("\n=== Walkthrough ===")) is some(closing) {
        games_over += 1
        expected = room.walkthroughs_for(ClientId(0))
        expect closing == "\n{expected[0]}"
      }

      // The one who came last may have had no part in that game, or in this one.
      newest = readers(room.members).last()?.client else panic("Ann has left")
      expect room.walkthroughs_for(newest) == expected
    }
  }
}

test "a prompt, or a look, offers a pass exactly when it would be accepted" (
  seating: [Level?; 5],
  truth: Truth,
  seed: u64,
  passes: Passes,
  moves: Moves,
) {
  var room = room_with([none] + seating[..truth.size - 1])
  var sent = room.start_with(truth, seed), last_prompts = Map<ClientId, Text>()
  turns = (passes + List.filled(max_players + 1, true)).map(is_pass => if is_pass {
    Move.pass_turn
  } else {
    :take_turn(1, :red)
  })

  for move in turns + turn_by_turn(moves) + turns {
    for message in sent {
      if ["Your turn.", "You're called!", "Waiting for", "\nGame over."].any(
        words => message.text.starts_with(words)
      ) {
        last_prompts[message.to] = message.text
      }
    }

    for reader in readers(room.members) {
      var tried = copy room
      is_accepted = {
        tried.act(reader.client, :pass)
        true
      } catch _ {
        false
      }

      expect room.look(reader.client).contains("`pass`") == is_accepted
      expect (last_prompts.get(reader.client)?.contains("`pass`") == true) == is_accepted
    }

    if move is :come_or_go(someone) { _ = last_prompts.swap_remove(ClientId(someone)) }
    sent = room.make(move)
  }
}
