// How a room runs its games. Its helpers also serve room/admission.tests and secrecy/room.tests.
import ./computer { Level }
import ./dice
import ./marks { Color }
import ./samples { Passes, Truth }

const move_time = 1m
const people: List<Name> = ["Ann", "Bo", "Cy", "Di", "Ed", "Flo", "Gus"]

// Someone is a position in `people`, which is also their ClientId and their first seat.
type Someone = Int where 0 <= it <= max_players
type CardNumber = Int where 1 <= it <= 3

// Something that happens in a room. `act` may be any command, but is seldom one that's accepted, so
// the cases after it are there to make things happen.
type Move =
  | come_or_go(Someone)
  | time_out
  | act(Someone, Action)
  // These are made by whomever the game is waiting for. `finish` takes all the turns that are left.
  | take_turn(CardNumber, Color)
  | pass_turn
  | finish
  // These are typed by the person who has been there longest.
  | start
  | bot(Someone)
  | dismiss(Someone)

type Moves = List<Move> where it.size <= 36

// Leaves out the moves that skip the rest of a game, for a test that looks at each turn.
fn turn_by_turn(moves: [Move]) -> List<Move> { moves.filter(move => move is not :finish) }

// Leaves out the moves that could remove Ann, for a test that goes by what she hears.
fn keeping_ann(moves: [Move]) -> List<Move> {
  moves.filter(move => move is not :come_or_go(0) | :act(_, :dismiss("Ann")))
}

fn room_of(players: Int) -> Room { room_with(List.filled(players, none)) }

// Each place has a computer player of this level, or else a person.
fn room_with(levels: [Level?]) -> Room {
  var room = Room("reef", move_time)
  for at, level in levels {
    room.admit(
      if level is some(chosen) { :computer(chosen) } else { :person(ClientId(at)) },
      people[at],
    )
  }

  room
}

// Returns all that's sent because of the move, including a refusal.
fn Room.make(edit self, move: Move) -> List<Message> {
  now = Clock.monotonic()
  match move {
    :take_turn(number, color) => for reader in readers(@members) {
      if reader.seat is some(seat) {
        game = @latest().game
        if game.standings[seat] is :called(_) {
          return @make(:act(Int(reader.client), :name(color)))
        }

        if game.phase() == :speaking(seat) { return @make(:act(Int(reader.client), :play(number))) }
      }
    }
    :pass_turn => for reader in readers(@members) {
      if reader.seat is some(seat) and @latest().game.phase() == :speaking(seat) {
        return @make(:act(Int(reader.client), :pass))
      }
    }
    :act(someone, action) => if @has(someone) {
      @act(ClientId(someone), action) catch refusal { @tell(ClientId(someone), refusal.reason) }
    }
    :come_or_go(someone) => if @has(someone) {
      @leave(ClientId(someone))
    } else {
      @join(ClientId(someone), people[someone]) catch refusal {
        @tell(ClientId(someone), refusal.reason)
      }
    }
    :time_out => @time_out_if_overdue(now + move_time)
    :finish => {
      var sent = List<Message>()
      while @is_playing() { sent.append(@make(:take_turn(1, :red))) }
      return sent
    }
    :start => return @act_as_host(:start)
    :bot(someone) => return @act_as_host(:bot(people[someone], :easy))
    :dismiss(someone) => return @act_as_host(:dismiss(people[someone]))
  }

  @take_messages(now)
}

fn Room.act_as_host(edit self, action: Action) -> List<Message> {
  host = readers(@members).first()?.client else return []
  @make(:act(Int(host), action))
}

fn Room.has(self, someone: Someone) -> Bool {
  @members.any(member => member.player == :person(ClientId(someone)))
}

// The game that began last, whether or not it's over.
fn Room.latest(self) -> read Sitting {
  if @current is some(sitting) { return sitting }
  @finished else panic("no game has begun")
}

fn Room.start_with(edit self, truth: Arrangement, seed: u64) -> List<Message> {
  with Random = dice.loaded(truth, seed) { @make(:start) }
}

fn texts_for(someone: Someone, messages: [Message]) -> List<Text> {
  messages.filter(message => message.to == ClientId(someone)).map(message => message.text)
}

// The lines that this client is sent about what happens in the game.
fn news_for(client: ClientId, messages: [Message]) -> List<Text> {
  messages
    .filter(message => message.to == client)
    .map(message => message.text)
    .filter(
      text => text.starts_with("\nRound ")
        or text.starts_with("The bell rings.")
        or text.words().get(1) == "names"
    )
}

// Ann, Kai and Lea are green, red and green, and Di is watching. Lea is a computer player, and so
// is Kai if he has a level. Returns the room, and what's sent when Ann opens by saying that she and
// Lea wear the same color.
fn after_ann_and_lea_are_called(kai: Level?) -> (Room, List<Message>) {
  for seed in 0..100 {
    var room = room_of(1)
    room.admit(if kai is some(level) { :computer(level) } else { :person(ClientId(1)) }, "Kai")
    room.act(ClientId(0), :bot("Lea", :sharp))
    _ = room.start_with([:green, :red, :green], u64(seed))
    _ = room.make(:come_or_go(3))
    at = room.latest().game.hand_shown_to(0).find_where(sides => sides[0].card == :alike(0, 2))
      else continue
    sent = room.make(:act(0, :play(at + 1)))
    return (room, sent)
  }

  panic("Ann is never dealt that card")
}

test "a computer player names its color before any person is prompted" {
  (_, sent) = after_ann_and_lea_are_called(each(none, some(Level.easy), some(Level.sharp)))
  news: List<Text> = [
    "\nRound 1. Ann says: \"Ann and Lea wear the same color.\"",
    "The bell rings. Ann and Lea could now be certain. Still in the dark: Kai.",
    "Lea names green, and scores 2 points!",
  ]
  expect texts_for(0, sent)
    == news + ["You're called! You see: Kai is red, Lea is green.\nType `name COLOR` for 2 points."]
  expect texts_for(3, sent) == news + ["Waiting for Ann to name a color."]
}

test "once no person has a move left, the computer players finish the game at once" {
  var room = after_ann_and_lea_are_called(each(Level.all)).0
  heard =
    texts_for(3, room.make(each(Move.act(0, :name(:green)), :time_out, :come_or_go(0)))).join("\n")
  expect [
    "Round 2. Kai says:",
    "Kai names red, and scores 1 point!",
    "=== Walkthrough ===",
    "Game over.",
  ].all(words => heard.contains(words))
  expect not heard.contains("Waiting for") and not room.is_playing()
}

test "whoever acts, leaves or runs out of time, a game only waits for people" (
  seating: [Level?; 5],
  truth: Truth,
  seed: u64,
  moves: Moves,
) {
  var room = room_with([none] + seating[..truth.size - 1])
  var sent = room.start_with(truth, seed)
  for move in turn_by_turn(moves) + [:take_turn(1, :red), :time_out] {
    for message in sent {
      line = message.text.lines().last_where(line => line.starts_with("Waiting for ")) else continue
      for seat, name in room.latest().names {
        expect room.latest().levels[seat] is none
          or not line.words().any(word => word.trim_suffix(",") == name)
      }
    }

    // A game that's still going has a person in it who can move it on.
    var tried = copy room
    expect not room.is_playing() or not tried.make(:take_turn(1, :red)).is_empty()
    sent = room.make(move)
  }
}

// What someone is sent when they ask for the walkthrough, and for steps in it and outside it.
fn Room.walkthroughs_for(edit self, client: ClientId) -> List<Text> {
  [none, some(0), some(1), some(2), some(999)].map(step => {
    [message] = @make(:act(Int(client), :walkthrough(step))) else panic("not just one reply")
    expect message.to == client
    message.text
  })
}

test "whatever happens, everyone gets the walkthrough of the last game that they heard end" (
  truth: Truth,
  seed: u64,
  moves: Moves,
) {
  var room = room_of(3), games_over = 0
  var expected: List<Text> = List.filled(5, "The walkthrough comes when a game is over.")
  with Random = dice.loaded(truth, seed) {
    for move in [Move.start] + keeping_ann(moves) + [:finish, :start] {
      heard = texts_for(0, room.make(move))
      if heard.any(text => text.starts_with("\n=== Game ")) {
        expected = expected.map(text => {
          is_refusal = ["The walkthrough comes", "Choose a step", "No card was played"].any(
            words => text.starts_with(words)
          )
          if is_refusal { text } else { "From game {games_over}:\n{text}" }
        })
      }

      if heard.first_where(text => text.starts_with("\n=== Walkthrough ===")) is some(closing) {
        games_over += 1
        expected = room.walkthroughs_for(ClientId(0))
        expect closing == "\n{expected[0]}"
      }

      // The one who came last may have had no part in that game, or in this one.
      newest = readers(room.members).last()?.client else panic("Ann has left")
      expect room.walkthroughs_for(newest) == expected
    }
  }
}

test "a prompt, or a look, offers a pass exactly when it would be accepted" (
  seating: [Level?; 5],
  truth: Truth,
  seed: u64,
  passes: Passes,
  moves: Moves,
) {
  var room = room_with([none] + seating[..truth.size - 1])
  var sent = room.start_with(truth, seed), last_prompts = Map<ClientId, Text>()
  turns = (passes + List.filled(max_players + 1, true)).map(is_pass => if is_pass {
    Move.pass_turn
  } else {
    :take_turn(1, :red)
  })

  for move in turns + turn_by_turn(moves) + turns {
    for message in sent {
      if ["Your turn.", "You're called!", "Waiting for", "\nGame over."].any(
        words => message.text.starts_with(words)
      ) {
        last_prompts[message.to] = message.text
      }
    }

    for reader in readers(room.members) {
      var tried = copy room
      is_accepted = {
        tried.act(reader.client, :pass)
        true
      } catch _ {
        false
      }

      expect room.look(reader.client).contains("`pass`") == is_accepted
      expect (last_prompts.get(reader.client)?.contains("`pass`") == true) == is_accepted
    }

    if move is :come_or_go(someone) { _ = last_prompts.swap_remove(ClientId(someone)) }
    sent = room.make(move)
  }
}
