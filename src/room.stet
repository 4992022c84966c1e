// A room: the people in it, the games that they play, and what each of them is told.
import ./command { Action, Name, Refusal }
import ./game { Game, Phase }
import ./marks { Color, Seat, max_players, min_players }
import ./narration
import ./walkthrough

pub type ClientId = distinct Int
pub data Message { to: ClientId, text: Text }

// Someone who joined after the latest game began has no seat, and hears only what's public.
data Member { client: ClientId, name: Name, seat: Seat? = none, total: Int = 0 }

// A game, and how far the room has been told about it.
data Sitting {
  game: Game,
  names: List<Text>,  // by seat
  events_told: Size = 0,
  prompted_for: (Int, Phase)? = none,  // a round, and a phase in it
  prompted_at: MonotonicTime,
}

pub type Room {
  name: Name,
  move_time: Duration,
  members: List<Member> = [],
  latest: Sitting? = none,
  games_begun: Int = 0,
  unsent: List<Message> = [],
}

pub fn Room.new(name: Name, move_time: Duration) -> Room { Room { name, move_time } }

pub fn Room.is_empty(self) -> Bool { @members.is_empty() }

// Returns what the calls since the last one have left to be sent, in order.
pub fn Room.take_messages(edit self) -> List<Message> { replace(edit @unsent, []) }

pub fn Room.join(edit self, client: ClientId, name: Name) fails Refusal {
  if @members.size >= max_players {
    fail Refusal { reason: "That room is full. Type `join NAME ROOM` to use another." }
  }

  if @members.any(member => member.name == name) {
    fail Refusal { reason: "Someone in that room is already called {name}." }
  }

  @members.push(Member { client, name })
  @tell_everyone("{name} joins. {@roll_call()}")
  if @is_playing() {
    @tell(client, "A game is under way. You'll be dealt into the next one.")
  } else if @members.size >= min_players {
    @tell_everyone("Once you're all here, anyone may type `start`.")
  }
}

pub fn Room.leave(edit self, client: ClientId) {
  member = @members.remove(@position_of(client))
  @tell_everyone("{member.name} leaves.")
  if member.seat is some(seat) and edit @latest is some(sitting) {
    sitting.game.leave(seat)
    @report()
  }
}

pub fn Room.act(edit self, client: ClientId, action: Action) fails Refusal {
  match action {
    :start => @start()
    :play(number) => {
      seat = @seat_of(client)
      @sitting().game.play(seat, number)
    }
    :name(color) => {
      seat = @seat_of(client)
      @sitting().game.name(seat, color)
    }
    :look => return @tell(client, @look(client))
    :walkthrough(step) => return @tell(client, @walk_through(step))
  }

  @report()
}

pub fn Room.is_overdue(self, now: MonotonicTime) -> Bool {
  @is_playing() and now - @sitting().prompted_at >= @move_time
}

pub fn Room.time_out_if_overdue(edit self, now: MonotonicTime) {
  if not @is_overdue(now) { return }
  is_naming = @sitting().game.phase() is :naming
  @tell_everyone(if is_naming { "Time's up." } else { "Time's up, so the first card is played." })
  @sitting().game.time_out()
  @report()
}

fn Room.start(edit self) fails Refusal {
  // The marks are those that were just drawn, and the cards have a seed that owes nothing to them.
  claim before Game.new(truth, _, _) { last marks.draw(_) returned drawn and truth == drawn }
  claim before Game.new(_, _, seed) {
    last Random.bytes(_) returned bytes and bytes.size == 8 and seed == bytes.load_le64(0)
  }

  // Nothing is drawn again, which could favor some arrangements.
  claim marks.draw.calls.size <= 1 and Random.bytes.calls.size <= 1

  players = @members.size
  if @is_playing() { fail Refusal { reason: "A game is already under way." } }
  if players < min_players {
    fail Refusal { reason: "A game needs at least {min_players} players." }
  }

  truth = marks.draw(players)
  opener = @games_begun % players  // Speaking first is an advantage, so it goes around.
  @games_begun += 1
  @latest = Sitting {
    game: Game(truth, opener, Random.bytes(8).load_le64(0)),
    names: @members.map(member => member.name),
    prompted_at: Clock.monotonic(),
  }

  for seat, edit member in @members { member.seat = seat }
  @tell_everyone("\n=== Game {@games_begun} ===")
  @tell_everyone(
    "Each of you now wears a red, green or blue mark. You have {@move_time} for each move."
  )
  for seat in 0..players {
    @tell(@members[seat].client, narration.view(@sitting().game, seat, @sitting().names))
  }
}

// Tells the room what has happened since the last report, and whom the game is now waiting for.
fn Room.report(edit self) {
  edit sitting = @sitting()
  news = copy sitting.game.events[replace(edit sitting.events_told, sitting.game.events.size)..]
  stage = (sitting.game.rounds, sitting.game.phase())
  is_new_stage = replace(edit sitting.prompted_for, stage) != stage
  if is_new_stage { sitting.prompted_at = Clock.monotonic() }

  for event in news {
    @tell_everyone(narration.event(event, @sitting().names))
    if event is :named(seat, _, _, points) {
      for edit member in @members {
        if member.seat == seat { member.total += points }
      }
    }
  }

  if not is_new_stage { return }
  if stage.1 is :over {
    @tell_everyone("\n{walkthrough.whole(@sitting().game, @sitting().names)}")
    return @tell_everyone(@closing_words())
  }

  for member in copy @members {
    @tell(member.client, narration.prompt(@sitting().game, member.seat, @sitting().names))
  }
}

fn Room.closing_words(self) -> Text {
  "\n{narration.result(@sitting().game.standings, @sitting().names)}\n{@totals()}\nType `start` to play again."
}

fn Room.totals(self) -> Text {
  "Running totals: {ranked(@members).map(member => "{member.name} {member.total}").join(", ")}."
}

fn ranked(members: [Member]) -> List<Member> {
  // Everyone is listed once, and nobody is above someone with a higher total.
  claim is_permutation(result, members)
  claim every below in 0..result.size {
    every above in 0..below { result[above].total >= result[below].total }
  }

  members.sorted_by(member => -member.total)
}

fn Room.look(self, client: ClientId) -> Text {
  sitting = @latest else return @roll_call()
  seat = @members[@position_of(client)].seat
  var lines: List<Text> = [@roll_call()]
  for event in sitting.game.events { lines.push(narration.event(event, sitting.names)) }
  lines.push(
    if @is_playing() {
      narration.situation(sitting.game, seat, sitting.names)
    } else {
      @closing_words()
    }
  )
  lines.join("\n")
}

fn Room.walk_through(self, step: Int?) -> Text fails Refusal {
  if @latest is none or @is_playing() {
    fail Refusal { reason: "The walkthrough comes when a game is over." }
  }

  number = step else return walkthrough.whole(@sitting().game, @sitting().names)
  walkthrough.one_step(@sitting().game, number, @sitting().names)
}

fn Room.is_playing(self) -> Bool {
  @latest is some(sitting) and sitting.game.phase() is not :over
}

fn Room.sitting(self) -> edit Sitting { @latest else panic("no game has begun") }

fn Room.seat_of(self, client: ClientId) -> Seat fails Refusal {
  if not @is_playing() {
    fail Refusal { reason: "No game is under way. Type `start` to begin one." }
  }

  @members[@position_of(client)].seat
    else fail Refusal { reason: "You'll be dealt into the next game." }
}

fn Room.position_of(self, client: ClientId) -> Int {
  @members.find_where(member => member.client == client) else panic("the client isn't in this room")
}

fn Room.roll_call(self) -> Text {
  "In room {@name}: {@members.map(member => member.name).join(", ")}."
}

fn Room.tell(edit self, client: ClientId, text: Str) { @unsent.push(Message { to: client, text }) }

fn Room.tell_everyone(edit self, text: Str) {
  for member in @members { @unsent.push(Message { to: member.client, text }) }
}
