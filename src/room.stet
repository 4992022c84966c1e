// A room: the players in it, the games that they play, and what each of them is told.
part secrecy/room, lemmas/twin_rooms

import ./command { Action, Name, Refusal }
import ./computer { Level }
import ./game { Event, Game, Phase }
import ./marks { Arrangement, Seat, max_players, min_players }
import ./narration
import ./outbox { ClientId, Message, farewell }
import ./room/member { Member, Player, readers, seated }
import ./room/totals { Absentees }
import ./walkthrough

// A game, and how far the room has been told about it.
data Sitting {
  game: Game,
  names: List<Text>,     // by seat
  levels: List<Level?>,  // by seat, with none for a person
  events_told: Size = 0,
  prompted_for: (Int, Phase)? = none,  // a round, and a phase in it
  prompted_at: MonotonicTime? = none,
}

type FinishedSitting = Sitting where it.game.phase() is :over

pub type Room {
  name: Name,
  move_time: Duration,
  members: List<Member> = [],
  absentees: Absentees = Absentees(),
  latest: Sitting? = none,
  // the game before it, frozen so that no command copies it
  previous: Frozen<FinishedSitting>? = none,
  games_begun: Int = 0,
  unsent: List<Message> = [],
}

pub fn Room.new(name: Name, move_time: Duration) -> Room { Room { name, move_time } }

pub fn Room.has_people(self) -> Bool { @members.any(member => member.player is :person(_)) }

// Returns what the calls since the last one have left to be sent, in order. Computer players make
// their moves first, so only people are prompted. The time for a move starts when its prompt is
// taken.
pub fn Room.take_messages(edit self, now: MonotonicTime) -> List<Message> {
  // Whatever has happened, the game is never left waiting for a computer player.
  claim if @latest is some(sitting) { not sitting.game.is_waiting_for_a_computer(sitting.levels) }

  if edit @latest is some(sitting) {
    sitting.game.move_computers(sitting.levels)
    @report(now)
  }

  replace(edit @unsent, [])
}

pub fn Room.join(edit self, client: ClientId, name: Name) fails Refusal {
  @admit(:person(client), name)
}

fn Room.admit(edit self, player: Player, name: Name) fails Refusal {
  // A refusal removes nobody. No person is ever removed, and nobody is during a game.
  claim if fails { identical(self, old self) }
  claim every member in old @members {
    @members.has(member) or (member.player is :computer(_) and not (old self).is_playing())
  }

  // The newcomer goes on from the total that was kept under their name.
  claim @has_the_points_of(old self)
  claim if succeeds {
    @members.last() is some(member)
      and member.name == name
      and member.total
        == ((old @absentees).list.first_where(absentee => absentee.name == name)?.total else 0)
  }

  displaced = @making_way_for(player)
  if @members.size >= max_players and displaced is none {
    fail Refusal { reason: "That room is full. Type `join NAME ROOM` to use another." }
  }

  if @members.any(member => member.name == name) {
    fail Refusal { reason: "Someone in that room is already called {name}." }
  }

  // This comes first, or remembering the one who makes way could push the newcomer's total out.
  total = @absentees.take_total(name)
  if displaced is some(position) { @remove(position) }
  @members.push(Member { player, name, total, waiting_since: @games_begun })
  @tell_everyone("{name} joins. {@roll_call()}")
  if @is_playing() {
    if player is :person(client) {
      @tell(client, "A game is under way. You'll be dealt into the next one.")
    }
  } else if @members.size >= min_players {
    @tell_everyone("Once you're all here, anyone may type `start`.")
  }
}

// Between games, a person takes the place in a full room of the computer player that was added
// last.
fn Room.making_way_for(self, newcomer: Player) -> Int? {
  if newcomer is :computer(_) or @members.size < max_players or @is_playing() { return none }
  @members.find_last_where(member => member.player is :computer(_))
}

pub fn Room.leave(edit self, client: ClientId) { @remove(@position_of(client)) }

fn Room.dismiss(edit self, client: ClientId, name: Name) fails Refusal {
  // A refusal changes nothing. Nobody is dismissed during a game, and nobody but the one who's
  // named.
  claim if fails { identical(self, old self) }
  claim if succeeds { not (old self).is_playing() }
  claim every member in old @members { @members.has(member) or member.name == name }

  own_position = @position_of(client)
  position = @members.find_where(member => member.name == name)
    else fail Refusal { reason: "There's nobody called {name} here." }
  if position == own_position { fail Refusal { reason: "Type `quit` to leave." } }
  if @is_playing() { fail Refusal { reason: "Wait until the game is over." } }

  if @members[position].player is :person(dismissed) {
    @unsent.push(farewell(dismissed, "{@members[own_position].name} has dismissed you. Goodbye."))
  }

  @remove(position)
}

fn Room.remove(edit self, position: Int) {
  claim @has_the_points_of(old self)

  member = @members.remove(position)
  @absentees.keep_total(member)
  @tell_everyone("{member.name} leaves.")
  if member.seat is some(seat) and edit @latest is some(sitting) { sitting.game.leave(seat) }
}

// Does the room hold just the points that it did under every name, present or absent?
spec fn Room.has_the_points_of(self, before: Room) -> Bool {
  every name: Name {
    totals.points_under(name, @members, @absentees)
        == totals.points_under(name, before.members, before.absentees)
      or before.absentees.may_forget(name)
  }
}

pub fn Room.act(edit self, client: ClientId, action: Action) fails Refusal {
  match action {
    :start => @start()
    :play(number) => {
      seat = @seat_of(client)
      @sitting().game.play(seat, number)
    }
    :pass => {
      seat = @seat_of(client)
      @sitting().game.pass(seat)
    }
    :name(color) => {
      seat = @seat_of(client)
      @sitting().game.name(seat, color)
    }
    :look => @tell(client, @look(client))
    :walkthrough(step) => @tell(client, @walk_through(step))
    :bot(name, level) => @admit(:computer(level), name)
    :dismiss(name) => @dismiss(client, name)
  }
}

pub fn Room.is_overdue(self, now: MonotonicTime) -> Bool {
  // The timer asks this of every room, where a panic would end the whole server.
  claim never panics

  @is_playing() and @sitting().prompted_at is some(since) and now - since >= @move_time
}

pub fn Room.time_out_if_overdue(edit self, now: MonotonicTime) {
  if not @is_overdue(now) { return }
  is_naming = @sitting().game.phase() is :naming
  @tell_everyone(if is_naming { "Time's up." } else { "Time's up, so the first card is played." })
  @sitting().game.time_out()
}

fn Room.start(edit self) fails Refusal {
  // The marks are those that were just drawn, and the cards have a seed that owes nothing to them.
  claim before Game.new(truth, _, _) { last marks.draw(_) returned drawn and truth == drawn }
  claim before Game.new(_, _, seed) {
    last Random.bytes(_) returned bytes and bytes.size == 8 and seed == bytes.load_le64(0)
  }

  // Nothing is drawn again, which could favor some arrangements.
  claim marks.draw.calls.size <= 1 and Random.bytes.calls.size <= 1

  players = @members.size
  if @is_playing() { fail Refusal { reason: "A game is already under way." } }
  if players < min_players {
    fail Refusal {
      reason: "A game needs at least {min_players} players. Type `bot NAME easy` to add a computer player.",
    }
  }

  @begin(marks.draw(players), Random.bytes(8).load_le64(0))
}

fn Room.begin(edit self, truth: Arrangement, seed: u64) {
  // Everyone has a seat of their own, which the game calls by their name.
  claim @members.size == old @members.size
  claim every seat, member in @members {
    member.player == (old @members)[seat].player
      and member.seat == Seat.of(seat)
      and @sitting().names[seat] == (old @members)[seat].name
      and @sitting().levels[seat] == (old @members)[seat].level()
  }

  opener = @next_opener()
  @games_begun += 1
  @members[opener].waiting_since = @games_begun
  @previous = @latest.take().map(sitting => Frozen.of(FinishedSitting(sitting)))
  @latest = Sitting {
    game: Game(truth, opener, seed),
    names: @members.map(member => member.name),
    levels: @members.map(member => member.level()),
  }

  @members = seated(@members)
  @tell_everyone("\n=== Game {@games_begun} ===")
  @tell_everyone(
    "Each of you now wears a red, green or blue mark. You have {@move_time} for each move."
  )
  @unsent.append(views(@members, @sitting()))
}

// Speaking first is an advantage, so it goes to whoever has waited longest for it.
fn Room.next_opener(self) -> Seat {
  @members.find_min_by(member => member.waiting_since) else panic("the room is empty")
}

fn views(members: [Member], sitting: Sitting) -> List<Message> {
  readers(members).map(reader => Message {
    to: reader.client,
    text: narration.view(
      sitting.game,
      reader.seat else panic("a member has no seat"),
      sitting.names,
    ),
  })
}

// Tells the room what has happened since the last report, and whom the game is now waiting for.
fn Room.report(edit self, now: MonotonicTime) {
  edit sitting = @sitting()
  news = copy sitting.game.events[replace(edit sitting.events_told, sitting.game.events.size)..]
  stage = (sitting.game.rounds, sitting.game.phase())
  is_new_stage = replace(edit sitting.prompted_for, stage) != stage
  if is_new_stage { sitting.prompted_at = now }

  @unsent.append(told(@members, news, @sitting().names))
  totals.credit(edit @members, news)

  if not is_new_stage { return }
  if stage.1 is :over {
    @tell_everyone("\n{walkthrough.whole(@sitting().game, @sitting().names)}")
    return @tell_everyone(@closing_words())
  }

  @unsent.append(prompts(@members, @sitting()))
}

fn told(members: [Member], news: [Event], names: [Text]) -> List<Message> {
  news.flat_map(event => to_everyone(members, narration.event(event, names)))
}

fn prompts(members: [Member], sitting: Sitting) -> List<Message> {
  readers(members).map(reader => Message {
    to: reader.client,
    text: narration.prompt(sitting.game, reader.seat, sitting.names),
  })
}

fn Room.closing_words(self) -> Text {
  "\n{narration.result(@sitting().game.standings, @sitting().names)}\n{@totals()}\nType `start` to play again."
}

fn Room.totals(self) -> Text {
  "Running totals: {totals.ranked(@members).map(member => "{member.name} {member.total}").join(", ")}."
}

fn Room.look(self, client: ClientId) -> Text {
  sitting = @latest else return @roll_call()
  seat = @members[@position_of(client)].seat
  ending = if @is_playing() {
    narration.situation(sitting.game, seat, sitting.names)
  } else {
    @closing_words()
  }

  "{@roll_call()}\n{recap(sitting.game.events, sitting.names)}{ending}"
}

fn recap(events: [Event], names: [Text]) -> Text {
  events.map(event => "{narration.event(event, names)}\n").join("")
}

fn Room.walk_through(self, step: Int?) -> Text fails Refusal {
  if not @is_playing() and @latest is some(sitting) { return sitting.walk_through(step) }
  previous = @previous else fail Refusal { reason: "The walkthrough comes when a game is over." }
  "From game {@games_begun - 1}:\n{previous.walk_through(step)}"
}

fn Sitting.walk_through(self, step: Int?) -> Text fails Refusal {
  // No part of it can be had before its game is over.
  proved require @game.phase() is :over

  number = step else return walkthrough.whole(@game, @names)
  walkthrough.one_step(@game, number, @names)
}

fn Room.is_playing(self) -> Bool {
  // The proof that marks are hidden stops where this is false, so it mustn't be false too soon.
  claim if @latest is some(sitting) and sitting.game.phase() is not :over { result }

  @latest is some(sitting) and sitting.game.phase() is not :over
}

fn Room.sitting(self) -> edit Sitting { @latest else panic("no game has begun") }

fn Room.seat_of(self, client: ClientId) -> Seat fails Refusal {
  if not @is_playing() {
    fail Refusal { reason: "No game is under way. Type `start` to begin one." }
  }

  @members[@position_of(client)].seat
    else fail Refusal { reason: "You'll be dealt into the next game." }
}

fn Room.position_of(self, client: ClientId) -> Int {
  @members.find_where(member => member.player == :person(client))
    else panic("the client isn't in this room")
}

fn Room.roll_call(self) -> Text { "In room {@name}: {@members.map(listing).join(", ")}." }

fn listing(member: Member) -> Text {
  if member.level() is some(level) { "{member.name} ({level.name})" } else { member.name }
}

fn Room.tell(edit self, client: ClientId, text: Str) { @unsent.push(Message { to: client, text }) }

fn Room.tell_everyone(edit self, text: Str) { @unsent.append(to_everyone(@members, text)) }

fn to_everyone(members: [Member], text: Str) -> List<Message> {
  readers(members).map(reader => Message { to: reader.client, text })
}
