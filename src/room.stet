// A room, which carries out its members' commands and runs their games, one after another.
part room/admission, secrecy/room, lemmas/twin_rooms

import ./command { Action, Name, Refusal }
import ./game { Game }
import ./marks { Arrangement, Seat, max_players, min_players }
import ./narration
import ./outbox { ClientId, Message, farewell }
import ./room/member { Member, Player, readers, seated }
import ./room/notices
import ./room/sitting { FinishedSitting, Sitting }
import ./room/totals { Absentees }
import ./walkthrough

pub type Room {
  name: Name,
  move_time: Duration,
  members: List<Member> = [],
  absentees: Absentees = Absentees(),
  current: Sitting? = none,                   // the game that's under way
  finished: Frozen<FinishedSitting>? = none,  // the last to end, frozen so no command copies it
  games_begun: Int = 0,
  unsent: List<Message> = [],
}

pub fn Room.new(name: Name, move_time: Duration) -> Room { Room { name, move_time } }

pub fn Room.has_people(self) -> Bool { @members.any(member => member.player is :person(_)) }

pub fn Room.act(edit self, client: ClientId, action: Action) fails Refusal {
  match action {
    :start => @start()
    :play(number) => @move_for(client, (game, seat) => game.play(seat, number))
    :pass => @move_for(client, (game, seat) => game.pass(seat))
    :name(color) => @move_for(client, (game, seat) => game.name(seat, color))
    :look => @tell(client, @look(client))
    :walkthrough(step) => @tell(client, @walk_through(step))
    :bot(name, level) => @admit(:computer(level), name)
    :dismiss(name) => @dismiss(client, name)
  }
}

fn Room.move_for(edit self, client: ClientId, move: fn(edit Game, Seat) fails Refusal)
    fails Refusal {
  own_seat = @seat_of(client)
  edit sitting = @current
    else fail Refusal { reason: "No game is under way. Type `start` to begin one." }
  seat = own_seat else fail Refusal { reason: "You'll be dealt into the next game." }
  move(edit sitting.game, seat)
}

pub fn Room.is_overdue(self, now: MonotonicTime) -> Bool {
  // The timer asks this of every room, where a panic would end the whole server.
  claim never panics

  @current is some(sitting) and sitting.has_waited(@move_time, now)
}

pub fn Room.time_out_if_overdue(edit self, now: MonotonicTime) {
  if @is_overdue(now) and edit @current is some(sitting) {
    is_naming = sitting.game.phase() is :naming
    sitting.game.time_out()
    @tell_everyone(if is_naming { "Time's up." } else { "Time's up, so the first card is played." })
  }
}

fn Room.start(edit self) fails Refusal {
  // The marks are those that were just drawn, and the cards have a seed that owes nothing to them.
  claim before Game.new(truth, _, _) { last marks.draw(_) returned drawn and truth == drawn }
  claim before Game.new(_, _, seed) {
    last Random.bytes(_) returned bytes and bytes.size == 8 and seed == bytes.load_le64(0)
  }

  // Nothing is drawn again, which could favor some arrangements.
  claim marks.draw.calls.size <= 1 and Random.bytes.calls.size <= 1

  players = @members.size
  if @is_playing() { fail Refusal { reason: "A game is already under way." } }
  if players < min_players {
    fail Refusal {
      reason: "A game needs at least {min_players} players. Type `bot NAME easy` to add a computer player.",
    }
  }

  @begin(marks.draw(players), Random.bytes(8).load_le64(0))
}

fn Room.begin(edit self, truth: Arrangement, seed: u64) {
  // Everyone has a seat of their own, which the game calls by their name.
  claim @members.size == old @members.size
  claim every seat, member in @members {
    member.player == (old @members)[seat].player
      and member.seat == Seat.of(seat)
      and @current is some(sitting)
      and sitting.names[seat] == (old @members)[seat].name
      and sitting.levels[seat] == (old @members)[seat].level()
  }

  opener = @next_opener()
  @games_begun += 1
  @members[opener].waiting_since = @games_begun
  sitting = Sitting {
    number: @games_begun,
    game: Game(truth, opener, seed),
    names: @members.map(member => member.name),
    levels: @members.map(member => member.level()),
  }

  @members = seated(@members)
  @tell_everyone(notices.opening_words(sitting, @move_time))
  @unsent.append(notices.views(@members, sitting))
  @current = sitting
}

// Speaking first is an advantage, so it goes to whoever has waited longest for it.
fn Room.next_opener(self) -> Seat {
  @members.find_min_by(member => member.waiting_since) else panic("the room is empty")
}

// Call this after each change. It carries the game on as far as it can go without a person, and
// returns all that has yet to be sent, in order.
pub fn Room.take_messages(edit self, now: MonotonicTime) -> List<Message> {
  // Whatever has happened, the game is never left waiting for a computer player.
  claim if @current is some(sitting) { not sitting.game.is_waiting_for_a_computer(sitting.levels) }

  if edit @current is some(sitting) { sitting.game.move_computers(sitting.levels) }
  @catch_up(now)
  replace(edit @unsent, [])
}

// Brings the room up to date with its game. It tells the news and credits the points in it. Then it
// closes the game if that's over, or starts the clock and prompts everyone if a new move is due.
fn Room.catch_up(edit self, now: MonotonicTime) {
  edit sitting = @current else return
  news = sitting.take_news()
  @unsent.append(notices.news(@members, news, sitting.names))
  totals.credit(edit @members, news)

  if sitting.game.phase() is :over {
    @close_game()
  } else if sitting.has_moved_on() {
    sitting.start_clock(now)
    @unsent.append(notices.prompts(@members, sitting))
  }
}

fn Room.close_game(edit self) {
  sitting = @current.take() else panic("no game is under way")
  @tell_everyone("\n{walkthrough.whole(sitting.game, sitting.names)}")
  @tell_everyone(notices.closing_words(@members, sitting))

  // allow(slow-guard): it looks at six seats at most, once in each game.
  @finished = Frozen.of(FinishedSitting(sitting))
}

fn Room.look(self, client: ClientId) -> Text {
  roll_call = notices.roll_call(@name, @members)
  if @current is some(sitting) {
    situation = narration.situation(sitting.game, @seat_of(client), sitting.names)
    "{roll_call}\n{notices.recap(sitting)}{situation}"
  } else if @finished is some(sitting) {
    "{roll_call}\n{notices.recap(sitting)}{notices.closing_words(@members, sitting)}"
  } else {
    roll_call
  }
}

fn Room.walk_through(self, step: Int?) -> Text fails Refusal {
  sitting = @finished else fail Refusal { reason: "The walkthrough comes when a game is over." }
  text = sitting.walk_through(step)
  if @is_playing() { "From game {sitting.number}:\n{text}" } else { text }
}

fn Room.is_playing(self) -> Bool {
  // The proof that marks are hidden stops where this is false, so it mustn't be false too soon.
  claim if @current is some(sitting) and sitting.game.phase() is not :over { result }

  @current is not none
}

fn Room.seat_of(self, client: ClientId) -> Seat? { @members[@position_of(client)].seat }

fn Room.position_of(self, client: ClientId) -> Int {
  @members.find_where(member => member.player == :person(client))
    else panic("the client isn't in this room")
}

fn Room.tell(edit self, client: ClientId, text: Str) { @unsent.push(Message { to: client, text }) }

fn Room.tell_everyone(edit self, text: Str) { @unsent.append(notices.to_everyone(@members, text)) }
