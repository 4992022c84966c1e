// One game: whose turn it is, what's in each hand, and who has scored.
import random
import ./cards { Card, Statement }
import ./command { Refusal }
import ./island { Island }
import ./knowledge { is_certain }
import ./marks { Arrangement, Color, Seat }

pub const hand_size = 3

// A player who has been called certain has one try at `stake` points.
pub type Standing = wondering | called(stake: Int) | finished(points: Int)

pub type Phase = speaking(Seat) | naming | over

// What happened in public. `guess` is none if the player left or ran out of time.
pub type Event =
  | said(round: Int, speaker: Seat, statement: Statement)
  | announced(newly_certain: List<Int>, uncertain: List<Int>)
  | named(seat: Seat, guess: Color?, color: Color, points: Int)

// The lists of standings, hands and absences have an item for each seat.
pub type Game {
  pub readonly island: Island,
  pub readonly standings: List<Standing>,
  pub readonly hands: List<List<Card>>,
  pub readonly has_left: List<Bool>,
  pub readonly rounds: Int = 0,
  pub readonly events: List<Event> = [],
  next_seat: Seat,  // The turn goes to the first player from here on who can take it.
  shuffler: random.Rng,
}

// The seed decides the cards, so it mustn't have had any part in choosing the marks.
pub fn Game.new(truth: Arrangement, opener: Seat, seed: u64) -> Game {
  var game = Game {
    island: Island(truth),
    standings: List.filled(truth.size, :wondering),
    hands: List.filled(truth.size, []),
    has_left: List.filled(truth.size, false),
    next_seat: opener,
    shuffler: random.new(seed),
  }

  deal(edit game.hands, edit game.shuffler, game.island.knowledge)
  game
}

pub fn Game.phase(self) -> Phase {
  if @standings.any(standing => standing is :called(_)) { return :naming }
  for offset in 0..@standings.size {
    seat = (@next_seat + offset) % @standings.size
    if @standings[seat] is :wondering and not @has_left[seat] { return :speaking(seat) }
  }

  :over
}

pub fn Game.reveal(self) -> Arrangement {
  require @phase() is :over

  @island.true_marks()
}

// Plays the card with this number, counting from 1, and announces who is then certain.
pub fn Game.play(edit self, seat: Seat, number: Int) fails Refusal {
  if @phase() != :speaking(seat) {
    fail Refusal { reason: "It isn't your turn to play a card." }
  }

  if not (1 <= number <= @hands[seat].size) {
    fail Refusal { reason: "Choose a card from 1 to {@hands[seat].size}." }
  }

  statement = @island.read_out(seat, @hands[seat].remove(number - 1))
  @rounds += 1
  @next_seat = (seat + 1) % @standings.size
  @events.push(:said(@rounds, seat, statement))
  @call_the_certain()
  for each_seat in 0..@standings.size {
    if @has_left[each_seat] { @forfeit(each_seat) }
  }

  deal(edit @hands, edit @shuffler, @island.knowledge)
}

fn Game.call_the_certain(edit self) {
  // Those who are newly certain are called, and nobody else's standing changes.
  claim @standings.size == old @standings.size
  claim every seat, before in old @standings {
    if before is :wondering and (old self).is_certain_at(seat) {
      @standings[seat] is :called(_)
    } else {
      @standings[seat] == before
    }
  }

  certain = @island.announce()
  seats = List.filled_by(@standings.size, seat => seat)
  uncertain = seats.filter(seat => not certain[seat])
  @events.push(
    :announced(seats.filter(seat => certain[seat] and @standings[seat] is :wondering), uncertain)
  )
  for seat, edit standing in @standings {
    if certain[seat] and standing is :wondering { standing = :called(1 + uncertain.size) }
  }
}

spec fn Game.is_certain_at(self, seat: Int) -> Bool {
  is_certain(@island.knowledge.players, @island.knowledge.history, @island.true_marks(), seat)
}

pub fn Game.name(edit self, seat: Seat, guess: Color) fails Refusal {
  // Only a player who has been called may answer, and only their true color wins the stake.
  claim succeeds == ((old @standings)[seat] is :called(_))
  claim if (old @standings)[seat] is :called(stake) {
    @standings[seat] == :finished(if guess == (old @island).true_marks()[seat] { stake } else { 0 })
  }

  claim every other, before in old @standings {
    if fails or other != seat { @standings[other] == before }
  }

  match @standings[seat] {
    :wondering => fail Refusal {
      reason: "You can name your color once you've been called certain.",
    }
    :finished(_) => fail Refusal { reason: "You've had your try in this game." }
    :called(stake) => @settle(seat, stake, guess)
  }
}

// The player's mark stays in the game, and so do the announcements about what they could know.
pub fn Game.leave(edit self, seat: Seat) {
  @has_left[seat] = true
  @forfeit(seat)
}

// Stops waiting: it plays the speaker's first card, or ends the tries of those who haven't
// answered.
pub fn Game.time_out(edit self) {
  match @phase() {
    :speaking(seat) => @play(seat, 1) catch _ { panic("the speaker has no card") }
    :naming => for seat in 0..@standings.size { @forfeit(seat) }
    :over => {}
  }
}

fn Game.forfeit(edit self, seat: Seat) {
  if @standings[seat] is :called(stake) { @settle(seat, stake, none) }
}

// Showing the mark helps no rival, since they could all see it and knew that its wearer was
// certain.
fn Game.settle(edit self, seat: Seat, stake: Int, guess: Color?) {
  color = @island.show(seat)
  points = if guess == color { stake } else { 0 }
  @standings[seat] = :finished(points)
  @events.push(:named(seat, guess, color, points))
  deal(edit @hands, edit @shuffler, @island.knowledge)
}

// Fills each hand with cards that would rule something out, in place of any that no longer would.
// Only public knowledge goes into this, or a hand would be private evidence.
fn deal(edit hands: List<List<Card>>, edit shuffler: random.Rng, known: knowledge.Knowledge) {
  deck = cards.deck(known.players)
  open = deck.filter(card => known.is_open(card))

  // If an announcement has left one arrangement, any statement will bring on the last announcement.
  choices = if open.is_empty() { deck } else { open }
  for edit hand in hands {
    hand.retain(card => choices.has(card))
    hand.append(shuffler.sample(choices.filter(card => not hand.has(card)), hand_size - hand.size))
  }
}
