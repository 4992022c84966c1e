// One game: whose turn it is, what's in each hand, and who has scored.
part autoplay, changes, ending, pass_limit, secrecy/computers, secrecy/game
part lemmas/computer_moves, lemmas/passes, lemmas/twin_games

import random
import ./cards { Card, Statement }
import ./command { Refusal }
import ./computer { Level, Outlook }
import ./island { Island }
import ./knowledge { Evidence, Knowledge, fits, is_certain }
import ./marks { Arrangement, Color, Seat, all_seats }

pub const hand_size = 3

// A player who has been called certain has one try at `stake` points.
pub type Standing = wondering | called(stake: Int) | finished(points: Int)

pub fn Standing.points(self) -> Int {
  claim if self is :finished(points) { result == points } else { result == 0 }

  if self is :finished(points) { points } else { 0 }
}

// The seats of those who win a game that ends this way.
pub fn winners(standings: [Standing]) -> List<Int> {
  // A player wins exactly when they've scored and nobody has scored more.
  claim every seat: Int {
    result.has(seat)
      == (standings.get(seat) is some(own)
        and own.points() > 0
        and every rival in standings { rival.points() <= own.points() })
  }

  points = standings.map(standing => standing.points())
  all_seats(points.size).filter(seat => points[seat] > 0 and points[seat] == points.max())
}

pub type Phase = speaking(Seat) | naming | over

// What happened in public. `guess` is none if the player left or ran out of time.
pub type Event =
  | said(round: Int, speaker: Seat, statement: Statement)
  | passed(round: Int, speaker: Seat)
  | bell(newly_certain: List<Int>, uncertain: List<Int>)
  | named(seat: Seat, guess: Color?, color: Color, points: Int)

// The lists of standings, hands and absences have an item for each seat.
pub type Game {
  pub readonly island: Island,
  pub readonly standings: List<Standing>,
  hands: List<List<Card>>,
  pub readonly has_left: List<Bool>,
  pub readonly rounds: Int = 0,
  pub readonly events: List<Event> = [],
  next_seat: Seat,        // The turn goes to the first player from here on who can take it.
  idle_passes: Size = 0,  // how many since the last card have ruled nothing out and called nobody
  shuffler: random.Rng,
}
  claim @standings.size == @island.knowledge.players
  claim @hands.size == @standings.size and @has_left.size == @standings.size
  // What the players hear is the history that they're judged by, with nothing added or left out.
  claim @events.size == @island.knowledge.history.size
  claim every at, event in @events {
    reports(event, @island.knowledge.history[at], @standings.size)
  }
  // Nobody is ever asked for a color that they can't know.
  claim every seat, standing in @standings {
    standing is :wondering
      or is_certain(@standings.size, @island.knowledge.history, @island.true_marks(), seat)
  }
  // Each player who has finished was heard to have one try, and points come only from a true color.
  claim every seat, standing in @standings {
    @events.count(event => is_try_by(event, seat)) == if standing is :finished(_) { 1 } else { 0 }
  }
  claim every event in @events {
    if event is :named(seat, guess, color, points) {
      @standings.get(seat) == :finished(points)
        and @island.true_marks().get(seat) == color
        and (points == 0 or guess == color)
    }
  }
  // No move changes the marks, takes back what was heard or changes a score.
  claim every method {
    @island.true_marks() == (old @island).true_marks()
      and (old @events).is_prefix_of(@events)
      and every seat, before in old @standings {
        before is not :finished(_) or @standings.get(seat) == before
      }
  }
  // No move brings back an arrangement that was ruled out.
  claim every method {
    @island.knowledge.possible.size <= old @island.knowledge.possible.size
  }
  // Only naming a color wins points. The computer players' moves have claims of their own for that.
  claim every method except [name, settle, move_computer, move_computers] {
    every seat, standing in @standings {
      standing is not :finished(_)
        or standing == :finished(0)
        or (old @standings).get(seat) == standing
    }
  }

spec fn is_try_by(event: Event, seat: Int) -> Bool {
  event is :named(player, _, _, _) and player == seat
}

spec fn reports(event: Event, evidence: Evidence, players: Int) -> Bool {
  match event {
    :said(_, speaker, statement) => evidence == :said(speaker, statement)
    :passed(_, speaker) => evidence == :passed(speaker)
    :bell(_, uncertain) => evidence is :bell(certain)
      and certain.size == players
      and every seat: Int {
        uncertain.has(seat) == (0 <= seat < certain.size and not certain[seat])
      }
    :named(seat, _, color, _) => evidence == :shown(seat, color)
  }
}

// The seed decides the cards, so it mustn't have had any part in choosing the marks.
pub fn Game.new(truth: Arrangement, opener: Seat, seed: u64) -> Game {
  claim result.island.true_marks() == truth and result.events.is_empty() and result.is_dealt()
  claim every standing in result.standings { standing is :wondering }
  claim result.idle_passes == 0

  var game = Game {
    island: Island(truth),
    standings: List.filled(truth.size, :wondering),
    hands: List.filled(truth.size, []),
    has_left: List.filled(truth.size, false),
    next_seat: opener,
    shuffler: random.new(seed),
  }

  game.deal()
  game
}

pub fn Game.phase(self) -> Phase {
  // The next turn waits for those who are called, and the game isn't over while anyone can play on.
  claim (result is :naming) == any standing in @standings { standing is :called(_) }
  claim if result is :speaking(seat) { @can_speak(seat) }
  claim if result is :over {
    every seat in 0..@standings.size { not @can_speak(seat) }
  }

  if @standings.any(standing => standing is :called(_)) { return :naming }
  for offset in 0..@standings.size {
    seat = (@next_seat + offset) % @standings.size
    if @standings[seat] is :wondering and not @has_left[seat] { return :speaking(seat) }
  }

  // The loop has been round every seat.
  prove every seat in 0..@standings.size { not @can_speak(seat) } by {
    spec offset = (seat - @next_seat).floor_mod(@standings.size)
    prove (@next_seat + offset) % @standings.size == seat
  }

  :over
}

spec fn Game.can_speak(self, seat: Int) -> Bool {
  @standings.get(seat) == :wondering and @has_left.get(seat) == false
}

pub fn Game.reveal(self) -> Arrangement {
  require @phase() is :over

  @island.true_marks()
}

// What a player is shown of each card in their hand: the sides that could be true, going by what
// they see.
pub fn Game.hand_shown_to(self, seat: Seat) -> List<List<Statement>> {
  require seat < @standings.size

  claim result.size == @hands[seat].size
  claim every at, sides in result {
    sides.has(@hands[seat][at].true_side(@island.true_marks()))
      and every side in sides { side.card == @hands[seat][at] }
  }

  seen = @island.view_from(seat)
  prove marks.supposing(seen, @island.true_marks()[seat]) == @island.true_marks()
  @hands[seat].map(card => card.sides_open_to(seen))
}

// Plays the card with this number, counting from 1, and rings the bell.
pub fn Game.play(edit self, seat: Seat, number: Int) fails Refusal {
  // The speaker can play any card in their hand, and nobody else can play.
  claim succeeds
    == ((old self).phase() == :speaking(seat) and 1 <= number <= (old @hands)[seat].size)
  claim if fails { identical(self, old self) }

  // There's one statement, which is the true side of that card.
  spec before = old self
  spec heard = before.events.size
  claim if succeeds {
    @events.size >= heard + 2
      and before.events.is_prefix_of(@events)
      and @rounds == before.rounds + 1
  }

  claim if succeeds {
    @events[heard] is :said(round, speaker, statement)
      and round == @rounds
      and speaker == seat
      and statement.card == before.hands[seat][number - 1]
      and statement.is_true_of(before.island.true_marks())
  }

  // It's one of the sides that the speaker was shown under that number.
  claim if succeeds and @events[heard] is :said(_, _, statement) {
    before.hand_shown_to(seat)[number - 1].has(statement)
  }

  // Then the bell rings, and is judged by the history up to that statement.
  claim if succeeds { @ends_with_bell(heard + 1, before) }

  // The card rules something out if it can, and if just one arrangement was left, all are called.
  claim if succeeds and before.island.knowledge.is_open(before.hands[seat][number - 1]) {
    @island.knowledge.possible.size < before.island.knowledge.possible.size
  }

  claim if succeeds and is_solved(before.island.knowledge) { not @standings.has(:wondering) }

  // The turn passes on, and the card is replaced with the help of nothing but what's public.
  claim if succeeds { @is_dealt() and @idle_passes == 0 }
  claim if succeeds {
    @next_seat == (seat + 1) % @standings.size
      and @has_left == before.has_left
      and identical(
        (@hands, @shuffler),
        refilled(
          before.hands.with_item_at(seat, before.hands[seat].without(number - 1)),
          before.shuffler,
          cards_to_deal(@island.knowledge),
        ),
      )
  }

  @check_turn(seat)
  if not (1 <= number <= @hands[seat].size) {
    fail Refusal { reason: "Choose a card from 1 to {@hands[seat].size}." }
  }

  statement = @island.read_out(seat, @hands[seat].remove(number - 1))
  prove if is_solved(before.island.knowledge) { is_solved(@island.knowledge) }
  @rounds += 1
  @idle_passes = 0
  @events.push(:said(@rounds, seat, statement))
  prove identical(@hands, before.hands.with_item_at(seat, before.hands[seat].without(number - 1)))
  _ = @end_turn(seat)
}

// Takes a turn with nothing read out, and rings the bell.
pub fn Game.pass(edit self, seat: Seat) fails Refusal {
  spec before = old self
  spec heard = before.events.size

  // The speaker can pass until there has been an idle pass for each seat, and nobody else can.
  claim succeeds
    == (before.phase() == :speaking(seat) and before.idle_passes < before.standings.size)
  claim if fails { identical(self, before) }

  // It's a round, in which the bell rings as it does after a card.
  claim if succeeds { @ends_with_bell(heard + 1, before) }
  claim if succeeds {
    @rounds == before.rounds + 1 and @events[heard] == :passed(@rounds, seat)
  }

  // The pass is no evidence, so the bell is the one that the history without it calls for.
  claim if succeeds {
    is_bell(@events[heard + 1], before, before.island.knowledge.history)
  }

  // It counts as idle just when it calls nobody and rules nothing out.
  claim if succeeds {
    is_idle = @standings == before.standings
      and @island.knowledge.possible.size == before.island.knowledge.possible.size
    @idle_passes == before.idle_passes + if is_idle { 1 } else { 0 }
  }

  // The turn moves on, and spent cards are replaced with the help of nothing but what's public.
  claim if succeeds { @is_dealt() }
  claim if succeeds {
    @next_seat == (seat + 1) % @standings.size
      and @has_left == before.has_left
      and identical(
        (@hands, @shuffler),
        refilled(before.hands, before.shuffler, cards_to_deal(@island.knowledge)),
      )
  }

  @check_turn(seat)
  if @needs_a_card() {
    fail Refusal { reason: "Another pass would tell nobody anything. Type `play NUMBER`." }
  }

  arrangements = @island.knowledge.possible.size
  @island.pass(seat)
  @rounds += 1
  @events.push(:passed(@rounds, seat))
  newly_certain = @end_turn(seat)
  if newly_certain.is_empty() and @island.knowledge.possible.size == arrangements {
    @idle_passes += 1
  }
}

// Is passing ruled out for now? Every game has to end, and by this point the turn has gone all the
// way around with nothing changed.
pub fn Game.needs_a_card(self) -> Bool { @idle_passes >= @standings.size }

fn Game.check_turn(self, seat: Seat) fails Refusal {
  if @phase() != :speaking(seat) {
    fail Refusal { reason: "It isn't your turn to play a card." }
  }
}

// Rings the bell, moves the turn on and replaces the cards that are spent. Returns the seats that
// the bell called.
fn Game.end_turn(edit self, seat: Seat) -> List<Int> {
  proved require @phase() is not :naming

  spec before = old self
  spec heard = before.events.size
  claim @ends_with_bell(heard, before)
  claim @events[heard] is :bell(newly_certain, _) and result == newly_certain
  claim @next_seat == (seat + 1) % @standings.size and @is_dealt()
  claim identical(
    (@hands, @shuffler),
    refilled(before.hands, before.shuffler, cards_to_deal(@island.knowledge)),
  )

  @next_seat = (seat + 1) % @standings.size
  called = @call_the_certain()
  prove every player in 0..@standings.size {
    (@standings[player] is :called(_))
      == (@events[heard] is :bell(newly_certain, _) and newly_certain.has(player))
  }

  prove @events[heard] is :bell(newly_certain, _)
    and called_among(@standings, @has_left, @standings.size)
      == range_list(0, @standings.size)
        .filter(player => newly_certain.has(player) and before.has_left[player])
  @forfeit(@has_left)
  @deal()
  called
}

// Is the event at this position a bell that's judged by all that was heard before it, and has the
// game come from `before` to stand just as that bell leaves it?
spec fn Game.ends_with_bell(self, at: Int, before: Game) -> Bool {
  if before.standings.size != @standings.size { return false }
  some(:bell(newly_certain, uncertain)) = @events.get(at) else return false

  // Just those whom it names are called, for 1 point and 1 more for each who is still in the dark.
  are_called = every player, standing in @standings {
    if not newly_certain.has(player) {
      standing == before.standings[player]
    } else if before.has_left[player] {
      standing == :finished(0)
    } else {
      standing is :called(stake) and stake == 1 + uncertain.size
    }
  }

  // All that follows is the end of the try for each of those who has left.
  absent = range_list(0, @standings.size)
    .filter(player => newly_certain.has(player) and before.has_left[player])
  is_bell(@events[at], before, @island.knowledge.history[..at])
    and are_called
    and are_forfeits(@events[at + 1..], absent)
}

// Does this event name just those who are certain by this history and hadn't been called, and leave
// just those who aren't certain in the dark? Each list is in the order of the seats.
spec fn is_bell(event: Event, before: Game, history: [Evidence]) -> Bool {
  players = before.standings.size
  truth = before.island.true_marks()
  seats = range_list(0, players)
  event is :bell(newly_certain, uncertain)
    and uncertain == seats.filter(seat => not is_certain(players, history, truth, seat))
    and newly_certain == seats.filter(
      seat => is_certain(players, history, truth, seat) and before.standings[seat] is :wondering
    )
}

// Rings the bell, and returns the seats that it calls.
fn Game.call_the_certain(edit self) -> List<Int> {
  claim if is_solved((old @island).knowledge) {
    every standing in @standings { standing is not :wondering }
  }

  spec heard = old @events.size
  claim @events.size == heard + 1 and (old @events).is_prefix_of(@events)
  claim is_bell(@events[heard], old self, (old @island).knowledge.history)
  claim @events[heard] is :bell(newly_certain, _) and result == newly_certain

  // Those who are newly certain are called, and nobody else's standing changes.
  claim @standings.size == old @standings.size
  claim every seat, before in old @standings {
    if before is :wondering and (old self).is_certain_at(seat) {
      @standings[seat] is :called(stake)
        and @events[heard] is :bell(_, uncertain)
        and stake == 1 + uncertain.size
    } else {
      @standings[seat] == before
    }
  }

  certain = @island.ring_bell()
  seats = all_seats(@standings.size)
  called = seats.filter(seat => certain[seat] and @standings[seat] is :wondering)
  uncertain = seats.filter(seat => not certain[seat])
  @events.push(:bell(called, uncertain))
  for seat, edit standing in @standings {
    if certain[seat] and standing is :wondering { standing = :called(1 + uncertain.size) }
  }

  called
}

spec fn Game.is_certain_at(self, seat: Int) -> Bool {
  is_certain(@island.knowledge.players, @island.knowledge.history, @island.true_marks(), seat)
}

pub fn Game.name(edit self, seat: Seat, guess: Color) fails Refusal {
  // Only a player who has been called may answer, and only their true color wins the stake.
  claim succeeds == ((old @standings)[seat] is :called(_))
  claim if (old @standings)[seat] is :called(stake) {
    @standings[seat] == :finished(if guess == (old @island).true_marks()[seat] { stake } else { 0 })
  }

  claim every other, before in old @standings {
    if fails or other != seat { @standings[other] == before }
  }

  match @standings[seat] {
    :wondering => fail Refusal {
      reason: "You can name your color once you've been called certain.",
    }
    :finished(_) => fail Refusal { reason: "You've had your try in this game." }
    :called(stake) => @settle(seat, stake, guess)
  }

  @deal()
}

// The player's mark stays in the game, and the bell goes on judging what they could know.
pub fn Game.leave(edit self, seat: Seat) {
  @has_left[seat] = true
  :called(stake) = @standings[seat] else return
  @settle(seat, stake, none)
  @deal()
}

// Stops waiting: it plays the speaker's first card, or ends the tries of those who haven't
// answered.
pub fn Game.time_out(edit self) {
  claim if (old self).phase() is :naming {
    are_forfeits(
      @events[old @events.size..],
      range_list(0, @standings.size).filter(seat => (old @standings)[seat] is :called(_)),
    )
  }

  match @phase() {
    :speaking(seat) => @play(seat, 1) catch _ { panic("the speaker has no card") }
    :naming => {
      @forfeit(List.filled(@standings.size, true))
      @deal()
    }
    :over => {}
  }
}

// Ends the try of each player who is called, if `is_out` is set for their seat.
fn Game.forfeit(edit self, is_out: [Bool]) {
  require is_out.size == @standings.size

  claim (old @island).knowledge.history.is_prefix_of(@island.knowledge.history)
  claim are_forfeits(@events[old @events.size..], called_among(old @standings, is_out, is_out.size))
  claim every seat, before in old @standings {
    @standings[seat] == if before is :called(_) and is_out[seat] { :finished(0) } else { before }
  }

  for seat in 0..@standings.size {
    // The new events are the forfeits of the seats that have been gone through.
    invariant are_forfeits(@events[old @events.size..], called_among(old @standings, is_out, seat))

    if @standings[seat] is :called(stake) and is_out[seat] { @settle(seat, stake, none) }
  }
}

spec fn called_among(standings: [Standing], is_out: [Bool], seats: Int) -> [Int] {
  range_list(0, seats)
    .filter(seat => standings.get(seat) is some(:called(_)) and is_out.get(seat) == true)
}

// Do these events end the tries of just these players, in order, with no color named?
spec fn are_forfeits(events: [Event], seats: [Int]) -> Bool {
  events.size == seats.size
    and every at, event in events { event is :named(seat, none, _, 0) and seat == seats[at] }
}

// Showing the mark helps no rival, since they could all see it and knew that its wearer was
// certain.
fn Game.settle(edit self, seat: Seat, stake: Int, guess: Color?) {
  proved require @standings.get(seat) == :called(stake)

  color = @island.show(seat)
  points = if guess == color { stake } else { 0 }
  @standings[seat] = :finished(points)
  @events.push(:named(seat, guess, color, points))
}

// Fills each hand with cards that would rule something out, in place of any that no longer would.
// Only public knowledge goes into this, or a hand would be private evidence.
fn Game.deal(edit self) {
  claim @is_dealt()
  claim identical(
    (@hands, @shuffler),
    refilled(old @hands, old @shuffler, cards_to_deal(@island.knowledge)),
  )

  (@hands, @shuffler) = refilled(@hands, @shuffler, cards_to_deal(@island.knowledge))
}

fn cards_to_deal(known: Knowledge) -> List<Card> {
  claim if not known.possible.is_empty() { not result.is_empty() }
  claim every card in result { is_worth_playing(card, known) }

  deck = cards.deck(known.players)
  open = deck.filter(card => known.is_open(card))

  // If a bell has left one arrangement, any statement will bring on the last bell.
  if open.is_empty() { deck } else { open }
}

fn refilled(
  take hands: List<List<Card>>,
  take shuffler: random.Rng,
  choices: [Card],
) -> (List<List<Card>>, random.Rng) {
  claim result.0.size == old hands.size
  claim every hand in result.0 { choices.is_empty() or not hand.is_empty() }
  claim every hand in result.0 {
    every card in hand { choices.has(card) }
  }

  for edit hand in hands {
    hand.retain(card => choices.has(card))
    hand.append(shuffler.sample(choices.filter(card => not hand.has(card)), hand_size - hand.size))
  }

  (hands, shuffler)
}

// Does everyone have a card to play, and none that's a waste of a turn?
spec fn Game.is_dealt(self) -> Bool {
  every hand in @hands {
    not hand.is_empty() and every card in hand { is_worth_playing(card, @island.knowledge) }
  }
}

// Would this card rule something out, unless a single arrangement is left?
spec fn is_worth_playing(card: Card, known: Knowledge) -> Bool {
  known.is_open(card) or is_solved(known)
}

spec fn is_solved(known: Knowledge) -> Bool {
  every one in known.possible {
    every other in known.possible { one == other }
  }
}
