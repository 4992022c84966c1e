import ./samples { SmallTruth, Truth }

fn Game.play_card(edit self, seat: Seat, card: Card) {
  @hands[seat] = [card]
  @play(seat, 1)
}

test "the sooner a player is certain, the more they score, and then their turns are skipped" {
  var game = Game([:red, :blue, :green, :green], 3, 0)
  game.play_card(3, :at_least(1, :red))
  expect game.standings == [:called(4), :wondering, :wondering, :wondering]
  game.name(0, :red)
  expect game.phase() == :speaking(1)

  game.play_card(1, :alike(2, 3))
  expect game.standings == [:finished(4), :wondering, :called(2), :called(2)]
  game.name(3, :blue)
  expect game.phase() == :naming
  game.name(2, :green)

  game.play_card(1, :at_least(1, :blue))
  game.name(1, :blue)
  expect game.standings == [:finished(4), :finished(1), :finished(2), :finished(0)]
  expect game.phase() == :over
}

test "a move that's out of turn is refused" {
  var game = Game([:red, :blue, :green], 0, 0)
  expect game.play(1, 1) fails Refusal { .. }
  expect game.play(0, each(-1, 0, 4)) fails Refusal { .. }
  expect game.name(0, :red) fails Refusal { .. }

  game.play_card(0, :at_least(1, :red))
  expect game.play(1, 1) fails Refusal { .. }
  game.name(0, :green)
  expect game.name(0, :red) fails Refusal { .. }
}

test "nobody waits for a player who has left" {
  var game = Game([:red, :blue, :green], 0, 0)
  game.leave(0)
  game.play_card(1, :at_least(1, :red))
  expect game.standings[0] == :finished(0)

  game.play_card(2, :at_least(1, :green))
  game.leave(2)
  expect game.phase() == :speaking(1)
  game.leave(1)
  expect game.phase() == :over
}

// Ann has said that someone is red, the bell was silent, and it's Bo's turn.
fn after_silence(truth: Arrangement) -> Game {
  var game = Game(truth, 0, 0)
  game.play_card(0, :at_least(1, :red))
  expect game.phase() == :speaking(1)
  game
}

test "a player who passes keeps their cards, but for one whose true side has become public" {
  var game = after_silence([:red, :green, :red])
  held: List<Card> = [:alike(0, 2), :at_least(1, :green), :either(0, 1, :blue)]
  game.hands[1] = held
  game.pass(1)
  expect game.standings == [:called(2), :wondering, :called(2)]
  game.name(0, :red)
  game.name(2, :red)
  expect game.phase() == :speaking(1)
  expect game.hands[1].size == 3 and game.hands[1][..2] == held[1..]
  expect not held.has(game.hands[1][2])
}

test "as in the old puzzle, one statement and then only bells tell n red islanders in n rounds" {
  players = each(marks.min_players..=marks.max_players)
  reds = each(1..=players)
  var game = Game(List.filled_by(players, seat => if seat < reds { :red } else { :blue }), 0, 0)
  game.play_card(0, :at_least(1, :red))
  for seat in 1..reds { game.pass(seat) }
  expect game.rounds == reds
  for seat, standing in game.standings {
    expect standing == if seat < reds { :called(1 + players - reds) } else { :wondering }
  }
}

test "once everyone has passed to no effect, a card has to be played before the next pass" {
  players = each(marks.min_players..=marks.max_players)
  var game = Game(List.filled(players, :red), 0, 0)
  dealt = copy game.hands
  for seat in 0..players { game.pass(seat) }
  expect game.hands == dealt
  expect game.pass(0) fails Refusal { .. }
  game.play_card(0, :at_least(1, :blue))
  for seat in 1..=players { game.pass(seat % players) }
  expect game.pass(1) fails Refusal { .. }
}

test "the last player in the dark can't hold the game up by passing" {
  var game = after_silence([:red, :green, :red])
  game.pass(1)
  game.time_out()
  for _ in 0..3 { game.pass(1) }
  expect game.pass(1) fails Refusal { .. }
  game.time_out()
  expect game.rounds == 6
}

type Move = play(Seat, u8) | pass(Seat) | name(Seat, Color) | leave(Seat) | time_out
type Moves = List<Move> where it.size <= 30

fn Game.try_move(edit self, move: Move) {
  players = @standings.size
  match move {
    :play(seat, number) => @play(seat % players, number % 4) catch _ {}
    :pass(seat) => @pass(seat % players) catch _ {}
    :name(seat, color) => @name(seat % players, color) catch _ {}
    :leave(seat) => @leave(seat % players)
    :time_out => @time_out()
  }
}

test "a score stands, and whatever has been done, timeouts end the game" (
  truth: Truth,
  seed: u64,
  moves: Moves,
) {
  var game = Game(truth, 0, seed)
  for move in moves {
    before = copy game.standings
    game.try_move(move)
    for seat, standing in game.standings {
      if before[seat] is :finished(_) { expect standing == before[seat] }
      if standing != before[seat] and standing is :finished(points) and points != 0 {
        expect move is :name(sender, color) and sender % truth.size == seat and color == truth[seat]
        expect before[seat] == :called(points)
      }
    }
  }

  while game.phase() is not :over {
    left = game.island.knowledge.possible.size
    was_speaking = game.phase() is :speaking(_)
    game.time_out()
    if was_speaking and left > 1 { expect game.island.knowledge.possible.size < left }
    if was_speaking and left == 1 { expect not game.standings.has(:wondering) }
    if not was_speaking { expect game.phase() is not :naming }
  }
}

// Would a bell that rang now call someone new, or sound different in some arrangement?
fn Game.would_a_bell_tell(self) -> Bool {
  known = @island.knowledge
  already_called = @standings.map(standing => standing is not :wondering)
  known.possible.any(arrangement => known.who_is_certain(arrangement) != already_called)
}

test "players who pass whenever they may finish the game, and are only stopped when it's futile" (
  truth: Truth,
  seed: u64,
  leaver: Seat?,
) {
  var game = Game(truth, 0, seed), futile = 0
  if leaver is some(seat) { game.leave(seat % truth.size) }
  while game.phase() is not :over {
    :speaking(seat) = game.phase() else {
      game.time_out()
      continue
    }

    futile = if game.would_a_bell_tell() { 0 } else { futile + 1 }
    if futile <= truth.size {
      game.pass(seat)
    } else {
      expect game.pass(seat) fails Refusal { .. }
      game.play(seat, 1)
      futile = 0
    }
  }
}

test "the cards that are dealt don't depend on the marks" (truth: Truth, seed: u64, seat: Seat) {
  var other_truth = copy truth
  other_truth[seat % truth.size] = Color.all[(Int(truth[seat % truth.size]) + 1) % 3]
  var game = Game(truth, 0, seed), other = Game(other_truth, 0, seed)
  while game.events == other.events and game.phase() is not :over {
    expect game.hands == other.hands
    game.time_out()
    other.time_out()
  }
}

test "a sharp player's choice is the same whatever its own color" {
  var game = Game([:red, each(Color.all), :blue], 1, 0)
  game.hands[1] = [:either(0, 2, :red), :alike(0, 1), :either(0, 1, :green)]
  (level, number) = each((Level.sharp, 3), (Level.easy, 1))
  card = game.hands[1][number - 1]
  game.move_computers([none, level, none])
  expect game.events[0] is :said(1, 1, statement) and statement.card == card
}

test "computer players who are called name their colors in seat order, and wait for nobody" {
  var game = Game([:red, :red, :red, :blue], 3, 0)
  game.play_card(3, :exactly(3, :red))
  expect game.standings == [:called(2), :called(2), :called(2), :wondering]
  game.move_computers([none, :sharp, :easy, :easy])
  expect game.events[2..] == [:named(1, :red, :red, 2), :named(2, :red, :red, 2)]
  expect game.phase() == :naming
}

// The game as it would stand after these moves, with this seat in each color that fits what's been
// heard. The moves are made by people, so that no computer player's code has a part in it.
fn supposed_games(truth: Truth, seed: u64, moves: [Move], seat: Seat) -> List<Game> {
  games = Color.all.map(color => {
    var game = Game(marks.recolored(truth, seat, color), 0, seed)
    for move in moves { game.try_move(move) }
    game
  })

  games.filter(game => game.events == games[Int(truth[seat])].events)
}

// A sharp player's card is the one that calls it for the most points over all of those games, and
// then the one that calls the fewest rivals. This finds it by really playing each card in each.
fn model_choice(games: [Game], seat: Seat) -> Int {
  var best = 0, best_worth = -1, best_rivals = 0
  for number in 1..=games[0].hands[seat].size {
    var worth = 0, rivals = 0
    for game in games {
      var tried = copy game
      tried.play(seat, number)
      if tried.standings[seat] is :called(stake) { worth += stake }
      :bell(newly_certain, _) = tried.events[game.events.size + 1] else panic("no bell")
      rivals += newly_certain.count(player => player != seat)
    }

    if worth > best_worth or (worth == best_worth and rivals < best_rivals) {
      (best, best_worth, best_rivals) = (number, worth, rivals)
    }
  }

  best
}

test "a sharp player's card is the one that a plain model picks, even after a rival has left" (
  truth: SmallTruth,
  seed: u64,
  leaver: Seat?,
) {
  var game = Game(truth, 0, seed), moves = List<Move>()
  var move = if leaver is some(seat) { Move.leave(seat) } else { Move.time_out }
  loop {
    game.try_move(move)
    moves.push(move)
    match game.phase() {
      :over => return
      :naming => move = :time_out
      :speaking(seat) => {
        number = game.outlook_of(seat).choose_card(:sharp)
        expect number == model_choice(supposed_games(truth, seed, moves, seat), seat)
        move = :play(seat, u8(number))
      }
    }
  }
}

test "whatever the people do, computer players are never waited for, and always score" (
  truth: SmallTruth,
  seed: u64,
  seating: [Level?; 5],
  moves: Moves,
) {
  levels = seating[..truth.size]
  var game = Game(truth, 0, seed)
  game.move_computers(levels)
  for move in moves + List.filled_by(truth.size, seat => Move.leave(seat)) {
    if move is :leave(seat) and levels[seat % truth.size] is not none { continue }
    game.try_move(move)
    game.move_computers(levels)
    for seat, level in levels {
      if level is none { continue }
      expect game.phase() != :speaking(seat) and game.standings[seat] is not :called(_)
    }
  }

  expect game.phase() == :over
  for seat, level in levels {
    if level is not none { expect game.standings[seat].points() > 0 }
  }
}
