fn Game.play_card(edit self, seat: Seat, card: Card) {
  @hands[seat] = [card]
  @play(seat, 1)
}

test "the sooner a player is certain, the more they score, and then their turns are skipped" {
  var game = Game([:red, :blue, :green, :green], 3, 0)
  game.play_card(3, :at_least(1, :red))
  expect game.standings == [:called(4), :wondering, :wondering, :wondering]
  game.name(0, :red)
  expect game.phase() == :speaking(1)

  game.play_card(1, :alike(2, 3))
  expect game.standings == [:finished(4), :wondering, :called(2), :called(2)]
  game.name(3, :blue)
  expect game.phase() == :naming
  game.name(2, :green)

  game.play_card(1, :at_least(1, :blue))
  game.name(1, :blue)
  expect game.standings == [:finished(4), :finished(1), :finished(2), :finished(0)]
  expect game.phase() == :over
}

test "a move that's out of turn is refused" {
  var game = Game([:red, :blue, :green], 0, 0)
  expect game.play(1, 1) fails Refusal { .. }
  expect game.play(0, each(-1, 0, 4)) fails Refusal { .. }
  expect game.name(0, :red) fails Refusal { .. }

  game.play_card(0, :at_least(1, :red))
  expect game.play(1, 1) fails Refusal { .. }
  game.name(0, :green)
  expect game.name(0, :red) fails Refusal { .. }
}

test "nobody waits for a player who has left" {
  var game = Game([:red, :blue, :green], 0, 0)
  game.leave(0)
  game.play_card(1, :at_least(1, :red))
  expect game.standings[0] == :finished(0)

  game.play_card(2, :at_least(1, :green))
  game.leave(2)
  expect game.phase() == :speaking(1)
  game.leave(1)
  expect game.phase() == :over
}

type Truth = List<Color> where 3 <= it.size <= 6
type Move = play(Seat, u8) | name(Seat, Color) | leave(Seat) | time_out
type Moves = List<Move> where it.size <= 30

fn Game.try_move(edit self, move: Move) {
  players = @standings.size
  match move {
    :play(seat, number) => @play(seat % players, number % 4) catch _ {}
    :name(seat, color) => @name(seat % players, color) catch _ {}
    :leave(seat) => @leave(seat % players)
    :time_out => @time_out()
  }
}

test "a score stands, and whatever has been done, timeouts end the game" (
  truth: Truth,
  seed: u64,
  moves: Moves,
) {
  var game = Game(truth, 0, seed)
  for move in moves {
    before = copy game.standings
    game.try_move(move)
    for seat, standing in game.standings {
      if before[seat] is :finished(_) { expect standing == before[seat] }
      if standing != before[seat] and standing is :finished(points) and points != 0 {
        expect move is :name(sender, color) and sender % truth.size == seat and color == truth[seat]
        expect before[seat] == :called(points)
      }
    }
  }

  while game.phase() is not :over {
    left = game.island.knowledge.possible.size
    was_speaking = game.phase() is :speaking(_)
    game.time_out()
    if was_speaking and left > 1 { expect game.island.knowledge.possible.size < left }
    if was_speaking and left == 1 { expect not game.standings.has(:wondering) }
    if not was_speaking { expect game.phase() is not :naming }
  }
}

test "the cards that are dealt don't depend on the marks" (truth: Truth, seed: u64, seat: Seat) {
  var other_truth = copy truth
  other_truth[seat % truth.size] = Color.all[(Int(truth[seat % truth.size]) + 1) % 3]
  var game = Game(truth, 0, seed), other = Game(other_truth, 0, seed)
  while game.events == other.events and game.phase() is not :over {
    expect game.hands == other.hands
    game.time_out()
    other.time_out()
  }
}
