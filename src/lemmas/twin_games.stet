// Helps to prove the claims in ../secrecy/game.stet. It states no rule of its own.
part of game

proof fn play_keeps_secret(game: Game, twin: Game, seat: Seat, number: Int) {
  require game.is_twin_of(twin)
  claim if outcome_of(game, :play(seat, number)) is some(outcome)
      and outcome_of(twin, :play(seat, number)) is some(other) {
    outcome.matches(other)
  }

  outcome = outcome_of(game, :play(seat, number)) else return
  next = outcome.game
  next_twin = outcome_of(twin, :play(seat, number))?.game else return
  if outcome.refusal is not none or not next.might_be(next_twin) { return }

  heard = game.events.size

  // The statement is true of both.
  fits_earlier(
    game.standings.size,
    next.island.knowledge.history,
    twin.island.true_marks(),
    heard + 1,
  )

  // So the same side is read out in both.
  prove next.events[heard] == next_twin.events[heard]
  bell_keeps_secret(game, twin, next, next_twin, heard + 1)
}

proof fn pass_keeps_secret(game: Game, twin: Game, seat: Seat) {
  require game.is_twin_of(twin)
  claim if outcome_of(game, :pass(seat)) is some(outcome)
      and outcome_of(twin, :pass(seat)) is some(other) {
    outcome.matches(other)
  }

  outcome = outcome_of(game, :pass(seat)) else return
  next = outcome.game
  next_twin = outcome_of(twin, :pass(seat))?.game else return
  prove game.phase() == twin.phase()
  if outcome.refusal is not none or not next.might_be(next_twin) { return }

  bell_keeps_secret(game, twin, next, next_twin, game.events.size + 1)

  // The pass is idle in both or in neither.
  prove game.island.knowledge.possible == twin.island.knowledge.possible
  prove next.island.knowledge.possible == next_twin.island.knowledge.possible
  prove next.idle_passes == next_twin.idle_passes
}

// Twins have each taken a turn, and heard the same up to its bell, which is at this position.
proof fn bell_keeps_secret(game: Game, twin: Game, next: Game, next_twin: Game, at: Int) {
  require game.is_twin_of(twin), next.might_be(next_twin)
  require next.island.true_marks() == game.island.true_marks()
  require next_twin.island.true_marks() == twin.island.true_marks()
  require next.ends_with_bell(at, game), next_twin.ends_with_bell(at, twin)
  require next.events[..at] == next_twin.events[..at]
  claim next.events == next_twin.events and next.standings == next_twin.standings
  claim next.island.knowledge.history == next_twin.island.knowledge.history
  claim cards_to_deal(next.island.knowledge) == cards_to_deal(next_twin.island.knowledge)

  players = game.standings.size
  history = next.island.knowledge.history
  truth = game.island.true_marks()
  other = twin.island.true_marks()
  prove history[..at] == next_twin.island.knowledge.history[..at]

  // The bell is true of both.
  fits_earlier(players, history, other, at + 1)
  fits_earlier(players, history, truth, at + 1)
  prove every player in 0..players {
    is_certain(players, history[..at], truth, player)
      == is_certain(players, history[..at], other, player)
  }

  prove next.events[at] == next_twin.events[at]

  // So is each mark that's shown.
  shown_marks_fit(next, next_twin)
  same_cards_to_deal(next.island.knowledge, next_twin.island.knowledge)
}

proof fn shown_marks_fit(game: Game, other: Game) {
  require game.might_be(other)
  claim every event in game.events {
    if event is :named(seat, _, color, _) { other.island.true_marks().get(seat) == color }
  }
}

proof fn same_cards_to_deal(known: Knowledge, other: Knowledge) {
  claim if known.players == other.players and known.history == other.history {
    cards_to_deal(known) == cards_to_deal(other)
  }

  if known.players != other.players or known.history != other.history { return }

  filter_same(cards.deck(known.players), card => known.is_open(card), card => other.is_open(card))
}

proof fn fits_earlier(players: Int, history: [Evidence], arrangement: Arrangement, size: Int) {
  require 0 <= size <= history.size, fits(players, history, arrangement)
  claim fits(players, history[..size], arrangement)
  decreases history.size

  if size < history.size {
    fits_earlier(players, history[..history.size - 1], arrangement, size)
  }
}
