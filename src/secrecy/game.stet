// Claims that no move gives a mark away. Twins are games that differ in nothing but their marks,
// and they stay twins for as long as both sets of marks fit what's been heard. Nothing calls this
// code.
part of game

pub spec fn Game.is_twin_of(self, other: Game) -> Bool {
  @island.knowledge.history == other.island.knowledge.history
    and identical(self, Game { ..other, island: @island })
}

// Do the other game's marks fit all that's been heard in this one?
pub spec fn Game.might_be(self, other: Game) -> Bool {
  @island.knowledge.possible.has(other.island.true_marks())
}

// A refusal is the same word for word, and only what's heard in public can part the twins.
pub spec fn Outcome.matches(self, other: Outcome) -> Bool {
  @refusal == other.refusal and if @game.might_be(other.game) { @game.is_twin_of(other.game) }
}

pub proof fn begin_as_twins(truth: Arrangement, other: Arrangement, opener: Seat, seed: u64) {
  require truth.size == other.size
  claim if Game(truth, opener, seed) returns game and Game(other, opener, seed) returns twin {
    game.is_twin_of(twin)
  }
}

pub proof fn keeps_secret(game: Game, twin: Game, change: Change) {
  require game.is_twin_of(twin)
  claim if outcome_of(game, change) is some(outcome) and outcome_of(twin, change) is some(other) {
    outcome.matches(other)
  }

  next = outcome_of(game, change)?.game else return
  next_twin = outcome_of(twin, change)?.game else return
  same_cards_to_deal(next.island.knowledge, next_twin.island.knowledge)
  prove game.phase() == twin.phase()
  match change {
    :play(seat, number) => play_keeps_secret(game, twin, seat, number)
    :pass(seat) => pass_keeps_secret(game, twin, seat)
    :time_out if game.phase() is :speaking(seat) => play_keeps_secret(game, twin, seat, 1)
    :time_out if game.phase() is :naming and next.might_be(next_twin) => {
      prove next.standings == next_twin.standings
      shown_marks_fit(next, next_twin)
    }
    else => {}
  }
}
