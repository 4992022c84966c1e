// Proves that every game ends.
part of game

// A game begins with its hands dealt. Every change keeps them so, and leaves the game no further
// from its end. Each card that's played, each pass and each time that runs out brings it nearer.
pub proof fn nears_its_end(game: Game, change: Change) {
  require game.is_dealt()
  claim if outcome_of(game, change) is some(outcome) {
    outcome.game.is_dealt() and outcome.game.distance() <= game.distance()
  }

  claim if outcome_of(game, change) is some(outcome)
      and outcome.refusal is none
      and game.phase() is not :over
      and change is :play(_, _) | :pass(_) | :time_out {
    outcome.game.distance() < game.distance()
  }

  next = outcome_of(game, change)?.game else return
  if change is :pass(seat) { pass_nears_the_end(game, seat) }
  prove next.is_dealt() by { cases change }
  prove next.island.knowledge.possible.size <= game.island.knowledge.possible.size
  prove next.standings.size == game.standings.size and every seat, standing in next.standings {
    standing is not :wondering or game.standings[seat] is :wondering
  }

  prove next.wondering_count() <= game.wondering_count()
  if game.phase() is :speaking(seat) { prove game.standings[seat] is :wondering }
}

proof fn pass_nears_the_end(game: Game, seat: Seat) {
  claim if outcome_of(game, :pass(seat)) is some(outcome) and outcome.refusal is none {
    outcome.game.distance() < game.distance()
  }

  outcome = outcome_of(game, :pass(seat)) else return
  next = outcome.game
  if outcome.refusal is not none { return }
  prove next.standings == game.standings or next.wondering_count() < game.wondering_count()
}

// The limit on passes never keeps anything from anyone. Once a pass has been idle, no bell has
// anything to tell until a card is played. A game begins with no idle passes.
pub proof fn limit_hides_nothing(game: Game, change: Change) {
  require game.idle_passes == 0 or game.is_at_a_standstill()
  claim if outcome_of(game, change) is some(outcome) {
    outcome.game.idle_passes == 0 or outcome.game.is_at_a_standstill()
  }

  outcome = outcome_of(game, change) else return
  next = outcome.game
  if next.idle_passes == 0 or outcome.refusal is not none { return }
  :pass(seat) = change else return
  idle_pass_is_a_standstill(game, seat)
}

// Has everyone who was called had their try, and would a bell that rang now name just them again,
// in every arrangement that's left? Then it could call nobody, and rule nothing out.
spec fn Game.is_at_a_standstill(self) -> Bool {
  known = @island.knowledge
  every seat, standing in @standings {
    standing is not :called(_) and every arrangement in known.possible {
      is_certain(known.players, known.history, arrangement, seat) == (standing is :finished(_))
    }
  }
}

proof fn idle_pass_is_a_standstill(game: Game, seat: Seat) {
  claim if outcome_of(game, :pass(seat)) is some(outcome)
      and outcome.refusal is none
      and (game.is_at_a_standstill() or outcome.game.idle_passes > game.idle_passes) {
    outcome.game.is_at_a_standstill()
  }

  outcome = outcome_of(game, :pass(seat)) else return
  next = outcome.game
  if outcome.refusal is not none { return }
  if not (game.is_at_a_standstill() or next.idle_passes > game.idle_passes) { return }

  players = game.standings.size
  heard = game.events.size
  earlier = game.island.knowledge.history
  history = next.island.knowledge.history
  prove next.standings == game.standings
  prove next.events[heard + 1] is :bell(newly_certain, _) and newly_certain.is_empty()
  prove history.size == heard + 2
  prove history[..heard + 1] == earlier + [:passed(seat)]
  same_certainty(players, earlier, history[..heard + 1])
  prove history[heard + 1] is :bell(certain)
    and certain.size == players
    and every player, standing in game.standings { certain[player] == (standing is :finished(_)) }

  prove every arrangement: Arrangement {
    fits(players, history, arrangement)
      == (fits(players, earlier, arrangement) and every player, standing in game.standings {
        is_certain(players, earlier, arrangement, player) == (standing is :finished(_))
      })
  }

  prove every arrangement in next.island.knowledge.possible {
    game.island.knowledge.possible.has(arrangement)
  }

  pigeonhole(
    next.island.knowledge.possible.keys(),
    arrangement => arrangement,
    game.island.knowledge.possible.keys(),
  )
  prove every arrangement in game.island.knowledge.possible {
    next.island.knowledge.possible.has(arrangement)
  }

  prove next.island.knowledge.possible == game.island.knowledge.possible
  same_certainty(players, earlier, history)
}

proof fn same_certainty(players: Int, history: [Evidence], other: [Evidence]) {
  require every arrangement: Arrangement {
    fits(players, history, arrangement) == fits(players, other, arrangement)
  }

  claim every arrangement: Arrangement {
    every seat: Int {
      is_certain(players, history, arrangement, seat)
        == is_certain(players, other, arrangement, seat)
    }
  }
}

// There can't be more turns taken and times run out than this, before the game is over. Anything
// that's learned outweighs all the idle passes that may follow it.
spec fn Game.distance(self) -> Int {
  claim result >= 0

  unknowns = @island.knowledge.possible.size + @wondering_count()
  is_anyone_called = any standing in @standings { standing is :called(_) }
  (marks.max_players + 2) * unknowns
    + max(@standings.size - @idle_passes, 0)
    + (if is_anyone_called { 1 } else { 0 })
}

spec fn Game.wondering_count(self) -> Int { @standings.count(standing => standing is :wondering) }
