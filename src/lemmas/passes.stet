// Helps to prove the claims in ../ending.stet and ../pass_limit.stet. It states no rule of its own.
part of game

proof fn pass_nears_the_end(game: Game, seat: Seat) {
  claim if outcome_of(game, :pass(seat)) is some(outcome) and outcome.refusal is none {
    outcome.game.distance() < game.distance()
  }

  outcome = outcome_of(game, :pass(seat)) else return
  next = outcome.game
  if outcome.refusal is not none { return }
  prove next.standings == game.standings or next.wondering_count() < game.wondering_count()
}

proof fn idle_pass_is_a_standstill(game: Game, seat: Seat) {
  claim if outcome_of(game, :pass(seat)) is some(outcome)
      and outcome.refusal is none
      and (game.is_at_a_standstill() or outcome.game.idle_passes > game.idle_passes) {
    outcome.game.is_at_a_standstill()
  }

  outcome = outcome_of(game, :pass(seat)) else return
  next = outcome.game
  if outcome.refusal is not none { return }
  if not (game.is_at_a_standstill() or next.idle_passes > game.idle_passes) { return }

  players = game.standings.size
  heard = game.events.size
  earlier = game.island.knowledge.history
  history = next.island.knowledge.history
  prove next.standings == game.standings
  prove next.events[heard + 1] is :bell(newly_certain, _) and newly_certain.is_empty()
  prove history.size == heard + 2
  prove history[..heard + 1] == earlier + [:passed(seat)]
  same_certainty(players, earlier, history[..heard + 1])
  prove history[heard + 1] is :bell(certain)
    and certain.size == players
    and every player, standing in game.standings { certain[player] == (standing is :finished(_)) }

  prove every arrangement: Arrangement {
    fits(players, history, arrangement)
      == (fits(players, earlier, arrangement) and every player, standing in game.standings {
        is_certain(players, earlier, arrangement, player) == (standing is :finished(_))
      })
  }

  prove every arrangement in next.island.knowledge.possible {
    game.island.knowledge.possible.has(arrangement)
  }

  pigeonhole(
    next.island.knowledge.possible.keys(),
    arrangement => arrangement,
    game.island.knowledge.possible.keys(),
  )
  prove every arrangement in game.island.knowledge.possible {
    next.island.knowledge.possible.has(arrangement)
  }

  prove next.island.knowledge.possible == game.island.knowledge.possible
  same_certainty(players, earlier, history)
}

proof fn same_certainty(players: Int, history: [Evidence], other: [Evidence]) {
  require every arrangement: Arrangement {
    fits(players, history, arrangement) == fits(players, other, arrangement)
  }

  claim every arrangement: Arrangement {
    every seat: Int {
      is_certain(players, history, arrangement, seat)
        == is_certain(players, other, arrangement, seat)
    }
  }
}
