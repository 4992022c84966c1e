// Claims that every game ends. Nothing calls this code.
part of game

// A game begins with its hands dealt. Every change keeps them so, and leaves the game no further
// from its end. Each card that's played, each pass and each time that runs out brings it nearer.
pub proof fn nears_its_end(game: Game, change: Change) {
  require game.is_dealt()
  claim if outcome_of(game, change) is some(outcome) {
    outcome.game.is_dealt() and outcome.game.distance() <= game.distance()
  }

  claim if outcome_of(game, change) is some(outcome)
      and outcome.refusal is none
      and game.phase() is not :over
      and change is :play(_, _) | :pass(_) | :time_out {
    outcome.game.distance() < game.distance()
  }

  next = outcome_of(game, change)?.game else return
  if change is :pass(seat) { pass_nears_the_end(game, seat) }
  prove next.is_dealt() by { cases change }
  prove next.island.knowledge.possible.size <= game.island.knowledge.possible.size
  prove next.standings.size == game.standings.size and every seat, standing in next.standings {
    standing is not :wondering or game.standings[seat] is :wondering
  }

  prove next.wondering_count() <= game.wondering_count()
  if game.phase() is :speaking(seat) { prove game.standings[seat] is :wondering }
}

// There can't be more turns taken and times run out than this, before the game is over. Anything
// that's learned outweighs all the idle passes that may follow it.
spec fn Game.distance(self) -> Int {
  claim result >= 0

  unknowns = @island.knowledge.possible.size + @wondering_count()
  is_anyone_called = any standing in @standings { standing is :called(_) }
  (marks.max_players + 2) * unknowns
    + max(@standings.size - @idle_passes, 0)
    + (if is_anyone_called { 1 } else { 0 })
}

spec fn Game.wondering_count(self) -> Int { @standings.count(standing => standing is :wondering) }
