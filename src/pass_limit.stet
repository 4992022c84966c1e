// Claims that the limit on passes only stops a pass that would tell nobody anything. Nothing calls
// this code.
part of game

// The limit on passes never keeps anything from anyone. Once a pass has been idle, no bell has
// anything to tell until a card is played. A game begins with no idle passes.
pub proof fn limit_hides_nothing(game: Game, change: Change) {
  require game.idle_passes == 0 or game.is_at_a_standstill()
  claim if outcome_of(game, change) is some(outcome) {
    outcome.game.idle_passes == 0 or outcome.game.is_at_a_standstill()
  }

  outcome = outcome_of(game, change) else return
  next = outcome.game
  if next.idle_passes == 0 or outcome.refusal is not none { return }
  :pass(seat) = change else return
  idle_pass_is_a_standstill(game, seat)
}

// Has everyone who was called had their try, and would a bell that rang now name just them again,
// in every arrangement that's left? Then it could call nobody, and rule nothing out.
spec fn Game.is_at_a_standstill(self) -> Bool {
  known = @island.knowledge
  every seat, standing in @standings {
    standing is not :called(_) and every arrangement in known.possible {
      is_certain(known.players, known.history, arrangement, seat) == (standing is :finished(_))
    }
  }
}
