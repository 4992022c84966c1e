// Lets a claim say "whatever happens to a game", or ask what one move would do. Only claims and
// proofs use this code.
part of game

// Every way that a game can change. Add a case for each new one.
pub type Change = play(Seat, Int) | pass(Seat) | name(Seat, Color) | leave(Seat) | time_out

pub data Outcome { game: Game, refusal: Refusal? = none }

// A claim can't make a call that edits, so this works on a copy. To a proof, the result is none if
// the call panics.
pub fn outcome_of(take game: Game, change: Change) -> Outcome? {
  {
    match change {
      :play(seat, number) => game.play(seat, number)
      :pass(seat) => game.pass(seat)
      :name(seat, guess) => game.name(seat, guess)
      :leave(seat) => game.leave(seat)
      :time_out => game.time_out()
    }
  } catch refusal {
    return Outcome { game, refusal }
  }

  Outcome { game }
}
