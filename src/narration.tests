const names: List<Text> = ["Ann", "Bo", "Cy"]

fn words(happening: Event) -> Text { event(happening, names) }

test words {
  :announced([], [0, 1, 2]) => "The bell rings. Silence. Still in the dark: Ann, Bo and Cy."
  :announced([0, 2], [1])   => "The bell rings. Ann and Cy could now be certain. Still in the dark: Bo."
  :announced([1], [])       => "The bell rings. Bo could now be certain."
  :named(1, :red, :red, 1)  => "Bo names red, and scores 1 point!"
  :named(1, :blue, :red, 0) => "Bo names blue, but is red. No points."
  :named(1, none, :red, 0)  => "Bo names no color, and is red. No points."
}

fn ending(standings: List<Standing>) -> Text { result(standings, names) }

test ending {
  [:finished(1), :finished(3), :finished(2)] => "Game over. Bo wins.\nPoints: Ann 1, Bo 3, Cy 2."
  [:finished(2), :finished(1), :finished(2)] => "Game over. Ann and Cy share the win.\nPoints: Ann 2, Bo 1, Cy 2."
  [:finished(1), :finished(1), :finished(1)] => "Game over. Ann, Bo and Cy share the win.\nPoints: Ann 1, Bo 1, Cy 1."
  [:wondering, :finished(0), :finished(1)]   => "Game over. Cy wins.\nPoints: Ann 0, Bo 0, Cy 1."
  [:finished(0), :wondering, :finished(0)]   => "Game over. Nobody scored.\nPoints: Ann 0, Bo 0, Cy 0."
}

test "a player's color makes no difference to what they read, until it does in public" (seed: u64) {
  var game = Game([:red, :green, :blue], 0, seed), other = Game([:green, :green, :blue], 0, seed)
  while game.events == other.events and game.phase() is not :over {
    for reader in [some(Seat(0)), none] {
      expect situation(game, reader, names) == situation(other, reader, names)
    }

    game.time_out()
    other.time_out()
  }
}
