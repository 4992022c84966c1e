const names: List<Text> = ["Ann", "Bo", "Cy"]

fn words(happening: Event) -> Text { event(happening, names) }

test words {
  :bell([], [0, 1, 2])      => "The bell rings. Silence. Still in the dark: Ann, Bo and Cy."
  :bell([0, 2], [1])        => "The bell rings. Ann and Cy could now be certain. Still in the dark: Bo."
  :bell([1], [])            => "The bell rings. Bo could now be certain."
  :named(1, :red, :red, 1)  => "Bo names red, and scores 1 point!"
  :named(1, :blue, :red, 0) => "Bo names blue, but is red. No points."
  :named(1, none, :red, 0)  => "Bo names no color, and is red. No points."
}

const six: List<Text> = ["Ann", "Bo", "Cy", "Di", "Ed", "Flo"]

test "a bell has each name on the right side, whoever is certain" {
  chosen = each(0..64)
  seats = all_seats(6)
  certain = seats.filter(seat => (chosen >> seat) & 1 == 1)
  uncertain = seats.filter(seat => not certain.has(seat))
  (called, rest) = event(:bell(certain, uncertain), six).cut_text("Still in the dark")
  for seat, name in six {
    expect called.count(name) == if certain.has(seat) { 1 } else { 0 }
    expect (rest else "").count(name) == if certain.has(seat) { 0 } else { 1 }
  }
}

test "a player is told each other player's true color" {
  game = Game([:red, :green, :blue, :blue, :red, :green], 0, 0)
  expect view(game, 2, six)
    == "You see: Ann is red, Bo is green, Di is blue, Ed is red, Flo is green."
}

fn ending(standings: List<Standing>) -> Text { result(standings, names) }

test ending {
  [:finished(1), :finished(3), :finished(2)] => "Game over. Bo wins.\nPoints: Ann 1, Bo 3, Cy 2."
  [:finished(2), :finished(1), :finished(2)] => "Game over. Ann and Cy share the win.\nPoints: Ann 2, Bo 1, Cy 2."
  [:finished(1), :finished(1), :finished(1)] => "Game over. Ann, Bo and Cy share the win.\nPoints: Ann 1, Bo 1, Cy 1."
  [:wondering, :finished(0), :finished(1)]   => "Game over. Cy wins.\nPoints: Ann 0, Bo 0, Cy 1."
  [:finished(0), :wondering, :finished(0)]   => "Game over. Nobody scored.\nPoints: Ann 0, Bo 0, Cy 0."
}

test "a player's color makes no difference to what they read, until it does in public" (seed: u64) {
  var game = Game([:red, :green, :blue], 0, seed), other = Game([:green, :green, :blue], 0, seed)
  while game.events == other.events and game.phase() is not :over {
    for reader in [some(Seat(0)), none] {
      expect situation(game, reader, names) == situation(other, reader, names)
    }

    game.time_out()
    other.time_out()
  }
}
