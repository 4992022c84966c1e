const names: List<Text> = ["Ann", "Bo", "Cy", "Di"]

// Reads a card out when Ann and Cy are red, Bo is green and Di is blue.
fn read_out(card: Card) -> Text { card.true_side([:red, :green, :red, :blue]).words(names) }

test read_out {
  :at_least(1, :blue)        => "At least one of us is blue."
  :at_least(2, :red)         => "At least 2 of us are red."
  :at_least(2, :green)       => "Fewer than 2 of us are green."
  :exactly(1, :green)        => "The number of green marks is exactly 1."
  :exactly(1, :red)          => "The number of red marks is not 1."
  :exactly(2, :blue)         => "The number of blue marks is not 2."
  :outnumbers(:red, :blue)   => "There are more red marks than blue."
  :outnumbers(:blue, :red)   => "There are at least as many red marks as blue."
  :outnumbers(:green, :blue) => "There are at least as many blue marks as green."
  :all_worn                  => "All three colors are worn."
  :either(0, 1, :red)        => "At least one of Ann and Bo is red."
  :either(0, 1, :green)      => "At least one of Ann and Bo is green."
  :either(0, 2, :red)        => "At least one of Ann and Cy is red."
  :either(1, 3, :red)        => "Neither Bo nor Di is red."
  :alike(0, 2)               => "Ann and Cy wear the same color."
  :alike(2, 3)               => "Cy and Di wear different colors."
  :shared_by(0)              => "Someone else wears Ann's color."
  :shared_by(1)              => "Nobody else wears Bo's color."
}

test "a color may be missing" {
  arrangement: Arrangement = [:red, :green, :red, :red]
  expect Card.all_worn.true_side(arrangement).words(names) == "At least one color isn't worn."
  expect Card.at_least(1, :blue).true_side(arrangement).words(names) == "None of us is blue."
}

test "a count that's passed is still met, unless it has to be exact" {
  arrangement: Arrangement = [:red, :green, :red, :red]
  expect Card.at_least(2, :red).front_is_true(arrangement)
  expect Card.shared_by(3).front_is_true(arrangement)
  expect not Card.exactly(2, :red).front_is_true(arrangement)
}

test "a player sees which side is true, unless it turns on their own mark" {
  view: View = [none, :red, :green]
  expect Card.at_least(1, :red).sides_open_to(view).map(side => side.is_front) == [true]
  expect Card.alike(1, 2).sides_open_to(view).map(side => side.is_front) == [false]
  expect Card.at_least(2, :red).sides_open_to(view).map(side => side.is_front) == [true, false]
}

// So while anything is unknown, there's a card that rules something out.
test "the deck tells any two arrangements apart" {
  players = each(marks.min_players..=marks.max_players)
  cards = deck(players)
  arrangements = marks.all_arrangements(players)
  readings = arrangements.map(arrangement => cards.map(card => card.front_is_true(arrangement)))
  expect Set.of(readings).size == arrangements.size
}
