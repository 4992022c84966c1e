import ./samples { SmallTruth }

// Nothing is learned from reading this out a second time, so only the silences are evidence.
const someone_is_red = Card.at_least(1, :red)

test "as in the old puzzle, n red islanders all know after n rounds, and not before" {
  players = each(marks.min_players..=marks.max_players)
  reds = each(1..=players)
  var island = Island(List.filled_by(players, seat => if seat < reds { :red } else { :blue }))
  for round in 1..=reds {
    _ = island.read_out(0, someone_is_red)
    expect island.ring_bell() == List.filled_by(players, seat => round == reds and seat < reds)
  }
}

test "a player who learns from a bell is only named in the next" {
  var island = Island([:red, :blue, :green])
  _ = island.read_out(0, :at_least(1, :green))
  expect island.ring_bell() == [false, false, true]

  // Seat 0 can only be certain if seat 1 isn't red, and seat 1 then knows that it must be blue.
  _ = island.read_out(1, :either(0, 1, :red))
  expect island.ring_bell() == [true, false, true]
  expect island.knowledge.colors_open_to(island.truth, 1) == [:blue]
  _ = island.read_out(2, :at_least(1, :green))
  expect island.ring_bell() == [true, true, true]
}

// The spec's definition, word for word, over a plain list.
fn model_certain(worlds: [Arrangement], world: Arrangement) -> List<Bool> {
  List.filled_by(world.size, seat => {
    var colors = Set<Color>()
    for other in worlds {
      if other[..seat] == world[..seat] and other[seat + 1..] == world[seat + 1..] {
        colors.add(other[seat])
      }
    }

    colors.size == 1
  })
}

type Picks = List<u8> where it.size <= 10

// The model is never shown a mark, so this also finds that showing a certain player's helps nobody.
test "bells agree with a plain model" (truth: SmallTruth, picks: Picks) {
  deck = cards.deck(truth.size)
  var island = Island(truth), worlds = marks.all_arrangements(truth.size)
  for pick in picks {
    card = deck[Int(pick) % deck.size]
    _ = island.read_out(0, card)
    said = worlds.filter(world => card.front_is_true(world) == card.front_is_true(truth))
    expected = model_certain(said, truth)
    worlds = said.filter(world => model_certain(said, world) == expected)

    expect island.ring_bell() == expected
    for seat, is_certain in expected {
      if is_certain { expect island.show(seat) == truth[seat] }
    }
  }
}
