// Claims that the words for a game give no mark away. Nothing calls this code.
part of narration

// Would this reader see the same marks in both games? Someone who has no seat sees none.
pub spec fn looks_the_same(game: Game, other: Game, reader: Seat?) -> Bool {
  if reader is some(seat) {
    look_alike(game.island.true_marks(), other.island.true_marks(), seat)
  }
}

// Games that differ only in marks that a reader can't see are described to them in the same words.
pub proof fn keeps_secret(game: Game, twin: Game, reader: Seat?, names: [Text]) {
  require game.is_twin_of(twin)
  claim if looks_the_same(game, twin, reader)
      and reader is some(seat)
      and view(game, seat, names) returns text
      and view(twin, seat, names) returns other {
    text == other
  }

  claim if looks_the_same(game, twin, reader)
      and prompt(game, reader, names) returns text
      and prompt(twin, reader, names) returns other {
    text == other
  }

  claim if looks_the_same(game, twin, reader)
      and situation(game, reader, names) returns text
      and situation(twin, reader, names) returns other {
    text == other
  }

  if looks_the_same(game, twin, reader) and reader is some(seat) {
    prove game.island.view_from(seat) == twin.island.view_from(seat)
  }
}
