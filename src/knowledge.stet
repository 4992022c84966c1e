// What follows from the public history. Nothing here knows which arrangement is the true one.
import ./cards { Card, Statement }
import ./marks { Arrangement, Color, PlayerCount, Seat, recolored }

// Something that everyone heard. A bell says, for each seat, whether its player is certain.
pub type Evidence =
  | said(speaker: Seat, statement: Statement)
  | passed(speaker: Seat)
  | bell(certain: List<Bool>)
  | shown(seat: Seat, color: Color)

// Could everyone have heard this history, if the marks were arranged this way?
pub spec fn fits(players: Int, history: [Evidence], arrangement: Arrangement) -> Bool {
  claim if result { arrangement.size == players }
  decreases 2 * history.size

  last = history.last() else return arrangement.size == players
  earlier = history[..history.size - 1]
  fits(players, earlier, arrangement) and match last {
    :said(_, statement) => statement.is_true_of(arrangement)
    :passed(_) => true
    :bell(certain) => certain.size == players and every seat in 0..players {
      certain[seat] == is_certain(players, earlier, arrangement, seat)
    }
    :shown(seat, color) => arrangement.get(seat) == color
  }
}

// Do all the arrangements that fit this player's view and the history give them one color?
pub spec fn is_certain(
  players: Int,
  history: [Evidence],
  arrangement: Arrangement,
  seat: Int,
) -> Bool {
  decreases 2 * history.size + 1

  every other: Arrangement {
    if fits(players, history, other) and look_alike(arrangement, other, seat) {
      other.get(seat) == arrangement.get(seat)
    }
  }
}

pub spec fn look_alike(first: Arrangement, second: Arrangement, viewer: Int) -> Bool {
  first.size == second.size
    and every seat in 0..first.size { seat == viewer or first[seat] == second[seat] }
}

pub type Knowledge {
  pub readonly players: PlayerCount,
  pub readonly history: List<Evidence>,
  pub readonly possible: Set<Arrangement>,
}
  // What's left is exactly what fits the history.
  claim every arrangement: Arrangement {
    @possible.has(arrangement) == fits(@players, @history, arrangement)
  }

pub fn Knowledge.new(players: PlayerCount) -> Knowledge {
  claim result.players == players and result.history.is_empty()

  Knowledge { players, history: [], possible: Set.of(marks.all_arrangements(players)) }
}

// Would this card rule something out, whichever side is true?
pub fn Knowledge.is_open(self, card: Card) -> Bool {
  claim result == any one in @possible {
    any other in @possible { card.tells_apart(one, other) }
  }

  @possible.any(arrangement => card.front_is_true(arrangement))
    and not @possible.all(arrangement => card.front_is_true(arrangement))
}

// The colors that a player in this arrangement can't rule out for themselves.
pub fn Knowledge.colors_open_to(self, arrangement: Arrangement, seat: Int) -> List<Color> {
  require 0 <= seat < arrangement.size

  Color.all.filter(color => @possible.has(recolored(arrangement, seat, color)))
}

fn Knowledge.judge(self, arrangement: Arrangement, seat: Int) -> Bool {
  require 0 <= seat < arrangement.size
  claim result == is_certain(@players, @history, arrangement, seat)

  // Whatever looks alike to this player differs only at their seat.
  prove every other: Arrangement {
    if look_alike(arrangement, other, seat) { other == recolored(arrangement, seat, other[seat]) }
  }

  @colors_open_to(arrangement, seat).all(color => color == arrangement[seat])
}

// Says for each seat whether its player would be certain, if the marks were arranged this way.
pub fn Knowledge.who_is_certain(self, arrangement: Arrangement) -> List<Bool> {
  require arrangement.size == @players
  claim result.size == @players
  claim every seat in 0..@players {
    result[seat] == is_certain(@players, @history, arrangement, seat)
  }

  List.filled_by(@players, seat => @judge(arrangement, seat))
}

fn Knowledge.agrees(self, evidence: Evidence, arrangement: Arrangement) -> Bool {
  require arrangement.size == @players
  claim never panics
  claim terminates
  claim if @possible.has(arrangement) {
    result == fits(@players, @history + [evidence], arrangement)
  }

  match evidence {
    :said(_, statement) => statement.is_true_of(arrangement)
    :passed(_) => true
    :bell(certain) => @who_is_certain(arrangement) == certain
    :shown(seat, color) => arrangement.get(seat) == color
  }
}

pub fn Knowledge.learn(edit self, evidence: Evidence) {
  claim @players == old @players and @history == old @history + [evidence]
  claim @possible.size <= old @possible.size
  claim if any arrangement in old @possible { not @possible.has(arrangement) } {
    @possible.size < old @possible.size
  }

  // Nothing is removed until every arrangement has been judged.
  remaining = @possible.filter(arrangement => @agrees(evidence, arrangement))
  prove every arrangement in @possible {
    @agrees(evidence, arrangement) == fits(@players, @history + [evidence], arrangement)
  }

  @possible = remaining
  @history.push(evidence)
}
