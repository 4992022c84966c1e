// The true marks, beside what everyone knows of them. Whatever is made public about the marks goes
// through a call here, which adds it to the history.
import ./cards { Card, Statement }
import ./knowledge { Knowledge, is_certain }
import ./marks { Arrangement, Color, Seat, View }

pub type Island { truth: Arrangement, pub readonly knowledge: Knowledge }
  // The true arrangement is never eliminated.
  claim @knowledge.possible.has(@truth)

pub fn Island.new(truth: Arrangement) -> Island {
  require marks.min_players <= truth.size <= marks.max_players

  Island { truth, knowledge: Knowledge(truth.size) }
}

// This is only for claims, and for when the game is over.
pub fn Island.true_marks(self) -> Arrangement { @truth }

pub fn Island.view_from(self, seat: Seat) -> View { marks.view_from(@truth, seat) }

// Reads out the true side of a card.
pub fn Island.read_out(edit self, speaker: Seat, card: Card) -> Statement {
  claim result.card == card and result.is_true_of(@truth)
  claim @knowledge.history == (old self).knowledge.history + [:said(speaker, result)]
  claim @knowledge.possible.size <= old @knowledge.possible.size
  claim if (old @knowledge).is_open(card) {
    @knowledge.possible.size < old @knowledge.possible.size
  }

  claim @truth == old @truth

  statement = card.true_side(@truth)
  @knowledge.learn(:said(speaker, statement))
  statement
}

// Everyone hears that a player passes, but that's no evidence about the marks.
pub fn Island.pass(edit self, speaker: Seat) {
  claim @knowledge.possible.size == old @knowledge.possible.size
  claim every seat: Int {
    is_certain(@knowledge.players, @knowledge.history, @truth, seat)
      == is_certain(@knowledge.players, (old self).knowledge.history, @truth, seat)
  }

  claim @knowledge.history == (old self).knowledge.history + [:passed(speaker)]
  claim @truth == old @truth

  @knowledge.learn(:passed(speaker))
}

// Tells everyone who is certain, and returns that for each seat.
pub fn Island.ring_bell(edit self) -> List<Bool> {
  // Everyone is judged by the history as it was before the bell.
  claim result.size == @knowledge.players
  claim every seat in 0..result.size {
    result[seat] == is_certain(@knowledge.players, (old self).knowledge.history, @truth, seat)
  }

  claim @knowledge.history == (old self).knowledge.history + [:bell(result)]
  claim @truth == old @truth

  certain = @knowledge.who_is_certain(@truth)
  @knowledge.learn(:bell(certain))
  certain
}

// Makes a player's mark public.
pub fn Island.show(edit self, seat: Seat) -> Color {
  claim result == @truth[seat]
  claim @knowledge.history == (old self).knowledge.history + [:shown(seat, result)]
  claim @truth == old @truth

  color = @truth[seat]
  @knowledge.learn(:shown(seat, color))
  color
}

// Sound reasoning never leads a player away from their true color.
pub proof fn nobody_is_misled(island: Island, seat: Seat) {
  require seat < island.knowledge.players

  claim island.knowledge.colors_open_to(island.truth, seat).has(island.truth[seat])
}
