// Claims that a computer player never peeks, and that its moves give no mark away. Nothing calls
// this code.
part of game

// Take two games in which a computer player sees the same marks, holds the same cards and has heard
// the same. Whatever its own mark, the other hands and the cards to come, it makes the same move.
pub proof fn never_peeks(game: Game, other: Game, seat: Seat, level: Level) {
  require seat < game.standings.size, game.standings == other.standings
  require game.events == other.events, identical(game.island.knowledge, other.island.knowledge)
  require knowledge.look_alike(game.island.true_marks(), other.island.true_marks(), seat)
  require game.hands[seat] == other.hands[seat]
  claim if after_computer(game, seat, level) is some(next)
      and after_computer(other, seat, level) is some(other_next) {
    is_same_move(next.events[game.events.size], other_next.events[game.events.size])
  }

  prove identical(game.outlook_of(seat), other.outlook_of(seat))
}

fn after_computer(take game: Game, seat: Seat, level: Level) -> Game? {
  game.move_computer(seat, level)
  game
}

// Was the same card played, or the same color named?
spec fn is_same_move(event: Event, other: Event) -> Bool {
  match event {
    :said(_, _, statement) => other is :said(_, _, side) and side.card == statement.card
    :named(_, guess, _, _) => other is :named(_, same, _, _) and same == guess
    :passed(_, _) | :bell(_, _) => false
  }
}

// A sharp player goes by the marks that it sees, as a person may, so it can choose differently in
// twins. But its card is then heard by everyone. Has each one played the same cards in both games?
pub spec fn Game.has_same_sharp_cards(self, other: Game, levels: [Level?]) -> Bool {
  every at, event in @events {
    if event is :said(_, speaker, statement)
        and levels.get(speaker) is some(some(:sharp))
        and other.events.get(at) is some(:said(_, _, side)) {
      side.card == statement.card
    }
  }
}

// Twins are still twins once their computer players have moved, unless what was heard parts them.
pub proof fn computers_keep_secret(
  game: Game,
  twin: Game,
  levels: [Level?],
  end: Game,
  twin_end: Game,
) {
  require game.is_twin_of(twin)
  require leads_to(game, levels, end), not end.is_waiting_for_a_computer(levels)
  require leads_to(twin, levels, twin_end), not twin_end.is_waiting_for_a_computer(levels)
  require end.might_be(twin_end), end.has_same_sharp_cards(twin_end, levels)
  claim end.is_twin_of(twin_end)
  decreases end.events.size - game.events.size

  if game.events.size >= end.events.size { return }
  next = after_next_computer(game, levels) else return
  next_twin = after_next_computer(twin, levels) else return
  only_adds(next, levels, end)
  only_adds(next_twin, levels, twin_end)
  prove next.might_be(next_twin)
  next_move_keeps_secret(game, twin, levels)
  computers_keep_secret(next, next_twin, levels, end, twin_end)
}
