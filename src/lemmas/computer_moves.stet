// Helps to prove the claims in ../secrecy/computers.stet. It states no rule of its own.
part of game

pub proof fn only_adds(game: Game, levels: [Level?], end: Game) {
  require leads_to(game, levels, end)
  claim game.events.is_prefix_of(end.events)
  claim game.island.true_marks() == end.island.true_marks()
  claim every arrangement in end.island.knowledge.possible {
    game.island.knowledge.possible.has(arrangement)
  }

  claim if not game.is_waiting_for_a_computer(levels) { identical(game, end) }
  decreases end.events.size - game.events.size

  if game.events.size >= end.events.size { return }
  next = after_next_computer(game, levels) else return
  only_adds(next, levels, end)
  prove game.island.knowledge.history.is_prefix_of(next.island.knowledge.history)
  prove every arrangement in next.island.knowledge.possible {
    game.island.knowledge.possible.has(arrangement)
  } by {
    fits_earlier(game.standings.size, next.island.knowledge.history, arrangement, game.events.size)
  }
}

proof fn next_move_keeps_secret(game: Game, twin: Game, levels: [Level?]) {
  require game.is_twin_of(twin)
  claim if after_next_computer(game, levels) is some(next)
      and after_next_computer(twin, levels) is some(other)
      and next.might_be(other)
      and next.has_same_sharp_cards(other, levels) {
    next.is_twin_of(other)
  }

  next = after_next_computer(game, levels) else return
  other = after_next_computer(twin, levels) else return
  if not next.might_be(other) or not next.has_same_sharp_cards(other, levels) { return }
  (seat, level) = game.next_computer(levels) else return
  change = change_made(game, seat, level) else return
  twin_change = change_made(twin, seat, level) else return
  if game.standings[seat] is :called(_) { shown_marks_fit(next, other) }

  // A color that's named is shown, an easy player's card is its first, and a sharp one's is heard.
  prove change == twin_change
  keeps_secret(game, twin, change)
}
