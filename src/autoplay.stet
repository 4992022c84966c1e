// Makes the computer players' moves, through the same calls as a person's. `levels` has the level
// of the computer player at each seat, or none for a person.
part of game

// Goes on until the game is over, or is waiting only for people.
pub fn Game.move_computers(edit self, levels: [Level?]) {
  claim not @is_waiting_for_a_computer(levels)
  claim terminates
  claim leads_to(old self, levels, self)

  // No person wins points, and none who is called loses their try.
  claim every seat, before in old @standings {
    if levels.get(seat) is some(none) {
      @standings[seat] == before or (before is :wondering and @standings[seat].points() == 0)
    }
  }

  while @next_computer(levels) is some((seat, level)) {
    invariant every end: Game {
      if leads_to(self, levels, end) { leads_to(old self, levels, end) }
    }

    decreases (if @is_dealt() { 0 } else { 1 }, @distance(), @called_count())

    @move_computer(seat, level)
  }
}

pub spec fn Game.is_waiting_for_a_computer(self, levels: [Level?]) -> Bool {
  any seat, standing in @standings {
    levels.get(seat) is some(some(_))
      and (standing is :called(_) or (@phase() is :speaking(speaker) and speaker == seat))
  }
}

// Does the game come to `end` by nothing but its computer players' moves?
pub spec fn leads_to(game: Game, levels: [Level?], end: Game) -> Bool {
  decreases max(end.events.size - game.events.size, 0)

  if game.events.size >= end.events.size { return identical(game, end) }
  after_next_computer(game, levels) is some(next)
    and next.events.size > game.events.size
    and leads_to(next, levels, end)
}

// Only claims use this. They can't make a call that edits, so it works on a copy.
fn after_next_computer(take game: Game, levels: [Level?]) -> Game? {
  (seat, level) = try game.next_computer(levels)
  game.move_computer(seat, level)
  game
}

// The first computer player, in the order of the seats, that the game is waiting for.
fn Game.next_computer(self, levels: [Level?]) -> (Seat, Level)? {
  claim (result is not none) == @is_waiting_for_a_computer(levels)
  claim if result is some((seat, level)) {
    levels[seat] == level
      and @is_waiting_for(seat)
      and every earlier in 0..seat { levels[earlier] is none or not @is_waiting_for(earlier) }
  }

  for seat in 0..@standings.size {
    if levels[seat] is some(level) and @is_waiting_for(seat) { return (seat, level) }
  }

  none
}

spec fn Game.called_count(self) -> Int { @standings.count(standing => standing is :called(_)) }

fn Game.is_waiting_for(self, seat: Seat) -> Bool {
  @standings[seat] is :called(_) or @phase() == :speaking(seat)
}

fn Game.move_computer(edit self, seat: Seat, level: Level) {
  // One who is called names its true color, and so wins the stake.
  claim if (old @standings)[seat] is :called(stake) { @standings[seat] == :finished(stake) }

  // Nobody else wins points, and nobody else who is called loses their try.
  claim every player, before in old @standings {
    if player != seat or before is not :called(_) {
      @standings[player] == before or (before is :wondering and @standings[player].points() == 0)
    }
  }

  // It's a move that a person could have made, so all that's proved of those holds of it too.
  claim change_made(old self, seat, level) is some(change)
    and outcome_of(old self, change) is some(outcome)
    and outcome.refusal is none
    and identical(outcome.game, self)

  // The move brings the game nearer its end.
  claim @events.size > old @events.size and @is_dealt()
  claim if (old self).is_dealt() { @distance() <= (old self).distance() }
  claim if (old self).is_dealt() {
    @distance() < (old self).distance() or @called_count() < (old self).called_count()
  }

  outlook = @outlook_of(seat)
  prove marks.supposing(outlook.view, @island.true_marks()[seat]) == @island.true_marks()
  {
    if @standings[seat] is :called(_) {
      prove every color: Color {
        knowledge.look_alike(@island.true_marks(), marks.supposing(outlook.view, color), seat)
          and marks.supposing(outlook.view, color)[seat] == color
      }

      @name(seat, outlook.own_color())
    } else {
      @play(seat, outlook.choose_card(level))
    }
  } catch _ {
    // With the hands dealt, a move that the game is waiting for is never refused.
    prove not ((old self).is_dealt() and (old self).is_waiting_for(seat))
    panic("a computer player's move was refused")
  }
}

// The move that a computer player should make. Only claims use this, so it may read the true marks.
fn change_made(game: Game, seat: Seat, level: Level) -> Change? {
  if game.standings[seat] is :called(_) {
    :name(seat, game.island.true_marks()[seat])
  } else {
    :play(seat, game.outlook_of(seat).choose_card(level))
  }
}

fn Game.outlook_of(self, seat: Seat) -> Outlook {
  Outlook {
    seat,
    view: @island.view_from(seat),
    hand: @hands[seat],
    known: @island.knowledge,
    is_in_the_dark: @standings.map(standing => standing is :wondering),
  }
}
