// Makes the computer players' moves, through the same calls as a person's. `levels` has the level
// of the computer player at each seat, or none for a person.
part of game

// Goes on until the game is over, or is waiting only for people.
pub fn Game.move_computers(edit self, levels: [Level?]) {
  while @next_computer(levels) is some((seat, level)) { @move_computer(seat, level) }
}

// The first computer player, in the order of the seats, that the game is waiting for.
fn Game.next_computer(self, levels: [Level?]) -> (Seat, Level)? {
  for seat in 0..@standings.size {
    if levels[seat] is some(level) and @is_waiting_for(seat) { return (seat, level) }
  }

  none
}

fn Game.is_waiting_for(self, seat: Seat) -> Bool {
  @standings[seat] is :called(_) or @phase() == :speaking(seat)
}

fn Game.move_computer(edit self, seat: Seat, level: Level) {
  outlook = @outlook_of(seat)
  {
    if @standings[seat] is :called(_) {
      @name(seat, outlook.own_color())
    } else {
      @play(seat, outlook.choose_card(level))
    }
  } catch _ {
    panic("a computer player's move was refused")
  }
}

fn Game.outlook_of(self, seat: Seat) -> Outlook {
  Outlook {
    seat,
    view: @island.view_from(seat),
    hand: @hands[seat],
    known: @island.knowledge,
    is_in_the_dark: @standings.map(standing => standing is :wondering),
  }
}
