// The marks that the islanders wear.

pub const min_players = 3
pub const max_players = 6

pub type PlayerCount = Int where min_players <= it <= max_players
pub type Seat = Int where 0 <= it < max_players

pub fn all_seats(players: Size) -> List<Int> {
  claim result == range_list(0, players)

  List.filled_by(players, seat => seat)
}

pub table Color | letter: Str {
  red           | "R"
  green         | "G"
  blue          | "B"
}

// The color at each seat.
pub type Arrangement = List<Color>

// What one player sees at each seat, which at their own is nothing.
pub type View = List<Color?>

// Certainty counts every arrangement as possible, so each has to be as likely as any other.
pub fn draw(players: PlayerCount) -> Arrangement {
  // Each seat has a roll of its own, with three outcomes that stand for the three colors.
  claim result.size == players and Random.below.calls.size == players
  claim every seat, roll in Random.below.calls {
    roll.args.n == 3 and roll.result == Int(result[seat])
  }

  List.filled_by(players, _ => Color.all[Random.below(Color.all.size)])
}

pub fn view_from(arrangement: Arrangement, seat: Seat) -> View {
  claim result.size == arrangement.size
  claim every at in 0..result.size {
    result[at] == if at == seat { none } else { arrangement[at] }
  }

  List.filled_by(arrangement.size, at => if at == seat { none } else { arrangement[at] })
}

// The arrangement that a player is in, if they have this view and wear this color.
pub fn supposing(view: View, color: Color) -> Arrangement { view.map(seen => seen else color) }

pub fn recolored(arrangement: Arrangement, seat: Int, color: Color) -> Arrangement {
  var changed = copy arrangement
  changed[seat] = color
  changed
}

// allow(deep-input): it's as deep as there are players, which is six at most.
pub fn all_arrangements(size: Size) -> List<Arrangement> {
  claim every arrangement: Arrangement { result.has(arrangement) == (arrangement.size == size) }
  claim terminates

  if size == 0 { return [[]] }
  shorter = all_arrangements(size - 1)
  longer = shorter.flat_map(rest => Color.all.map(color => rest + [color]))
  prove every arrangement: Arrangement {
    if arrangement.size == size { longer.has(arrangement) }
  } by {
    spec rest = arrangement[..size - 1]
    prove shorter.has(rest)
    prove arrangement == rest + [arrangement[size - 1]]
    prove Color.all.map(color => rest + [color]).has(arrangement)
  }

  longer
}

expect view_from([:red, :green, :blue], 1) == [:red, none, :blue]
expect supposing([:red, none, :blue], :red) == [:red, :red, :blue]

test "each arrangement is listed once" {
  size = each(min_players..=max_players)
  expect all_arrangements(size).size == 3.pow(size)
  expect Set.of(all_arrangements(size)).size == 3.pow(size)
}
