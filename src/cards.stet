// The cards. Each has a statement on its front and the opposite on its back, so that exactly one
// side is true of any arrangement, and holding a card says nothing about the marks.
import ./marks { Arrangement, Color, PlayerCount, Seat, View }

pub type Card =
  | at_least(count: Int, color: Color)
  | exactly(count: Int, color: Color)
  | outnumbers(more: Color, fewer: Color)
  | all_worn
  | either(first: Seat, second: Seat, color: Color)
  | alike(first: Seat, second: Seat)
  | shared_by(seat: Seat)

// One side of a card.
pub data Statement { card: Card, is_front: Bool }

pub fn Card.front_is_true(self, arrangement: Arrangement) -> Bool {
  match self {
    :at_least(count, color) => wearers(arrangement, color) >= count
    :exactly(count, color) => wearers(arrangement, color) == count
    :outnumbers(more, fewer) => wearers(arrangement, more) > wearers(arrangement, fewer)
    :all_worn => Color.all.all(color => arrangement.has(color))
    :either(first, second, color) => [first, second].any(seat => arrangement.get(seat) == color)
    :alike(first, second) => arrangement.get(first) == arrangement.get(second)
    :shared_by(seat) => arrangement.get(seat) is some(color) and wearers(arrangement, color) > 1
  }
}

fn wearers(arrangement: Arrangement, color: Color) -> Int {
  arrangement.count(worn => worn == color)
}

pub fn Card.true_side(self, arrangement: Arrangement) -> Statement {
  Statement { card: self, is_front: @front_is_true(arrangement) }
}

pub fn Statement.is_true_of(self, arrangement: Arrangement) -> Bool {
  @card.front_is_true(arrangement) == @is_front
}

// The sides that could be true, going only by what a player sees.
pub fn Card.sides_open_to(self, view: View) -> List<Statement> {
  claim every side: Statement {
    result.has(side)
      == (side.card == self
        and Color.all.any(color => side.is_true_of(marks.supposing(view, color))))
  }

  sides = Color.all.map(color => @true_side(marks.supposing(view, color)))
  [true, false].map(is_front => Statement { card: self, is_front }).filter(side => sides.has(side))
}

pub fn deck(players: PlayerCount) -> List<Card> {
  // While anything is unknown, there's a card that rules something out.
  claim every one: Arrangement {
    every other: Arrangement {
      if one.size == players and other.size == players and one != other {
        any card in result { card.tells_apart(one, other) }
      }
    }
  }

  var cards: List<Card> = [:all_worn]
  for color in Color.all {
    // Higher counts are nearly always false, so they'd make dull cards.
    for count in 1..=players.ceil_div(2) {
      cards.push(:at_least(count, color))
      cards.push(:exactly(count, color))
    }

    for other in Color.all {
      if other != color { cards.push(:outnumbers(color, other)) }
    }
  }

  for second in 0..players {
    cards.push(:shared_by(second))
    for first in 0..second {
      cards.push(:alike(first, second))
      for color in Color.all { cards.push(:either(first, second, color)) }
    }
  }

  prove has_every_pair(cards, players)
  prove every one: Arrangement {
    every other: Arrangement {
      if one.size == players and other.size == players and one != other {
        any card in cards { card.tells_apart(one, other) }
      }
    }
  } by {
    pairs_are_enough(cards, one, other)
  }

  cards
}

pub spec fn Card.tells_apart(self, one: Arrangement, other: Arrangement) -> Bool {
  @front_is_true(one) != @front_is_true(other)
}

spec fn has_every_pair(cards: [Card], players: Int) -> Bool {
  every first: Seat {
    every second: Seat {
      every color: Color {
        if first < second < players { cards.has(:either(first, second, color)) }
      }
    }
  }
}

// Among a seat where the marks differ and two others, some pair has a color in just one of them.
proof fn pairs_are_enough(cards: [Card], one: Arrangement, other: Arrangement) {
  require marks.min_players <= one.size <= marks.max_players, other.size == one.size, one != other
  require has_every_pair(cards, one.size)
  claim any card in cards { card.tells_apart(one, other) }

  seat = range_list(0, one.size).find_where(at => one[at] != other[at]) else return
  (left, right) = if seat == 0 { (1, 2) } else if seat == 1 { (0, 2) } else { (0, 1) }
  tried: List<Card> = [
    :either(min(seat, left), max(seat, left), one[seat]),
    :either(min(seat, left), max(seat, left), other[seat]),
    :either(min(seat, right), max(seat, right), one[seat]),
    :either(min(seat, right), max(seat, right), other[seat]),
    :either(left, right, one[seat]),
  ]
  prove every card in tried { cards.has(card) }
}

// `names` has the name of the player at each seat.
pub fn Statement.words(self, names: [Text]) -> Text {
  (front, back) = match @card {
    :at_least(1, color) => ("At least one of us is {color.name}.", "None of us is {color.name}.")
    :at_least(count, color) =>
      ("At least {count} of us are {color.name}.", "Fewer than {count} of us are {color.name}.")
    :exactly(count, color) => (
      "The number of {color.name} marks is exactly {count}.",
      "The number of {color.name} marks is not {count}.",
    )
    :outnumbers(more, fewer) => (
      "There are more {more.name} marks than {fewer.name}.",
      "There are at least as many {fewer.name} marks as {more.name}.",
    )
    :all_worn => ("All three colors are worn.", "At least one color isn't worn.")
    :either(first, second, color) => (
      "At least one of {names[first]} and {names[second]} is {color.name}.",
      "Neither {names[first]} nor {names[second]} is {color.name}.",
    )
    :alike(first, second) => (
      "{names[first]} and {names[second]} wear the same color.",
      "{names[first]} and {names[second]} wear different colors.",
    )
    :shared_by(seat) =>
      ("Someone else wears {names[seat]}'s color.", "Nobody else wears {names[seat]}'s color.")
  }

  if @is_front { front } else { back }
}
