// The seats are Ann, Kai and Lea, and Kai sees that Ann is red and Lea is blue.
const ann: Seat = 0
const kai: Seat = 1
const lea: Seat = 2

fn kai_holding(hand: List<Card>) -> Outlook {
  Outlook {
    seat: kai,
    view: [:red, none, :blue],
    hand,
    known: Knowledge(3),
    is_in_the_dark: [true, true, true],
  }
}

fn Outlook.worths(self) -> List<Int> { @hand.map(card => @worth(card)) }

test "a sharp player plays the card that's worth most, and an easy one plays its first" {
  outlook = kai_holding([:either(ann, lea, :red), :alike(ann, kai), :either(ann, kai, :green)])
  expect outlook.worths() == [0, 2, 3]
  expect outlook.choose_card(:sharp) == 3
  expect outlook.choose_card(:easy) == 1
}

test "a tie goes to the card that calls the fewest rivals, and then to the lowest number" {
  outlook = kai_holding([:shared_by(ann), :either(kai, lea, :red), :at_least(1, :green)])
  expect outlook.worths() == [3, 3, 3]
  expect outlook.hand.map(card => outlook.rivals_called(card)) == [1, 0, 0]
  expect outlook.choose_card(:sharp) == 2
}

test "a sharp player only supposes the colors that it can't rule out" {
  var outlook = kai_holding([:shared_by(ann), :at_least(2, :red), :all_worn])
  outlook.known.learn(:said(ann, cards.Statement {
    card: :either(ann, kai, :blue),
    is_front: false,
  }))

  outlook.known.learn(:bell([false, false, false]))
  expect outlook.open_colors() == [:red, :green]
  expect outlook.worths() == [2 + 2, 2 + 3, 2 + 1]
  expect outlook.choose_card(:sharp) == 2
}

test "a player who is certain works its color out from what it sees and has heard" {
  color = each(Color.all)
  var outlook = kai_holding([])
  outlook.known.learn(:said(ann, Card.alike(ann, kai).true_side([:red, color, :blue])))
  outlook.known.learn(:said(lea, Card.alike(kai, lea).true_side([:red, color, :blue])))
  expect outlook.own_color() == color
}
