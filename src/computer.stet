// How a computer player chooses its moves. It's given an outlook and never the game, so nothing
// here can reach its own mark or anyone else's hand.
import ./cards { Card }
import ./knowledge { Knowledge, is_certain }
import ./marks { Arrangement, Color, Seat, View, all_seats }

pub type Level = easy | sharp

// All that a player has to go on: what they see, what they hold and what everyone has heard.
pub data Outlook {
  seat: Seat,
  view: View,
  hand: List<Card>,
  known: Knowledge,
  is_in_the_dark: List<Bool>,  // for each seat, whether it has yet to be called
}

// Returns the number of a card in the hand, counting from 1.
pub fn Outlook.choose_card(self, level: Level) -> Int {
  claim if level is :easy { result == 1 }
  claim if not @hand.is_empty() { 1 <= result <= @hand.size }
  claim every earlier in 0..result - 1 { @hand[earlier] != @hand[result - 1] }

  // No card is worth more, none that's worth as much calls fewer rivals, and none that ties on both
  // has a lower number.
  claim if level is :sharp {
    every at, card in @hand {
      chosen = @hand[result - 1]
      @worth(card) <= @worth(chosen)
        and if @worth(card) == @worth(chosen) {
          @rivals_called(card) > @rivals_called(chosen)
            or (@rivals_called(card) == @rivals_called(chosen) and at >= result - 1)
        }
    }
  }

  match level {
    :easy => 1
    :sharp => {
      ranks = @hand.map(card => (-@worth(card), @rivals_called(card)))
      1 + (ranks.find_min_by(rank => rank) else panic("the hand is empty"))
    }
  }
}

// The color of a player who is certain.
pub fn Outlook.own_color(self) -> Color {
  proved require any own: Color {
    every color: Color {
      @known.possible.has(marks.supposing(@view, color)) == (color == own)
    }
  }

  claim every color: Color {
    if @known.possible.has(marks.supposing(@view, color)) { result == color }
  }

  // So the panic below is never reached.
  prove @open_colors().size == 1
  [color] = @open_colors() else panic("the player isn't certain")
  color
}

// The colors that the player can't yet rule out for themselves.
fn Outlook.open_colors(self) -> List<Color> {
  Color.all.filter(color => @known.possible.has(marks.supposing(@view, color)))
}

// The points that the card would call its player for, summed over the colors that they may wear.
fn Outlook.worth(self, card: Card) -> Int {
  @open_colors().sum(color => {
    certain = @bell_after(card, marks.supposing(@view, color))
    if certain[@seat] { 1 + certain.count(is_sure => not is_sure) } else { 0 }
  })
}

// How many rivals the card would newly call, summed over the same colors.
fn Outlook.rivals_called(self, card: Card) -> Int {
  @open_colors().sum(color => {
    certain = @bell_after(card, marks.supposing(@view, color))
    all_seats(certain.size).count(seat => seat != @seat and certain[seat] and @is_in_the_dark[seat])
  })
}

// Says for each seat whether it would be certain after the card, if the marks were these.
fn Outlook.bell_after(self, card: Card, supposed: Arrangement) -> List<Bool> {
  // It's judged as the real bell is.
  spec history = @known.history + [:said(@seat, card.true_side(supposed))]
  claim result.size == @known.players
  claim every seat in 0..result.size {
    result[seat] == is_certain(@known.players, history, supposed, seat)
  }

  var known = copy @known
  known.learn(:said(@seat, card.true_side(supposed)))
  known.who_is_certain(supposed)
}
