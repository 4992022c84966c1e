// The words for a game in progress. `names` has the name of the player at each seat, and a `reader`
// is the seat of the one who'll be sent the words, if they have one.
part secrecy/narration

import ./cards { Statement }
import ./game { Event, Game, Standing, outcome_of }
import ./knowledge { look_alike }
import ./marks { Seat, all_seats }

pub fn event(event: Event, names: [Text]) -> Text {
  match event {
    :said(round, speaker, statement) =>
      "\nRound {round}. {names[speaker]} says: \"{statement.words(names)}\""
    :passed(round, speaker) => "\nRound {round}. {names[speaker]} passes."
    :bell(newly_certain, uncertain) => {
      called = if newly_certain.is_empty() {
        "Silence."
      } else {
        "{who(newly_certain, names)} could now be certain."
      }

      rest = if uncertain.is_empty() { "" } else { " Still in the dark: {who(uncertain, names)}." }
      "The bell rings. {called}{rest}"
    }
    :named(seat, guess, color, points) => {
      named = guess else return "{names[seat]} names no color, and is {color.name}. No points."
      if named != color {
        return "{names[seat]} names {named.name}, but is {color.name}. No points."
      }

      "{names[seat]} names {named.name}, and scores {points.with_noun("point", "points")}!"
    }
  }
}

pub fn view(game: Game, reader: Seat, names: [Text]) -> Text {
  var seen = List<Text>()
  for seat, mark in game.island.view_from(reader) {
    if mark is some(color) { seen.push("{names[seat]} is {color.name}") }
  }

  "You see: {seen.join(", ")}."
}

// Tells the reader what to do, or else whom the game is waiting for.
pub fn prompt(game: Game, reader: Seat?, names: [Text]) -> Text {
  // The speaker is offered a pass exactly when the game would take one.
  claim if reader is some(seat)
      and game.phase() == :speaking(seat)
      and outcome_of(game, :pass(seat)) is some(outcome) {
    result.ends_with(", or `pass`.") == (outcome.refusal is none)
  }

  if reader is some(seat) {
    if game.phase() == :speaking(seat) {
      moves = if game.needs_a_card() { "`play NUMBER`" } else { "`play NUMBER`, or `pass`" }
      return "Your turn. {view(game, seat, names)}\n{hand(game, seat, names)}\nType {moves}."
    }

    if game.standings[seat] is :called(stake) {
      return "You're called! {view(game, seat, names)}\nType `name COLOR` for {stake.with_noun("point", "points")}."
    }
  }

  if game.phase() is :speaking(speaker) { return "Waiting for {names[speaker]} to play a card." }
  called = all_seats(names.size).filter(seat => game.standings[seat] is :called(_))
  "Waiting for {who(called, names)} to name a color."
}

// The prompt, after whatever it leaves out of the reader's view and hand.
pub fn situation(game: Game, reader: Seat?, names: [Text]) -> Text {
  waiting = prompt(game, reader, names)
  seat = reader else return waiting
  match game.standings[seat] {
    :wondering if game.phase() != :speaking(seat) =>
      "{view(game, seat, names)}\n{hand(game, seat, names)}\n{waiting}"
    :finished(_) => "{view(game, seat, names)}\n{waiting}"
    :wondering | :called(_) => waiting
  }
}

fn hand(game: Game, reader: Seat, names: [Text]) -> Text {
  cards = numbered_cards(game, reader, names).join("\n")
  "Your cards (where there are two sides, your own mark decides which is read out):\n{cards}"
}

fn numbered_cards(game: Game, reader: Seat, names: [Text]) -> List<Text> {
  // The reader's own cards are listed, each under the number that plays it.
  claim result.size == game.hand_shown_to(reader).size
  claim every number in 1..=result.size {
    result[number - 1] == "  {number}. {either_side(game.hand_shown_to(reader)[number - 1], names)}"
  }

  shown = game.hand_shown_to(reader)
  List.filled_by(shown.size, at => "  {at + 1}. {either_side(shown[at], names)}")
}

fn either_side(sides: [Statement], names: [Text]) -> Text {
  sides.map(side => side.words(names)).join("\n     or: ")
}

pub fn result(standings: [Standing], names: [Text]) -> Text {
  points = List.filled_by(names.size, seat => "{names[seat]} {standings[seat].points()}")
  winners = game.winners(standings)
  verdict = match winners {
    [] => "Nobody scored."
    [winner] => "{names[winner]} wins."
    else => "{who(winners, names)} share the win."
  }

  "Game over. {verdict}\nPoints: {points.join(", ")}."
}

// As in "Ann, Bo and Cy".
pub fn who(seats: [Int], names: [Text]) -> Text {
  var listed = seats.map(seat => names[seat])
  last = listed.pop() else return "nobody"
  if listed.is_empty() { last } else { "{listed.join(", ")} and {last}" }
}
