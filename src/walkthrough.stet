// Replays a finished game, to show what each statement and each ring of the bell ruled out.
import ./command { Refusal }
import ./game { Game }
import ./knowledge { Evidence, Knowledge, fits }
import ./marks { Arrangement, PlayerCount }
import ./narration { who }

const examples_shown = 4
const arrangements_per_line = 10

data Step { evidence: Evidence, before: Knowledge, ruled_out: List<Arrangement> }

fn replay(players: PlayerCount, history: [Evidence]) -> List<Step> {
  // Each step lists exactly the arrangements that fitted before it and don't fit after it.
  claim result.size == history.size
  claim every at, step in result { is_step(step, players, history, at) }

  var known = Knowledge(players), steps = List<Step>()
  for at, evidence in history {
    invariant known.players == players and known.history == history[..at]

    before = copy known
    known.learn(evidence)
    ruled_out = before.possible.keys().filter(arrangement => not known.possible.has(arrangement))
    step = Step { evidence, before, ruled_out }
    prove known.history == history[..at + 1]
    prove every arrangement: Arrangement {
      step.ruled_out.has(arrangement)
        == (step.before.possible.has(arrangement) and not known.possible.has(arrangement))
    }

    steps.push(step)
  }

  steps
}

spec fn is_step(step: Step, players: Int, history: [Evidence], at: Int) -> Bool {
  0 <= at < history.size and step.evidence == history[at] and every arrangement: Arrangement {
    step.ruled_out.has(arrangement)
      == (fits(players, history[..at], arrangement)
        and not fits(players, history[..at + 1], arrangement))
  }
}

// Every statement and announcement is a step, and so is the showing of a mark if that ruled
// anything out.
fn steps_of(game: Game) -> List<Step> {
  known = game.island.knowledge
  replay(known.players, known.history)
    .filter(step => step.evidence is not :shown(_, _) or not step.ruled_out.is_empty())
}

// `names` has the name of the player at each seat.
pub fn whole(game: Game, names: [Text]) -> Text {
  truth = game.reveal()
  worn = List.filled_by(names.size, seat => "{names[seat]} {truth[seat].name}")
  var lines: List<Text> = [
    "=== Walkthrough ===",
    "The marks were: {worn.join(", ")}. In short, {letters(truth)}.",
  ]

  for index, step in steps_of(game) {
    lines.push("\n{index + 1}. {step.heading(names)}")
    for (reason, arrangements) in step.reasons(names) {
      more = if arrangements.size > examples_shown {
        " and {arrangements.size - examples_shown} more"
      } else {
        ""
      }

      lines.push("   {reason} in {list(arrangements.first_items(examples_shown))}{more}.")
    }

    for seat in 0..names.size { lines.append(step.lessons(truth, seat, names)) }
  }

  lines.push("\nType `walkthrough NUMBER` for all that a step ruled out.")
  lines.join("\n")
}

pub fn one_step(game: Game, number: Int, names: [Text]) -> Text fails Refusal {
  steps = steps_of(game)
  if not (1 <= number <= steps.size) {
    fail Refusal { reason: "Choose a step from 1 to {steps.size}." }
  }

  step = steps[number - 1]
  var lines: List<Text> = ["{number}. {step.heading(names)}"]
  for (reason, arrangements) in step.reasons(names) {
    lines.push("   {reason} in:")
    for row in arrangements.chunks(arrangements_per_line) { lines.push("     {list(row)}") }
  }

  lines.join("\n")
}

fn Step.heading(self, names: [Text]) -> Text {
  what = match @evidence {
    :said(speaker, statement) => "{names[speaker]} said: \"{statement.words(names)}\""
    :announced(certain) => {
      seats = List.filled_by(certain.size, seat => seat).filter(seat => certain[seat])
      if seats.is_empty() {
        "The bell: silence."
      } else if seats.size == certain.size {
        "The bell: everyone could be certain."
      } else {
        "The bell: only {who(seats, names)} could be certain."
      }
    }
    :shown(seat, color) => "{names[seat]} was shown to be {color.name}."
  }

  count = @before.possible.size
  "{what}\n   Arrangements: {count} -> {count - @ruled_out.size}."
}

// The arrangements that were ruled out, grouped by why.
fn Step.reasons(self, names: [Text]) -> List<(Text, List<Arrangement>)> {
  var groups = Map<Text, List<Arrangement>>()
  for arrangement in @ruled_out {
    groups.get_or_insert(@reason(arrangement, names), []).push(arrangement)
  }

  groups.map((reason, arrangements) => (reason, arrangements))
}

// What would have gone differently in an arrangement that was ruled out.
fn Step.reason(self, arrangement: Arrangement, names: [Text]) -> Text {
  match @evidence {
    :said(_, _) => "The statement would have been false"
    :shown(seat, _) => "{names[seat]} would have had another color"
    :announced(certain) => {
      supposed = @before.who_is_certain(arrangement)
      seat = List.filled_by(certain.size, at => supposed[at] != certain[at]).find(true)
        else panic("the arrangement fits the announcement")
      "{names[seat]} {if supposed[seat] { "would" } else { "wouldn't" }} have been certain"
    }
  }
}

// What one player could work out about their own mark at this step.
fn Step.lessons(self, truth: Arrangement, seat: Int, names: [Text]) -> List<Text> {
  var lines = List<Text>(), left = List<Str>()
  for color in @before.colors_open_to(truth, seat) {
    supposed = marks.recolored(truth, seat, color)
    if @ruled_out.has(supposed) {
      lines.push(
        "   > {names[seat]} thinks: \"Am I {color.name}? {@reason(supposed, names)}. So no.\""
      )
    } else {
      left.push(color.name)
    }
  }

  if lines.is_empty() { return lines }
  lines + ["   > {names[seat]} now knows: \"I'm {left.join(" or ")}.\""]
}

fn letters(arrangement: Arrangement) -> Text { arrangement.map(color => color.letter).join("") }

fn list(arrangements: [Arrangement]) -> Text { arrangements.map(letters).join(" ") }
