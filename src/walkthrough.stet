// Replays a finished game, to show what each statement and each ring of the bell ruled out.
import ./command { Refusal }
import ./game { Game }
import ./knowledge { Evidence, Knowledge, fits }
import ./marks { Arrangement, PlayerCount, all_seats }
import ./narration { who }

const examples_shown = 4
const arrangements_per_line = 10
const no_steps = "No card was played, so nothing was ruled out."

// `at` is the position of the evidence in the history.
data Step { at: Size, evidence: Evidence, before: Knowledge, ruled_out: List<Arrangement> }

fn replay(players: PlayerCount, history: [Evidence]) -> List<Step> {
  // Each step lists exactly the arrangements that fitted before it and don't fit after it.
  claim result.size == history.size
  claim every at, step in result { step.at == at and is_step(step, players, history, at) }

  var known = Knowledge(players), steps = List<Step>()
  for at, evidence in history {
    invariant known.players == players and known.history == history[..at]

    before = copy known
    known.learn(evidence)
    ruled_out = before.possible.keys().filter(arrangement => not known.possible.has(arrangement))
    step = Step { at, evidence, before, ruled_out }
    prove known.history == history[..at + 1]
    prove every arrangement: Arrangement {
      step.ruled_out.has(arrangement)
        == (step.before.possible.has(arrangement) and not known.possible.has(arrangement))
    }

    steps.push(step)
  }

  steps
}

spec fn is_step(step: Step, players: Int, history: [Evidence], at: Int) -> Bool {
  0 <= at < history.size and step.evidence == history[at] and every arrangement: Arrangement {
    step.ruled_out.has(arrangement)
      == (fits(players, history[..at], arrangement)
        and not fits(players, history[..at + 1], arrangement))
  }
}

// Every statement and bell is a step, and so is the showing of a mark if that ruled
// anything out. A pass rules nothing out by itself, and is told in the step of its bell.
fn steps_of(game: Game) -> List<Step> {
  spec players = game.island.knowledge.players
  spec history = game.island.knowledge.history

  // These are steps of the replay, in order, and none comes twice.
  claim every step in result { is_step(step, players, history, step.at) }
  claim every later in 0..result.size {
    every earlier in 0..later { result[earlier].at < result[later].at }
  }

  // No statement or bell is left out.
  claim every at, evidence in history {
    evidence is :shown(_, _) | :passed(_) or any step in result { step.at == at }
  }

  // A pass has no step apart from its bell's.
  claim every step in result { step.evidence is not :passed(_) }

  // Each arrangement that was ruled out is accounted for.
  claim every arrangement: Arrangement {
    if arrangement.size == players and not fits(players, history, arrangement) {
      any step in result { step.ruled_out.has(arrangement) }
    }
  }

  known = game.island.knowledge
  replayed = replay(known.players, known.history)
  steps = replayed.filter(step => match step.evidence {
    :said(_, _) | :bell(_) => true
    :passed(_) => false
    :shown(_, _) => not step.ruled_out.is_empty()
  })

  prove every arrangement: Arrangement {
    if arrangement.size == players and not fits(players, history, arrangement) {
      any step in steps { step.ruled_out.has(arrangement) }
    }
  }

  steps
}

// `names` has the name of the player at each seat.
pub fn whole(game: Game, names: [Text]) -> Text { paragraphs(game, names).join("\n\n") }

fn paragraphs(game: Game, names: [Text]) -> List<Text> {
  // Between the first paragraph and the last, every step is printed, under its own number.
  claim result.size == steps_of(game).size + 2
  claim every number in 1..=steps_of(game).size {
    result[number] == "{number}. {steps_of(game)[number - 1].summary(game.reveal(), names)}"
  }

  truth = game.reveal()
  steps = steps_of(game)
  worn = List.filled_by(names.size, seat => "{names[seat]} {truth[seat].name}")
  opening = "=== Walkthrough ===\nThe marks were: {worn.join(", ")}. In short, {letters(truth)}."
  if steps.is_empty() { return [opening, no_steps] }

  summaries = List.filled_by(steps.size, at => "{at + 1}. {steps[at].summary(truth, names)}")
  [opening] + summaries + ["Type `walkthrough NUMBER` for all that a step ruled out."]
}

fn Step.summary(self, truth: Arrangement, names: [Text]) -> Text {
  var lines: List<Text> = [@heading(names)]
  for (reason, arrangements) in @reasons(names) {
    more = if arrangements.size > examples_shown {
      " and {arrangements.size - examples_shown} more"
    } else {
      ""
    }

    lines.push("   {reason} in {list(arrangements.first_items(examples_shown))}{more}.")
  }

  for seat in 0..names.size { lines.append(@lessons(truth, seat, names)) }
  lines.join("\n")
}

pub fn one_step(game: Game, number: Int, names: [Text]) -> Text fails Refusal {
  steps = steps_of(game)
  if steps.is_empty() { fail Refusal { reason: no_steps } }
  if not (1 <= number <= steps.size) {
    fail Refusal { reason: "Choose a step from 1 to {steps.size}." }
  }

  step = steps[number - 1]
  var lines: List<Text> = ["{number}. {step.heading(names)}"]
  for (reason, arrangements) in step.reasons(names) {
    lines.push("   {reason} in:")
    for row in arrangements.chunks(arrangements_per_line) { lines.push("     {list(row)}") }
  }

  lines.join("\n")
}

fn Step.heading(self, names: [Text]) -> Text {
  what = match @evidence {
    :said(speaker, statement) => "{names[speaker]} said: \"{statement.words(names)}\""
    :passed(_) => panic("a pass has no step of its own")
    :bell(certain) => {
      seats = all_seats(certain.size).filter(seat => certain[seat])
      previous = @before.history.last_where(evidence => evidence is :bell(_))
      if seats.is_empty() {
        "The bell: silence."
      } else if previous == @evidence {
        "The bell: silence. As before, only {who(seats, names)} could be certain."
      } else if seats.size == certain.size {
        "The bell: everyone could be certain."
      } else {
        "The bell: only {who(seats, names)} could be certain."
      }
    }
    :shown(seat, color) => "{names[seat]} was shown to be {color.name}."
  }

  pass = if @before.history.last() is some(:passed(seat)) { "{names[seat]} passed. " } else { "" }
  count = @before.possible.size
  "{pass}{what}\n   Arrangements: {count} -> {count - @ruled_out.size}."
}

// The arrangements that were ruled out, grouped by why.
fn Step.reasons(self, names: [Text]) -> List<(Text, List<Arrangement>)> {
  var groups = Map<Text, List<Arrangement>>()
  for arrangement in @ruled_out {
    groups.get_or_insert(@reason(arrangement, names), []).push(arrangement)
  }

  groups.map((reason, arrangements) => (reason, arrangements))
}

// What would have gone differently in an arrangement that was ruled out.
fn Step.reason(self, arrangement: Arrangement, names: [Text]) -> Text {
  match @evidence {
    :said(_, _) => "The statement would have been false"
    :passed(_) => panic("a pass rules nothing out")
    :shown(seat, _) => "{names[seat]} would have had another color"
    :bell(certain) => {
      supposed = @before.who_is_certain(arrangement)
      seat = List.filled_by(certain.size, at => supposed[at] != certain[at]).find(true)
        else panic("the arrangement fits the bell")
      "{names[seat]} {if supposed[seat] { "would" } else { "wouldn't" }} have been certain"
    }
  }
}

// What one player could work out about their own mark at this step.
fn Step.lessons(self, truth: Arrangement, seat: Int, names: [Text]) -> List<Text> {
  var lines = List<Text>(), left = List<Str>()
  for color in @before.colors_open_to(truth, seat) {
    supposed = marks.recolored(truth, seat, color)
    if @ruled_out.has(supposed) {
      lines.push(
        "   > {names[seat]} thinks: \"Am I {color.name}? {@reason(supposed, names)}. So no.\""
      )
    } else {
      left.push(color.name)
    }
  }

  if lines.is_empty() { return lines }
  lines + ["   > {names[seat]} now knows: \"I'm {left.join(" or ")}.\""]
}

fn letters(arrangement: Arrangement) -> Text { arrangement.map(color => color.letter).join("") }

fn list(arrangements: [Arrangement]) -> Text { arrangements.map(letters).join(" ") }
