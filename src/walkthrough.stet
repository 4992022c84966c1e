// Replays a finished game, to show what each statement and each ring of the bell ruled out.
import ./cards { Statement }
import ./command { Refusal }
import ./game { Game }
import ./knowledge { Evidence, Knowledge, fits }
import ./marks { Arrangement, Color, PlayerCount, Seat, all_seats }
import ./narration { who }

const examples_shown = 4
const arrangements_per_line = 10
const no_steps = "No card was played, so nothing was ruled out."

// What a step is about. A pass rules nothing out by itself, so it's told as part of its bell.
type Subject =
  | said(speaker: Seat, statement: Statement)
  | bell(certain: List<Bool>, passer: Seat?)
  | shown(seat: Seat, color: Color)

// `at` is the position of the subject in the history.
data Step { at: Size, subject: Subject, before: Knowledge, ruled_out: List<Arrangement> }

fn replay(players: PlayerCount, history: [Evidence]) -> List<Step> {
  // Everything but a pass has one step, in the order that it was heard.
  claim every step in result { is_step(step, players, history) }
  claim every at, evidence in history {
    evidence is :passed(_) or any step in result { step.at == at }
  }

  claim are_in_order(result)

  var known = Knowledge(players), steps = List<Step>(), passer: Seat? = none
  for at, evidence in history {
    invariant known.players == players and known.history == history[..at]
    invariant every step in steps { step.at < at and is_step(step, players, history) }

    subject: Subject = match evidence {
      :said(speaker, statement) => :said(speaker, statement)
      :bell(certain) => :bell(certain, passer.take())
      :shown(seat, color) => :shown(seat, color)
      :passed(seat) => {
        passer = seat
        known.learn(evidence)
        continue
      }
    }

    before = copy known
    known.learn(evidence)
    ruled_out = before.possible.keys().filter(arrangement => not known.possible.has(arrangement))
    step = Step { at, subject, before, ruled_out }
    prove known.history == history[..at + 1]
    prove every arrangement: Arrangement {
      step.ruled_out.has(arrangement)
        == (step.before.possible.has(arrangement) and not known.possible.has(arrangement))
    }

    steps.push(step)
  }

  steps
}

// Is the step about what was heard at its position, and does it list exactly the arrangements that
// fitted before that and don't fit after it?
spec fn is_step(step: Step, players: Int, history: [Evidence]) -> Bool {
  heard: Evidence = match step.subject {
    :said(speaker, statement) => :said(speaker, statement)
    :bell(certain, _) => :bell(certain)
    :shown(seat, color) => :shown(seat, color)
  }

  step.at < history.size and heard == history[step.at] and every arrangement: Arrangement {
    step.ruled_out.has(arrangement)
      == (fits(players, history[..step.at], arrangement)
        and not fits(players, history[..step.at + 1], arrangement))
  }
}

spec fn are_in_order(steps: [Step]) -> Bool {
  every later in 0..steps.size {
    every earlier in 0..later { steps[earlier].at < steps[later].at }
  }
}

// Every statement and bell is a step, and so is the showing of a mark if that ruled anything out.
fn steps_of(game: Game) -> List<Step> {
  spec players = game.island.knowledge.players
  spec history = game.island.knowledge.history

  // These are steps of the replay, in order, and none comes twice.
  claim every step in result { is_step(step, players, history) }
  claim are_in_order(result)

  // No statement or bell is left out.
  claim every at, evidence in history {
    evidence is :shown(_, _) | :passed(_) or any step in result { step.at == at }
  }

  // A pass has no step apart from its bell's.
  claim every step in result { history[step.at] is not :passed(_) }

  // Each arrangement that was ruled out is accounted for.
  claim every arrangement: Arrangement {
    if arrangement.size == players and not fits(players, history, arrangement) {
      any step in result { step.ruled_out.has(arrangement) }
    }
  }

  known = game.island.knowledge
  replayed = replay(known.players, known.history)
  steps = replayed.filter(step => match step.subject {
    :said(_, _) | :bell(_, _) => true
    :shown(_, _) => not step.ruled_out.is_empty()
  })

  prove every arrangement: Arrangement {
    if arrangement.size == players and not fits(players, history, arrangement) {
      any step in steps { step.ruled_out.has(arrangement) }
    }
  }

  steps
}

// `names` has the name of the player at each seat.
pub fn whole(game: Game, names: [Text]) -> Text { paragraphs(game, names).join("\n\n") }

fn paragraphs(game: Game, names: [Text]) -> List<Text> {
  // Between the first paragraph and the last, every step is printed, under its own number.
  claim result.size == steps_of(game).size + 2
  claim every number in 1..=steps_of(game).size {
    result[number] == "{number}. {steps_of(game)[number - 1].summary(game.reveal(), names)}"
  }

  truth = game.reveal()
  steps = steps_of(game)
  worn = List.filled_by(names.size, seat => "{names[seat]} {truth[seat].name}")
  opening = "=== Walkthrough ===\nThe marks were: {worn.join(", ")}. In short, {letters(truth)}."
  if steps.is_empty() { return [opening, no_steps] }

  summaries = List.filled_by(steps.size, at => "{at + 1}. {steps[at].summary(truth, names)}")
  [opening] + summaries + ["Type `walkthrough NUMBER` for all that a step ruled out."]
}

fn Step.summary(self, truth: Arrangement, names: [Text]) -> Text {
  var lines: List<Text> = [@heading(names), @counts()]
  for (reason, arrangements) in @reasons(names) {
    more = if arrangements.size > examples_shown {
      " and {arrangements.size - examples_shown} more"
    } else {
      ""
    }

    lines.push("   {reason} in {list(arrangements.first_items(examples_shown))}{more}.")
  }

  for seat in 0..names.size { lines.append(@lessons(truth, seat, names)) }
  lines.join("\n")
}

pub fn one_step(game: Game, number: Int, names: [Text]) -> Text fails Refusal {
  steps = steps_of(game)
  if steps.is_empty() { fail Refusal { reason: no_steps } }
  if not (1 <= number <= steps.size) {
    fail Refusal { reason: "Choose a step from 1 to {steps.size}." }
  }

  step = steps[number - 1]
  var lines: List<Text> = ["{number}. {step.heading(names)}", step.counts()]
  for (reason, arrangements) in step.reasons(names) {
    lines.push("   {reason} in:")
    for row in arrangements.chunks(arrangements_per_line) { lines.push("     {list(row)}") }
  }

  lines.join("\n")
}

fn Step.heading(self, names: [Text]) -> Text {
  match @subject {
    :said(speaker, statement) => "{names[speaker]} said: \"{statement.words(names)}\""
    :bell(certain, none) => @bell_words(certain, names)
    :bell(certain, some(passer)) => "{names[passer]} passed. {@bell_words(certain, names)}"
    :shown(seat, color) => "{names[seat]} was shown to be {color.name}."
  }
}

fn Step.bell_words(self, certain: [Bool], names: [Text]) -> Text {
  seats = all_seats(certain.size).filter(seat => certain[seat])
  last_bell = @before.history.last_where(evidence => evidence is :bell(_))
  if seats.is_empty() {
    "The bell: silence."
  } else if last_bell is some(:bell(certain_before)) and certain_before == certain {
    "The bell: silence. As before, only {who(seats, names)} could be certain."
  } else if seats.size == certain.size {
    "The bell: everyone could be certain."
  } else {
    "The bell: only {who(seats, names)} could be certain."
  }
}

fn Step.counts(self) -> Text {
  count = @before.possible.size
  "   Arrangements: {count} -> {count - @ruled_out.size}."
}

// The arrangements that were ruled out, grouped by why.
fn Step.reasons(self, names: [Text]) -> List<(Text, List<Arrangement>)> {
  var groups = Map<Text, List<Arrangement>>()
  for arrangement in @ruled_out {
    groups.get_or_insert(@reason(arrangement, names), []).push(arrangement)
  }

  groups.map((reason, arrangements) => (reason, arrangements))
}

// What would have gone differently in an arrangement that was ruled out.
fn Step.reason(self, arrangement: Arrangement, names: [Text]) -> Text {
  match @subject {
    :said(_, _) => "The statement would have been false"
    :shown(seat, _) => "{names[seat]} would have had another color"
    :bell(certain, _) => {
      supposed = @before.who_is_certain(arrangement)
      seat = List.filled_by(certain.size, at => supposed[at] != certain[at]).find(true)
        else panic("the arrangement fits the bell")
      "{names[seat]} {if supposed[seat] { "would" } else { "wouldn't" }} have been certain"
    }
  }
}

// What one player could work out about their own mark at this step.
fn Step.lessons(self, truth: Arrangement, seat: Int, names: [Text]) -> List<Text> {
  var lines = List<Text>(), left = List<Str>()
  for color in @before.colors_open_to(truth, seat) {
    supposed = marks.recolored(truth, seat, color)
    if @ruled_out.has(supposed) {
      lines.push(
        "   > {names[seat]} thinks: \"Am I {color.name}? {@reason(supposed, names)}. So no.\""
      )
    } else {
      left.push(color.name)
    }
  }

  if lines.is_empty() { return lines }
  lines + ["   > {names[seat]} now knows: \"I'm {left.join(" or ")}.\""]
}

fn letters(arrangement: Arrangement) -> Text { arrangement.map(color => color.letter).join("") }

fn list(arrangements: [Arrangement]) -> Text { arrangements.map(letters).join(" ") }
