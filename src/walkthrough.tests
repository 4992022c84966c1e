import ./samples { Passes, Truth }

const names: List<Text> = ["Ann", "Bo", "Cy", "Di", "Ed", "Flo"]

fn finished_game(truth: Arrangement, seed: u64, passes: Passes = []) -> Game {
  var game = Game(truth, 0, seed)
  while game.phase() is not :over {
    if game.phase() is :speaking(seat) and passes.get(game.rounds) == true {
      game.pass(seat) catch _ { game.time_out() }
    } else {
      game.time_out()
    }
  }

  game
}

test "a silence is explained by who would have known" {
  history: List<Evidence> = [
    :said(0, Statement { card: :at_least(1, :red), is_front: true }),
    :bell([false, false, false]),
  ]

  silence = replay(3, history)[1]
  expect silence.heading(names) == "The bell: silence."
  expect silence.counts() == "   Arrangements: 19 -> 7."
  expect silence.reasons(names).map(((reason, ruled_out)) => "{reason}: {list(ruled_out)}") == [
    "Ann would have been certain: RGG RGB RBG RBB",
    "Bo would have been certain: GRG GRB BRG BRB",
    "Cy would have been certain: GGR GBR BGR BBR",
  ]

  expect silence.lessons([:red, :red, :blue], 2, names) == []
  expect silence.lessons([:red, :red, :blue], 0, names) == [
    `   > Ann thinks: "Am I green? Bo would have been certain. So no."`,
    `   > Ann thinks: "Am I blue? Bo would have been certain. So no."`,
    `   > Ann now knows: "I'm red."`,
  ]
}

test "the steps list each false arrangement once, and lead each player to their color" (
  truth: Truth,
  seed: u64,
  passes: Passes,
) {
  game = finished_game(truth, seed, passes)
  players = names[..truth.size]
  text = whole(game, players)
  passed = game.events.count(event => event is :passed(_, _))
  expect text.count(" passed. The bell: ") == passed
  expect text.count(" said: ") == game.rounds - passed and text.count("The bell: ") == game.rounds
  for seat, name in players {
    expect text.count("{name} now knows: \"I'm {truth[seat].name}.\"") == 1
  }

  var listed: List<Text> = [letters(truth)]
  for number in 1..=text.count("Arrangements: ") {
    step = one_step(game, number, players)
    for line in step.lines() {
      if line.starts_with("     ") {
        for word in line.words() { listed.push(word) }
      }
    }
  }

  expect listed.sorted() == marks.all_arrangements(truth.size).map(letters).sorted()
}

test "the printed steps count down from every arrangement to the true one, and explain each drop" (
  truth: Truth,
  seed: u64,
  passes: Passes,
) {
  game = finished_game(truth, seed, passes)
  var left = 3.pow(truth.size), number = 0
  for paragraph in whole(game, names[..truth.size]).split_text("\n\n") {
    if not paragraph.contains("Arrangements: ") { continue }
    number += 1
    var explained = 0
    for line in paragraph.lines() {
      if line.cut_text(" in ").1 is some(examples) {
        (listed, more) = examples.trim_suffix(".").trim_suffix(" more").cut_text(" and ")
        explained += listed.words().count() + (more?.to_int() else 0)
      }
    }

    expect paragraph.starts_with("{number}. ")
    expect paragraph.contains("Arrangements: {left} -> {left - explained}.")
    left -= explained
  }

  expect left == 1
}

test "a silence is still called a silence once someone has been called" {
  game = finished_game([:green, :blue, :blue], 1)
  bells = game.events.filter(event => event is :bell(_, _))
  expect bells[..2] == [:bell([0], [1, 2]), :bell([], [1, 2])]

  headings = whole(game, names[..3]).lines().filter(line => line.contains("The bell: "))
  expect headings[1].contains("The bell: silence.")
}

test "the walkthrough retells each statement, pass and bell as the players heard it" (
  truth: Truth,
  seed: u64,
  passes: Passes,
) {
  game = finished_game(truth, seed, passes)
  players = names[..truth.size]
  heard = game.events
    .filter(event => event is not :named(_, _, _, _))
    .map(event => narration.event(event, players))
  retold = whole(game, players)
    .replace(" passed. The bell: ", " passes.\nThe bell: ")
    .lines()
    .filter(line => [" said: ", " passes.", "The bell: "].any(words => line.contains(words)))
  expect retold.size == heard.size

  var called_so_far = ""
  for at, line in heard {
    if line.starts_with("\nRound ") {
      expect retold[at].replace(" said: ", " says: ").cut('.').1 == line.cut('.').1
      continue
    }

    called_so_far.add(line.cut_text("Still in the dark").0)
    expect retold[at].contains("silence") == line.contains("Silence")
    certain = retold[at].replace("everyone", players.join(" "))
    for name in players { expect certain.count(name) == called_so_far.count(name) }
  }
}

type Timeouts = Int where 0 <= it <= 8

test "whenever a game is abandoned, the steps on offer are just those that can be had" (
  truth: Truth,
  seed: u64,
  timeouts: Timeouts,
) {
  var game = Game(truth, 0, seed)
  for _ in 0..timeouts { game.time_out() }
  for seat in 0..truth.size { game.leave(seat) }

  players = names[..truth.size]
  text = whole(game, players)
  steps = text.count("Arrangements: ")
  expect text.contains("Type `walkthrough NUMBER`") == (steps > 0)
  for number in 0..=steps + 1 {
    reply = one_step(game, number, players) catch refusal {
      expect not (1 <= number <= steps)
      expect (refusal.reason == "Choose a step from 1 to {steps}.") == (steps > 0)
      continue
    }

    expect reply.starts_with("{number}. ") and text.lines().has(reply.lines()[0])
  }
}
