// These tests run the real main on a simulated network and clock.
import tasks
import server/scenarios { checkpoint, close, send_sigterm, wait, write_bytes }
import ./dice
import ./marks { Arrangement, Color }
import ./scenes/helpers {
  drain, finish_game, five_bots, join, listed_cards, number_for, play_alone, receive, room_is_full,
  send, start_game, too_few, trio,
}
import ./scenes/puzzle {
  after_first_game, ann_and_bo_know, bo_passes, open_the_puzzle, puzzle_seed, silence,
  someone_is_red, with_ann_and_bo_called,
}

pub fn with_server(scenario: fn()) { with_settings([], scenario) }

pub fn with_settings(settings: List<Str>, scenario: fn()) {
  scenarios.run(main, settings: ["--listen", "127.0.0.1:8090"] + settings, scenario)
}

// Every game has these marks, and its cards come from this seed.
pub fn with_marks(truth: Arrangement, seed: u64, scenario: fn()) {
  with Random = dice.loaded(truth, seed) { with_server(scenario) }
}

test "a web page can't join through its visitor's browser" with scenarios {
  with_server(() => {
    join(["Ann"])
    path = each("", "x".repeat(5000))
    expect write_bytes("page", "POST /{path} HTTP/1.1\r\n\r\njoin eve\n", 1s).is_closed()
    expect receive("Ann") == ""
  })
}

test "only a client that hasn't joined is dropped for keeping quiet" with scenarios {
  with_server(() => {
    join(["Ann"])
    _ = send("stranger", "help")
    wait(15m)
    expect receive("stranger") == "You've been quiet for too long. Goodbye.\n"
    expect send("Ann", "help").contains("join NAME")
  })
}

test "a shutdown says goodbye, and doesn't wait for idle players" with scenarios {
  with_server(() => {
    join(["Ann"])
    since = checkpoint()
    send_sigterm()
    expect since.exit_codes() == [0]
    expect checkpoint().at - since.at < 1000
    expect receive("Ann") == "The server is shutting down. Goodbye.\n"
  })
}

test "a game is played to its end, and the next player opens the next one" with scenarios {
  with_server(() => {
    join(trio)
    transcript = finish_game(trio, start_game(trio))
    expect transcript.contains("Round 1. Ann says:")
    expect transcript.count("The bell rings.") == transcript.count(" says: ")
    expect transcript.count(", and scores ") == 3
    for player in trio {
      points =
        transcript.cut_text("{player} names ").1?.cut_text("scores ").1?.first_bytes(1) else ""
      expect transcript.cut_text("Running totals:").1?.contains("{player} {points}") == true
    }

    expect send("Bo", "play 1").starts_with("No game is under way.")
    expect send("Bo", "start").contains("Your turn.")
  })
}

test "nobody loses their turn to open because another player reconnects" with scenarios {
  with_server(() => {
    join(trio)
    expect finish_game(trio, start_game(trio)).contains("Round 1. Ann says:")
    close("Ann")
    expect receive("Bo").starts_with("Ann leaves.")
    join(["Ann"])
    expect send("Ann", "start").ends_with("Waiting for Bo to play a card.\n")
  })
}

test "any arrangement may be drawn" with scenarios {
  truth = each(marks.all_arrangements(3))
  with_marks(truth, 0, () => {
    join(trio)
    expect start_game(trio) == truth.map(color => Text(color.name))
  })
}

test "`play N` reads out the card that its player was shown as number N" with scenarios {
  with_server(() => {
    join(trio)
    for number in 1..=3 {
      for opener in trio {
        hand = listed_cards(send(opener, "start"))
        expect hand.size == 3 and listed_cards(send(opener, "look")) == hand
        reply = send(opener, "play {number}")
        expect hand[number - 1].any(side => reply.contains("Round 1. {opener} says: \"{side}\""))

        _ = finish_game(trio, ["red", "red", "red"])
      }
    }
  })
}

test "a game needs a room and three players, and a latecomer sees no marks" with scenarios {
  with_server(() => {
    expect send("Ann", "start").ends_with("First type `join NAME`.\n")
    join(["Ann", "Bo"])
    expect send("Ann", "start") == too_few
    join(["Cy"])
    _ = start_game(trio)

    close("Ann")
    expect receive("Bo").starts_with("Ann leaves.\nYour turn.")
    expect send("again", "join ann").ends_with("You'll be dealt into the next one.\n")
    expect send("again", "look") == "In room lagoon: Bo, Cy, Ann.\nWaiting for Bo to play a card.\n"
    expect send("again", "play 1") == "You'll be dealt into the next game.\n"
    expect send("again", "start") == "A game is already under way.\n"

    close("Bo")
    close("Cy")
    expect receive("again").contains("Game over. Nobody scored.")
  })
}

test "when everyone starts at once, one game begins" with scenarios {
  with_server(() => {
    join(trio)
    replies = simulate(only: [], () => tasks.map(trio, player => send(player, "start")))
    expect replies.all(reply => reply.count("=== Game") == 1)
    expect replies.count(reply => reply.contains("already under way")) == 2
  })
}

test "when everyone plays or passes at once, they all hear the same history" with scenarios {
  with_server(() => {
    join(trio)
    colors = start_game(trio)
    (move, verb) = each(("play 1", "says:"), ("pass", "passes."), ("pass\nplay 1", "passes."))
    replies = simulate(only: [], () => tasks.map_index(3, at => {
      send(trio[at], "{move}\nname {colors[at]}\n".repeat(3))
    }))

    histories = List.filled_by(3, at => {
      heard = replies[at] + receive(trio[at])
      expect heard.count("{trio[at]} names ") <= 1
      heard.lines()
        .filter(line => ["Round ", "The bell"].any(start => line.starts_with(start)))
        .join("\n")
    })

    expect histories[0].starts_with("Round 1. Ann {verb}")
    expect histories.all(history => history == histories[0])
  })
}

test "each move has five minutes, which other commands don't extend" with scenarios {
  with_server(() => {
    join(trio)
    _ = start_game(trio)
    wait(4m)
    expect not send("Ann", "look\nplay 9").contains("Round 1.")
    join(["Di"])
    wait(1m)
    expect receive("Di")
      .starts_with("Time's up, so the first card is played.\n\nRound 1. Ann says:")

    wait(4m)
    expect receive("Di") == ""
    wait(1m)
    expect receive("Di").starts_with("Time's up")
  })
}

test "a game that nobody plays comes to an end" with scenarios {
  with_settings(["--move-time", "1s"], () => {
    join(trio)
    _ = send("Ann", "start")
    wait(2m)
    transcript = receive("Bo")
    expect transcript.count("names no color") == 3
    expect transcript.count("Game over. Nobody scored.") == 1
  })
}

test "a client that stops reading is dropped, and holds nobody up" with scenarios {
  with_server(() => {
    join(trio)
    _ = write_bytes("Cy", "help\n".repeat(1000), 0s)
    expect send("Ann", "start").contains("Your turn.")
    expect send("Ann", "play 1").contains("The bell rings.")
    wait(4m)
    expect receive("Ann").contains("Cy leaves.")
  })
}

test "the walkthrough closes a game, and can't be had before" with scenarios {
  with_server(() => {
    too_soon = "The walkthrough comes when a game is over.\n"
    join(trio)
    expect send("Ann", "walkthrough") == too_soon
    colors = start_game(trio)
    expect send("Ann", "walkthrough") == too_soon
    expect send("Ann", "walkthrough 1") == too_soon

    transcript = finish_game(trio, colors)
    again = send("Bo", "walkthrough")
    expect again.contains("The marks were: Ann {colors[0]}, Bo {colors[1]}, Cy {colors[2]}.")
    expect transcript.contains(again)
    expect send("Bo", "walkthrough 1").starts_with("1. Ann said:")
    for number in [0, 99, Int.min_value()] {
      expect send("Bo", "walkthrough {number}").starts_with("Choose a step from 1 to")
    }

    expect send("Bo", "look").contains("Game over.")
  })
}

test "a game that's abandoned before its first card has no step to choose" with scenarios {
  with_server(() => {
    join(trio)
    _ = start_game(trio)
    join(["Di"])
    for player in trio { close(player) }
    ending = receive("Di")
    expect ending.contains("Game over.") and not ending.contains("Type `walkthrough NUMBER`")
    expect send("Di", "walkthrough 1") == "No card was played, so nothing was ruled out.\n"
  })
}

// All that Ann, and then Di, who is watching, are sent in a game in which they try every command.
fn sent_to_ann_and_di(truth: Arrangement, seed: u64) -> (Text, Text) {
  var to_ann = "", to_di = ""
  with_marks(truth, seed, () => {
    join(trio)
    to_ann.add(send("Ann", "start"))
    to_di.add(send("Di", "join di"))
    probes = "look\nname red\nname green\nname blue\nplay 0\nplay 4\nstart\nwalkthrough\nwalkthrough 1\nhelp"
    for player in trio {
      to_ann.add(send("Ann", probes))
      to_di.add(send("Di", probes))
      reply = send(player, "play 1")
      if player == "Ann" { to_ann.add(reply) }
    }
  })

  (to_ann, to_di)
}

// The lines that are added to the public history.
fn is_evidence(line: Str) -> Bool {
  line.starts_with("Round ") or line.starts_with("The bell rings.") or line.contains(" names ")
}

test "Ann's color changes nothing that she or a watcher is sent, until it changes the evidence"
    with scenarios {
  seed = u64(each(0..6))
  worlds = Color.all.map(color => sent_to_ann_and_di([color, :green, :blue], seed))
  for at, world in worlds {
    other = worlds[(at + 1) % 3]
    for (text, other_text) in [(world.0, other.0), (world.1, other.1)] {
      other_lines = other_text.lines()
      for number, line in text.lines() {
        if line != other_lines[number] and is_evidence(line) and is_evidence(other_lines[number]) {
          break
        }

        expect line == other_lines[number]
      }
    }
  }
}

test "one person plays whole games with two computer players" with scenarios {
  with_server(() => {
    join(["Ann"])
    expect send("Ann", "bot kai sharp") == "Kai joins. In room lagoon: Ann, Kai (sharp).\n"
    expect send("Ann", "start") == too_few
    expect send("Ann", "bot KAI easy") == "Someone in that room is already called Kai.\n"
    expect send("Ann", "bot lea clever") == "The levels are easy and sharp.\n"
    expect send("Ann", "bot lea easy")
      == "Lea joins. In room lagoon: Ann, Kai (sharp), Lea (easy).\nOnce you're all here, anyone may type `start`.\n"

    var totals = Map<Text, Int>()
    for opener in ["Ann", "Kai", "Lea"] {
      transcript = play_alone()
      expect transcript.contains("Round 1. {opener} says:")
      expect ["Waiting for", "(sharp)", "(easy)"].all(words => not transcript.contains(words))
      for name in ["Ann", "Kai", "Lea"] {
        points = number_for(name, "Points: ", transcript)
        expect name == "Ann" or points > 0
        totals.get_or_insert(name, 0) += points
        expect number_for(name, "Running totals: ", transcript) == totals[name]
      }
    }
  })
}

test "a computer player that's added during a game is dealt into the next" with scenarios {
  with_server(() => {
    expect send("Ann", "bot kai easy").ends_with("First type `join NAME`.\n")
    join(trio)
    colors = start_game(trio)
    expect send("Bo", "bot kai easy") == "Kai joins. In room lagoon: Ann, Bo, Cy, Kai (easy).\n"
    expect not finish_game(trio, colors).contains("Kai names")
    expect send("Ann", "start").contains("Kai is ")
  })
}

test "the last computer player makes way for a person, but only between games" with scenarios {
  with_server(() => {
    join(["Ann"])
    _ = send("Ann", five_bots)
    expect send("Ann", "bot pia easy") == room_is_full
    expect send("Bo", "join kai").ends_with("Someone in that room is already called Kai.\n")
    expect send("Bo", "join oz") == "Someone in that room is already called Oz.\n"
    expect send("Ann", "look").ends_with("Ned (easy), Oz (sharp).\n")

    arrival = send("Bo", "join bo")
    expect arrival.starts_with(
      "Bo joins. In room lagoon: Ann, Kai (sharp), Lea (easy), Max (sharp), Ned (easy), Bo.\n"
    )
    expect receive("Ann") == "Oz leaves.\n{arrival}"

    _ = send("Ann", "start")
    expect send("Cy", "join cy").ends_with(room_is_full)
    expect receive("Ann") == ""

    _ = finish_game(["Ann", "Bo"], ["red", "red"])
    expect send("Cy", "join cy").starts_with("Cy joins.")
    expect receive("Ann").starts_with("Ned leaves.\nCy joins.")
  })
}

test "when many people ask at once, each computer player makes way for one of them" with scenarios {
  with_server(() => {
    join(["Ann"])
    _ = send("Ann", five_bots)
    crowd = simulate(only: [], () => tasks.map_index(7, i => send("crowd{i}", "join p{i}")))
    expect crowd.count(reply => reply.contains(" joins.")) == 5
    expect crowd.count(reply => reply.ends_with(room_is_full)) == 2
    expect receive("Ann").lines().filter(line => line.ends_with(" leaves."))
      == ["Oz leaves.", "Ned leaves.", "Max leaves.", "Lea leaves.", "Kai leaves."]
  })
}

test "a person's time starts at their own prompt, after the computer players have moved"
    with scenarios {
  with_server(() => {
    join(["Ann"])
    _ = send("Ann", "bot kai sharp\nbot lea easy\nstart")
    wait(4m)
    expect send("Ann", "play 1").contains("Round 1. Ann says:")
    wait(5m - 2s)
    expect receive("Ann") == ""
    wait(3s)  // Deadlines are checked once a second.
    expect receive("Ann").starts_with("Time's up")
  })
}

test "a pass is a round with a bell, and they make one step of the walkthrough" with scenarios {
  with_marks([:red, :red, :green], puzzle_seed(), () => {
    join(trio)
    open_the_puzzle()
    join(["Di"])
    news = "{bo_passes}{ann_and_bo_know}"
    drain(trio)
    expect send("Bo", "PASS").starts_with(news)
    for hearer in ["Ann", "Cy", "Di"] {
      expect receive(hearer).starts_with(news)
      expect send(hearer, "look").contains("{someone_is_red}{silence}{news}")
    }

    expect send("Ann", "name red").contains("Ann names red, and scores 2 points!")
    expect send("Bo", "name red").contains("Bo names red, and scores 2 points!")
    expect send("Cy", "play 1").contains("\nRound 3. Cy says: \"At least one of us is green.\"\n")
    ending = send("Cy", "name green")
    expect ending.starts_with("Cy names green, and scores 1 point!")
    expect ending.lines().filter_map(line => line.strip_prefix("   Arrangements: "))
      == ["27 -> 19.", "19 -> 7.", "7 -> 2.", "2 -> 1.", "1 -> 1."]

    heading = "3. Bo passed. The bell: only Ann and Bo could be certain."
    step = send("Cy", "walkthrough 3")
    expect ending.lines().has(heading) and step.lines()[0] == heading
    listed = step.lines().filter_map(line => line.strip_prefix("     ")).join(" ")
    expect listed.words().list().sorted() == ["BRR", "GRR", "RBR", "RGR", "RRR"]
  })
}

test "three red islanders learn their color from one statement and two passes" with scenarios {
  with_marks([:red, :red, :red], puzzle_seed(), () => {
    join(trio)
    open_the_puzzle()
    expect send("Bo", "pass") == "{bo_passes}{silence}Waiting for Cy to play a card.\n"
    expect send("Cy", "pass")
      .contains("\nRound 3. Cy passes.\nThe bell rings. Ann, Bo and Cy could now be certain.\n")
    for player in trio {
      expect send(player, "name red").contains("{player} names red, and scores 1 point!")
    }

    ending = receive("Ann")
    steps = ending.split_text("\n\n").filter(paragraph => paragraph.contains("Arrangements: "))
    expect steps.size == 4
    expect steps[2].starts_with("3. Bo passed. The bell: silence.\n   Arrangements: 7 -> 1.\n")
    expect steps[2].contains(`> Cy thinks: "Am I green? Ann would have been certain. So no."`)
    expect steps[3]
      == "4. Cy passed. The bell: everyone could be certain.\n   Arrangements: 1 -> 1."
  })
}

test "a computer player that a pass calls names its color before anyone is prompted"
    with scenarios {
  with_marks([:green, :red, :red], puzzle_seed(), () => {
    join(["Ann", "Bo"])
    _ = send("Ann", "bot kai {each("easy", "sharp")}")
    open_the_puzzle()
    expect send("Bo", "pass").lines() == [
      "",
      "Round 2. Bo passes.",
      "The bell rings. Bo and Kai could now be certain. Still in the dark: Ann.",
      "Kai names red, and scores 2 points!",
      "You're called! You see: Ann is green, Kai is red.",
      "Type `name COLOR` for 2 points.",
    ]
  })
}

test "the bell after a pass judges a player who has left, and ends their try" with scenarios {
  with_marks([:red, :red, :green], puzzle_seed(), () => {
    join(trio)
    open_the_puzzle()
    close("Ann")
    expect receive("Bo") == "Ann leaves.\n"
    reply = send("Bo", "pass")
    expect reply.starts_with(
      "{bo_passes}{ann_and_bo_know}Ann names no color, and is red. No points.\n"
    )
    expect reply.ends_with("Type `name COLOR` for 2 points.\n")
  })
}

test "a pass is refused in the same words as a card, and nobody else hears" with scenarios {
  with_marks([:red, :red, :green], puzzle_seed(), () => {
    not_your_turn = "It isn't your turn to play a card.\n"
    join(trio)
    _ = receive("Di")
    expect send("Di", "pass") == "First type `join NAME`.\n"
    expect send("Ann", "pass") == "No game is under way. Type `start` to begin one.\n"
    expect receive("Bo") == ""

    open_the_puzzle()
    join(["Di"])
    drain(trio)
    expect send("Di", "pass") == "You'll be dealt into the next game.\n"
    expect send("Cy", "pass") == not_your_turn
    expect send("Bo", "pass 2") == "I don't understand that. Type `help` for the commands.\n"
    for hearer in ["Ann", "Cy", "Di"] { expect receive(hearer) == "" }

    expect send("Bo", "pass").contains("You're called!")
    _ = receive("Di")
    expect send("Bo", "pass") == not_your_turn
    expect receive("Di") == ""
    expect send("Bo", "name red").starts_with("Bo names red, and scores 2 points!")
  })
}

test "a pass starts the next turn's time, and one that's refused doesn't" with scenarios {
  with_server(() => {
    join(trio)
    _ = start_game(trio)
    for player in trio {
      wait(4m)
      expect send(player, "pass").contains("{player} passes.\n{silence}")
    }

    wait(4m)
    for player in trio { expect not receive(player).contains("Time's up") }
    expect send("Ann", "pass") == "Another pass would tell nobody anything. Type `play NUMBER`.\n"
    wait(1m + 1s)  // Deadlines are checked once a second.
    expect receive("Bo")
      .starts_with("Time's up, so the first card is played.\n\nRound 4. Ann says:")
  })
}

test "the last game's walkthrough can still be had during the next" with scenarios {
  after_first_game(() => {
    (whole, step) = (send("Ann", "walkthrough"), send("Ann", "walkthrough 3"))
    expect whole.starts_with("=== Walkthrough ===\nThe marks were: Ann red, Bo red, Cy green.")
    expect step.starts_with("3. Bo passed. The bell: only Ann and Bo could be certain.\n")
    no_such_step = "Choose a step from 1 to 5.\n"
    expect send("Ann", "walkthrough 6") == no_such_step

    close("Cy")
    join(["Di"])
    players: List<Text> = ["Bo", "Ann", "Di"]
    _ = start_game(players)
    join(["Ed"])
    for reader in ["Ann", "Di", "Ed"] {
      _ = receive(reader)
      expect send(reader, "walkthrough 3") == "From game 1:\n{step}"
      expect send(reader, "walkthrough") == "From game 1:\n{whole}"
      expect send(reader, "walkthrough 6") == no_such_step
    }

    _ = finish_game(players, ["red", "red", "green"])
    second = send("Ann", "walkthrough")
    expect second.starts_with("=== Walkthrough ===\nThe marks were: Ann red, Bo red, Di green.")
    _ = send("Ann", "start")
    expect send("Ann", "walkthrough") == "From game 2:\n{second}"
  })
}

test "the prompt stops offering a pass that would be refused, until a card is played"
    with scenarios {
  with_marks([:red, :red, :green], puzzle_seed(), () => {
    (may_pass, must_play) = ("\nType `play NUMBER`, or `pass`.\n", "\nType `play NUMBER`.\n")
    join(trio)
    expect send("Ann", "start").ends_with(may_pass)
    for at, player in trio {
      _ = send(player, "pass")
      expect receive(trio[(at + 1) % 3]).ends_with(if at < 2 { may_pass } else { must_play })
    }

    expect send("Ann", "look").ends_with(must_play)
    expect send("Ann", "pass") == "Another pass would tell nobody anything. Type `play NUMBER`.\n"
    _ = send("Ann", "play 1")
    expect receive("Bo").ends_with(may_pass)
  })
}

test "`look` shows each player their view once, and only the cards and prompt that are theirs"
    with scenarios {
  with_ann_and_bo_called(() => {
    _ = send("Ann", "name blue")
    drain(trio)
    history = "In room lagoon: Ann, Bo, Cy.\n{someone_is_red}{silence}{bo_passes}{ann_and_bo_know}"
      + "Ann names blue, but is red. No points.\n"
    waiting = "Waiting for Bo to name a color.\n"
    expect send("Ann", "look") == "{history}You see: Bo is red, Cy is green.\n{waiting}"
    expect send("Bo", "look")
      == "{history}You're called! You see: Ann is red, Cy is green.\nType `name COLOR` for 2 points.\n"

    to_cy = send("Cy", "look")
    expect to_cy.starts_with("{history}You see: Ann is red, Bo is red.\nYour cards")
    expect listed_cards(to_cy).size == 3 and to_cy.ends_with(waiting)
  })
}

test "a called player whose time runs out has had their try" with scenarios {
  with_ann_and_bo_called(() => {
    _ = send("Bo", "name red")
    drain(trio)
    wait(5m + 1s)  // Deadlines are checked once a second.
    expect receive("Ann")
      == "Time's up.\nAnn names no color, and is red. No points.\nWaiting for Cy to play a card.\n"
    expect send("Ann", "name red") == "You've had your try in this game.\n"
  })
}

test "an abandoned game's walkthrough can be had during the next" with scenarios {
  with_marks([:red, :red, :green], 0, () => {
    join(trio)
    _ = start_game(trio)
    join(["Di"])
    for player in trio { _ = send(player, "quit") }
    _ = send("Di", "bot kai easy\nbot lea easy\nstart")

    worn = "The marks were: Ann red, Bo red, Cy green. In short, RRG.\n"
    no_steps = "No card was played, so nothing was ruled out.\n"
    expect send("Di", "walkthrough") == "From game 1:\n=== Walkthrough ===\n{worn}\n{no_steps}"
    expect send("Di", "walkthrough 1") == no_steps
  })
}
