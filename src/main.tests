// These tests run the real main on a simulated network and clock.
import tasks
import server/scenarios { checkpoint, close, send_sigterm, wait, write_bytes }
import ./dice
import ./marks { Arrangement }
import ./scenes/helpers {
  drain, finish_game, five_bots, join, number_for, play_alone, receive, room_is_full, send,
  start_game, too_few, trio,
}
import ./scenes/puzzle {
  ann_and_bo_know, bo_passes, open_the_puzzle, puzzle_seed, silence, someone_is_red,
}

pub fn with_server(scenario: fn()) { with_settings([], scenario) }

pub fn with_settings(settings: List<Str>, scenario: fn()) {
  scenarios.run(main, settings: ["--listen", "127.0.0.1:8090"] + settings, scenario)
}

// Every game has these marks, and its cards come from this seed.
pub fn with_marks(truth: Arrangement, seed: u64, scenario: fn()) {
  with Random = dice.loaded(truth, seed) { with_server(scenario) }
}

test "a web page can't join through its visitor's browser" with scenarios {
  with_server(() => {
    join(["Ann"])
    path = each("", "x".repeat(5000))
    expect write_bytes("page", "POST /{path} HTTP/1.1\r\n\r\njoin eve\n", 1s).is_closed()
    expect receive("Ann") == ""
  })
}

test "only a client that hasn't joined is dropped for keeping quiet" with scenarios {
  with_server(() => {
    join(["Ann"])
    _ = send("stranger", "help")
    wait(15m)
    expect receive("stranger") == "You've been quiet for too long. Goodbye.\n"
    expect send("Ann", "help").contains("join NAME")
  })
}

test "a shutdown says goodbye, and doesn't wait for idle players" with scenarios {
  with_server(() => {
    join(["Ann"])
    since = checkpoint()
    send_sigterm()
    expect since.exit_codes() == [0]
    expect checkpoint().at - since.at < 1000
    expect receive("Ann") == "The server is shutting down. Goodbye.\n"
  })
}

test "a client that stops reading is dropped, and holds nobody up" with scenarios {
  with_server(() => {
    join(trio)
    _ = write_bytes("Cy", "help\n".repeat(1000), 0s)
    expect send("Ann", "start").contains("Your turn.")
    expect send("Ann", "play 1").contains("The bell rings.")
    wait(4m)
    expect receive("Ann").contains("Cy leaves.")
  })
}

test "one person plays whole games with two computer players" with scenarios {
  with_server(() => {
    join(["Ann"])
    expect send("Ann", "bot kai sharp") == "Kai joins. In room lagoon: Ann, Kai (sharp).\n"
    expect send("Ann", "start") == too_few
    expect send("Ann", "bot KAI easy") == "Someone in that room is already called Kai.\n"
    expect send("Ann", "bot lea clever") == "The levels are easy and sharp.\n"
    expect send("Ann", "bot lea easy")
      == "Lea joins. In room lagoon: Ann, Kai (sharp), Lea (easy).\nOnce you're all here, anyone may type `start`.\n"

    var totals = Map<Text, Int>()
    for opener in ["Ann", "Kai", "Lea"] {
      transcript = play_alone()
      expect transcript.contains("Round 1. {opener} says:")
      expect ["Waiting for", "(sharp)", "(easy)"].all(words => not transcript.contains(words))
      for name in ["Ann", "Kai", "Lea"] {
        points = number_for(name, "Points: ", transcript)
        expect name == "Ann" or points > 0
        totals.get_or_insert(name, 0) += points
        expect number_for(name, "Running totals: ", transcript) == totals[name]
      }
    }
  })
}

test "a computer player that's added during a game is dealt into the next" with scenarios {
  with_server(() => {
    expect send("Ann", "bot kai easy").ends_with("First type `join NAME`.\n")
    join(trio)
    colors = start_game(trio)
    expect send("Bo", "bot kai easy") == "Kai joins. In room lagoon: Ann, Bo, Cy, Kai (easy).\n"
    expect not finish_game(trio, colors).contains("Kai names")
    expect send("Ann", "start").contains("Kai is ")
  })
}

test "the last computer player makes way for a person, but only between games" with scenarios {
  with_server(() => {
    join(["Ann"])
    _ = send("Ann", five_bots)
    expect send("Ann", "bot pia easy") == room_is_full
    expect send("Bo", "join kai").ends_with("Someone in that room is already called Kai.\n")
    expect send("Bo", "join oz") == "Someone in that room is already called Oz.\n"
    expect send("Ann", "look").ends_with("Ned (easy), Oz (sharp).\n")

    arrival = send("Bo", "join bo")
    expect arrival.starts_with(
      "Bo joins. In room lagoon: Ann, Kai (sharp), Lea (easy), Max (sharp), Ned (easy), Bo.\n"
    )
    expect receive("Ann") == "Oz leaves.\n{arrival}"

    _ = send("Ann", "start")
    expect send("Cy", "join cy").ends_with(room_is_full)
    expect receive("Ann") == ""

    _ = finish_game(["Ann", "Bo"], ["red", "red"])
    expect send("Cy", "join cy").starts_with("Cy joins.")
    expect receive("Ann").starts_with("Ned leaves.\nCy joins.")
  })
}

test "when many people ask at once, each computer player makes way for one of them" with scenarios {
  with_server(() => {
    join(["Ann"])
    _ = send("Ann", five_bots)
    crowd = simulate(only: [], () => tasks.map_index(7, i => send("crowd{i}", "join p{i}")))
    expect crowd.count(reply => reply.contains(" joins.")) == 5
    expect crowd.count(reply => reply.ends_with(room_is_full)) == 2
    expect receive("Ann").lines().filter(line => line.ends_with(" leaves."))
      == ["Oz leaves.", "Ned leaves.", "Max leaves.", "Lea leaves.", "Kai leaves."]
  })
}

test "a pass is a round with a bell, and they make one step of the walkthrough" with scenarios {
  with_marks([:red, :red, :green], puzzle_seed(), () => {
    join(trio)
    open_the_puzzle()
    join(["Di"])
    news = "{bo_passes}{ann_and_bo_know}"
    drain(trio)
    expect send("Bo", "PASS").starts_with(news)
    for hearer in ["Ann", "Cy", "Di"] {
      expect receive(hearer).starts_with(news)
      expect send(hearer, "look").contains("{someone_is_red}{silence}{news}")
    }

    expect send("Ann", "name red").contains("Ann names red, and scores 2 points!")
    expect send("Bo", "name red").contains("Bo names red, and scores 2 points!")
    expect send("Cy", "play 1").contains("\nRound 3. Cy says: \"At least one of us is green.\"\n")
    ending = send("Cy", "name green")
    expect ending.starts_with("Cy names green, and scores 1 point!")
    expect ending.lines().filter_map(line => line.strip_prefix("   Arrangements: "))
      == ["27 -> 19.", "19 -> 7.", "7 -> 2.", "2 -> 1.", "1 -> 1."]

    heading = "3. Bo passed. The bell: only Ann and Bo could be certain."
    step = send("Cy", "walkthrough 3")
    expect ending.lines().has(heading) and step.lines()[0] == heading
    listed = step.lines().filter_map(line => line.strip_prefix("     ")).join(" ")
    expect listed.words().list().sorted() == ["BRR", "GRR", "RBR", "RGR", "RRR"]
  })
}

test "three red islanders learn their color from one statement and two passes" with scenarios {
  with_marks([:red, :red, :red], puzzle_seed(), () => {
    join(trio)
    open_the_puzzle()
    expect send("Bo", "pass") == "{bo_passes}{silence}Waiting for Cy to play a card.\n"
    expect send("Cy", "pass")
      .contains("\nRound 3. Cy passes.\nThe bell rings. Ann, Bo and Cy could now be certain.\n")
    for player in trio {
      expect send(player, "name red").contains("{player} names red, and scores 1 point!")
    }

    ending = receive("Ann")
    steps = ending.split_text("\n\n").filter(paragraph => paragraph.contains("Arrangements: "))
    expect steps.size == 4
    expect steps[2].starts_with("3. Bo passed. The bell: silence.\n   Arrangements: 7 -> 1.\n")
    expect steps[2].contains(`> Cy thinks: "Am I green? Ann would have been certain. So no."`)
    expect steps[3]
      == "4. Cy passed. The bell: everyone could be certain.\n   Arrangements: 1 -> 1."
  })
}

test "a computer player that a pass calls names its color before anyone is prompted"
    with scenarios {
  with_marks([:green, :red, :red], puzzle_seed(), () => {
    join(["Ann", "Bo"])
    _ = send("Ann", "bot kai {each("easy", "sharp")}")
    open_the_puzzle()
    expect send("Bo", "pass").lines() == [
      "",
      "Round 2. Bo passes.",
      "The bell rings. Bo and Kai could now be certain. Still in the dark: Ann.",
      "Kai names red, and scores 2 points!",
      "You're called! You see: Ann is green, Kai is red.",
      "Type `name COLOR` for 2 points.",
    ]
  })
}

test "the bell after a pass judges a player who has left, and ends their try" with scenarios {
  with_marks([:red, :red, :green], puzzle_seed(), () => {
    join(trio)
    open_the_puzzle()
    close("Ann")
    expect receive("Bo") == "Ann leaves.\n"
    reply = send("Bo", "pass")
    expect reply.starts_with(
      "{bo_passes}{ann_and_bo_know}Ann names no color, and is red. No points.\n"
    )
    expect reply.ends_with("Type `name COLOR` for 2 points.\n")
  })
}

test "a pass is refused in the same words as a card, and nobody else hears" with scenarios {
  with_marks([:red, :red, :green], puzzle_seed(), () => {
    not_your_turn = "It isn't your turn to play a card.\n"
    join(trio)
    _ = receive("Di")
    expect send("Di", "pass") == "First type `join NAME`.\n"
    expect send("Ann", "pass") == "No game is under way. Type `start` to begin one.\n"
    expect receive("Bo") == ""

    open_the_puzzle()
    join(["Di"])
    drain(trio)
    expect send("Di", "pass") == "You'll be dealt into the next game.\n"
    expect send("Cy", "pass") == not_your_turn
    expect send("Bo", "pass 2") == "I don't understand that. Type `help` for the commands.\n"
    for hearer in ["Ann", "Cy", "Di"] { expect receive(hearer) == "" }

    expect send("Bo", "pass").contains("You're called!")
    _ = receive("Di")
    expect send("Bo", "pass") == not_your_turn
    expect receive("Di") == ""
    expect send("Bo", "name red").starts_with("Bo names red, and scores 2 points!")
  })
}

test "the prompt stops offering a pass that would be refused, until a card is played"
    with scenarios {
  with_marks([:red, :red, :green], puzzle_seed(), () => {
    (may_pass, must_play) = ("\nType `play NUMBER`, or `pass`.\n", "\nType `play NUMBER`.\n")
    join(trio)
    expect send("Ann", "start").ends_with(may_pass)
    for at, player in trio {
      _ = send(player, "pass")
      expect receive(trio[(at + 1) % 3]).ends_with(if at < 2 { may_pass } else { must_play })
    }

    expect send("Ann", "look").ends_with(must_play)
    expect send("Ann", "pass") == "Another pass would tell nobody anything. Type `play NUMBER`.\n"
    _ = send("Ann", "play 1")
    expect receive("Bo").ends_with(may_pass)
  })
}
