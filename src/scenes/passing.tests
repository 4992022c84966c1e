// Passing, and the limit on it.
import server/scenarios { close }
import ../main { with_marks }
import ./helpers { drain, join, receive, send, trio }
import ./puzzle {
  ann_and_bo_know, bo_passes, open_the_puzzle, puzzle_seed, silence, someone_is_red,
}

test "a pass is a round with a bell, and they make one step of the walkthrough" with scenarios {
  with_marks([:red, :red, :green], puzzle_seed(), () => {
    join(trio)
    open_the_puzzle()
    join(["Di"])
    news = "{bo_passes}{ann_and_bo_know}"
    drain(trio)
    expect send("Bo", "PASS").starts_with(news)
    for hearer in ["Ann", "Cy", "Di"] {
      expect receive(hearer).starts_with(news)
      expect send(hearer, "look").contains("{someone_is_red}{silence}{news}")
    }

    expect send("Ann", "name red").contains("Ann names red, and scores 2 points!")
    expect send("Bo", "name red").contains("Bo names red, and scores 2 points!")
    expect send("Cy", "play 1").contains("\nRound 3. Cy says: \"At least one of us is green.\"\n")
    ending = send("Cy", "name green")
    expect ending.starts_with("Cy names green, and scores 1 point!")
    expect ending.lines().filter_map(line => line.strip_prefix("   Arrangements: "))
      == ["27 -> 19.", "19 -> 7.", "7 -> 2.", "2 -> 1.", "1 -> 1."]

    heading = "3. Bo passed. The bell: only Ann and Bo could be certain."
    step = send("Cy", "walkthrough 3")
    expect ending.lines().has(heading) and step.lines()[0] == heading
    listed = step.lines().filter_map(line => line.strip_prefix("     ")).join(" ")
    expect listed.words().list().sorted() == ["BRR", "GRR", "RBR", "RGR", "RRR"]
  })
}

test "three red islanders learn their color from one statement and two passes" with scenarios {
  with_marks([:red, :red, :red], puzzle_seed(), () => {
    join(trio)
    open_the_puzzle()
    expect send("Bo", "pass") == "{bo_passes}{silence}Waiting for Cy to play a card.\n"
    expect send("Cy", "pass")
      .contains("\nRound 3. Cy passes.\nThe bell rings. Ann, Bo and Cy could now be certain.\n")
    for player in trio {
      expect send(player, "name red").contains("{player} names red, and scores 1 point!")
    }

    ending = receive("Ann")
    steps = ending.split_text("\n\n").filter(paragraph => paragraph.contains("Arrangements: "))
    expect steps.size == 4
    expect steps[2].starts_with("3. Bo passed. The bell: silence.\n   Arrangements: 7 -> 1.\n")
    expect steps[2].contains(`> Cy thinks: "Am I green? Ann would have been certain. So no."`)
    expect steps[3]
      == "4. Cy passed. The bell: everyone could be certain.\n   Arrangements: 1 -> 1."
  })
}

test "the bell after a pass judges a player who has left, and ends their try" with scenarios {
  with_marks([:red, :red, :green], puzzle_seed(), () => {
    join(trio)
    open_the_puzzle()
    close("Ann")
    expect receive("Bo") == "Ann leaves.\n"
    reply = send("Bo", "pass")
    expect reply.starts_with(
      "{bo_passes}{ann_and_bo_know}Ann names no color, and is red. No points.\n"
    )
    expect reply.ends_with("Type `name COLOR` for 2 points.\n")
  })
}

test "a pass is refused in the same words as a card, and nobody else hears" with scenarios {
  with_marks([:red, :red, :green], puzzle_seed(), () => {
    not_your_turn = "It isn't your turn to play a card.\n"
    join(trio)
    _ = receive("Di")
    expect send("Di", "pass") == "First type `join NAME`.\n"
    expect send("Ann", "pass") == "No game is under way. Type `start` to begin one.\n"
    expect receive("Bo") == ""

    open_the_puzzle()
    join(["Di"])
    drain(trio)
    expect send("Di", "pass") == "You'll be dealt into the next game.\n"
    expect send("Cy", "pass") == not_your_turn
    expect send("Bo", "pass 2") == "I don't understand that. Type `help` for the commands.\n"
    for hearer in ["Ann", "Cy", "Di"] { expect receive(hearer) == "" }

    expect send("Bo", "pass").contains("You're called!")
    _ = receive("Di")
    expect send("Bo", "pass") == not_your_turn
    expect receive("Di") == ""
    expect send("Bo", "name red").starts_with("Bo names red, and scores 2 points!")
  })
}

test "the prompt stops offering a pass that would be refused, until a card is played"
    with scenarios {
  with_marks([:red, :red, :green], puzzle_seed(), () => {
    (may_pass, must_play) = ("\nType `play NUMBER`, or `pass`.\n", "\nType `play NUMBER`.\n")
    join(trio)
    expect send("Ann", "start").ends_with(may_pass)
    for at, player in trio {
      _ = send(player, "pass")
      expect receive(trio[(at + 1) % 3]).ends_with(if at < 2 { may_pass } else { must_play })
    }

    expect send("Ann", "look").ends_with(must_play)
    expect send("Ann", "pass") == "Another pass would tell nobody anything. Type `play NUMBER`.\n"
    _ = send("Ann", "play 1")
    expect receive("Bo").ends_with(may_pass)
  })
}
