// Asking for a game's walkthrough.
import server/scenarios { close }
import ../main { with_marks, with_server }
import ./helpers { finish_game, join, receive, send, start_game, trio }
import ./puzzle { after_first_game }

test "the walkthrough closes a game, and can't be had before" with scenarios {
  with_server(() => {
    too_soon = "The walkthrough comes when a game is over.\n"
    join(trio)
    expect send("Ann", "walkthrough") == too_soon
    colors = start_game(trio)
    expect send("Ann", "walkthrough") == too_soon
    expect send("Ann", "walkthrough 1") == too_soon

    transcript = finish_game(trio, colors)
    again = send("Bo", "walkthrough")
    expect again.contains("The marks were: Ann {colors[0]}, Bo {colors[1]}, Cy {colors[2]}.")
    expect transcript.contains(again)
    expect send("Bo", "walkthrough 1").starts_with("1. Ann said:")
    for number in [0, 99, Int.min_value()] {
      expect send("Bo", "walkthrough {number}").starts_with("Choose a step from 1 to")
    }

    expect send("Bo", "look").contains("Game over.")
  })
}

test "the last game's walkthrough can still be had during the next" with scenarios {
  after_first_game(() => {
    (whole, step) = (send("Ann", "walkthrough"), send("Ann", "walkthrough 3"))
    expect whole.starts_with("=== Walkthrough ===\nThe marks were: Ann red, Bo red, Cy green.")
    expect step.starts_with("3. Bo passed. The bell: only Ann and Bo could be certain.\n")
    no_such_step = "Choose a step from 1 to 5.\n"
    expect send("Ann", "walkthrough 6") == no_such_step

    close("Cy")
    join(["Di"])
    players: List<Text> = ["Bo", "Ann", "Di"]
    _ = start_game(players)
    join(["Ed"])
    for reader in ["Ann", "Di", "Ed"] {
      _ = receive(reader)
      expect send(reader, "walkthrough 3") == "From game 1:\n{step}"
      expect send(reader, "walkthrough") == "From game 1:\n{whole}"
      expect send(reader, "walkthrough 6") == no_such_step
    }

    _ = finish_game(players, ["red", "red", "green"])
    second = send("Ann", "walkthrough")
    expect second.starts_with("=== Walkthrough ===\nThe marks were: Ann red, Bo red, Di green.")
    _ = send("Ann", "start")
    expect send("Ann", "walkthrough") == "From game 2:\n{second}"
  })
}

test "a game that's abandoned before its first card has no step to choose" with scenarios {
  with_server(() => {
    join(trio)
    _ = start_game(trio)
    join(["Di"])
    for player in trio { close(player) }
    ending = receive("Di")
    expect ending.contains("Game over.") and not ending.contains("Type `walkthrough NUMBER`")
    expect send("Di", "walkthrough 1") == "No card was played, so nothing was ruled out.\n"
  })
}

test "an abandoned game's walkthrough can be had during the next" with scenarios {
  with_marks([:red, :red, :green], 0, () => {
    join(trio)
    _ = start_game(trio)
    join(["Di"])
    for player in trio { _ = send(player, "quit") }
    _ = send("Di", "bot kai easy\nbot lea easy\nstart")

    worn = "The marks were: Ann red, Bo red, Cy green. In short, RRG.\n"
    no_steps = "No card was played, so nothing was ruled out.\n"
    expect send("Di", "walkthrough") == "From game 1:\n=== Walkthrough ===\n{worn}\n{no_steps}"
    expect send("Di", "walkthrough 1") == no_steps
  })
}
