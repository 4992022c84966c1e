// Running totals, as players leave and come back.
import server/scenarios { close, wait }
import ../main { with_marks }
import ./helpers {
  finish_game, five_bots, join, number_for, play_alone, receive, send, start_game, totals_seen_by,
}
import ./puzzle { after_first_game, first_totals, let_cy_finish, with_bo_ahead }

test "a player who comes back goes on from their total" with scenarios {
  after_first_game(() => {
    close("Bo")
    expect receive("Ann") == "Bo leaves.\n"
    expect totals_seen_by("Ann") == "Running totals: Cy 1, Ann 0."
    _ = send("Bo", "join BO")
    expect totals_seen_by("Ann") == first_totals
    for _ in 0..2 {
      expect send("Bo", "quit").ends_with("Goodbye.\n")
      close("Bo")
      join(["Bo"])
      expect totals_seen_by("Ann") == first_totals
    }

    // Bo now has the green seat, and is the last to be called in the same puzzle.
    _ = send("Cy", "start\npass")
    _ = send("Bo", "pass")
    _ = send("Ann", "play 1")
    _ = send("Cy", "pass\nname red")
    _ = send("Ann", "name red")
    transcript = send("Bo", "play 1\nname green")
    expect number_for("Bo", "Points: ", transcript) == 1
    expect number_for("Bo", "Running totals: ", transcript) == 3
  })
}

test "a player who comes back during a game only watches, but keeps what they scored in it"
    with scenarios {
  with_bo_ahead(() => {
    close("Bo")
    expect receive("Ann").ends_with("Bo leaves.\n")
    expect send("Bo", "join bo")
      .ends_with("A game is under way. You'll be dealt into the next one.\n")
    expect not send("Bo", "look").contains("You see")
    let_cy_finish()
  })
}

test "a total stays in its room, and ends with it" with scenarios {
  room = each("reef", "lagoon")
  after_first_game(() => {
    close("Bo")
    if room == "lagoon" {
      close("Ann")
      close("Cy")
    }

    wait(1s)
    join(["Bo", "Di", "Ed"], room)
    players: List<Text> = ["Bo", "Di", "Ed"]
    _ = start_game(players)
    expect finish_game(players, ["blue", "blue", "blue"])
      .contains("Running totals: Bo 0, Di 0, Ed 0.")
  })
}

test "a computer player keeps its total when it makes way, or is dismissed" with scenarios {
  with_marks([:red, :red, :green, :blue, :green, :blue], 3, () => {
    join(["Ann"])
    _ = send("Ann", five_bots)
    expect number_for("Oz", "Running totals: ", play_alone()) == 2

    expect send("Bo", "join bo\nquit").ends_with("Goodbye.\n")
    expect receive("Ann").starts_with("Oz leaves.\nBo joins.")
    for lines in ["bot oz easy", "dismiss oz\nbot oz sharp"] {
      expect send("Ann", lines).contains("Oz joins.")
      expect number_for("Oz", "Running totals: ", totals_seen_by("Ann")) == 2
    }
  })
}

test "a computer player that takes a leaver's name gets their total, but not their seat"
    with scenarios {
  with_bo_ahead(() => {
    _ = send("Bo", "quit")
    _ = receive("Ann")
    expect send("Ann", "bot bo sharp") == "Bo joins. In room lagoon: Ann, Cy, Bo (sharp).\n"
    let_cy_finish()
    heard = receive("Ann")
    expect ["Bo says", "Bo passes", "Bo names"].all(words => not heard.contains(words))
    expect heard.ends_with("{first_totals}\nType `start` to play again.\n")
  })
}
