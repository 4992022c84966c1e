// The time that a player has for each move.
import server/scenarios { wait }
import ../main { with_server, with_settings }
import ./helpers { drain, join, receive, send, start_game, trio }
import ./puzzle { silence, with_ann_and_bo_called }

test "each move has five minutes, which other commands don't extend" with scenarios {
  with_server(() => {
    join(trio)
    _ = start_game(trio)
    wait(4m)
    expect not send("Ann", "look\nplay 9").contains("Round 1.")
    join(["Di"])
    wait(1m)
    expect receive("Di")
      .starts_with("Time's up, so the first card is played.\n\nRound 1. Ann says:")

    wait(4m)
    expect receive("Di") == ""
    wait(1m)
    expect receive("Di").starts_with("Time's up")
  })
}

test "a called player whose time runs out has had their try" with scenarios {
  with_ann_and_bo_called(() => {
    _ = send("Bo", "name red")
    drain(trio)
    wait(5m + 1s)  // Deadlines are checked once a second.
    expect receive("Ann")
      == "Time's up.\nAnn names no color, and is red. No points.\nWaiting for Cy to play a card.\n"
    expect send("Ann", "name red") == "You've had your try in this game.\n"
  })
}

test "a pass starts the next turn's time, and one that's refused doesn't" with scenarios {
  with_server(() => {
    join(trio)
    _ = start_game(trio)
    for player in trio {
      wait(4m)
      expect send(player, "pass").contains("{player} passes.\n{silence}")
    }

    wait(4m)
    for player in trio { expect not receive(player).contains("Time's up") }
    expect send("Ann", "pass") == "Another pass would tell nobody anything. Type `play NUMBER`.\n"
    wait(1m + 1s)  // Deadlines are checked once a second.
    expect receive("Bo")
      .starts_with("Time's up, so the first card is played.\n\nRound 4. Ann says:")
  })
}

test "a person's time starts at their own prompt, after the computer players have moved"
    with scenarios {
  with_server(() => {
    join(["Ann"])
    _ = send("Ann", "bot kai sharp\nbot lea easy\nstart")
    wait(4m)
    expect send("Ann", "play 1").contains("Round 1. Ann says:")
    wait(5m - 2s)
    expect receive("Ann") == ""
    wait(3s)  // Deadlines are checked once a second.
    expect receive("Ann").starts_with("Time's up")
  })
}

test "a game that nobody plays comes to an end" with scenarios {
  with_settings(["--move-time", "1s"], () => {
    join(trio)
    _ = send("Ann", "start")
    wait(2m)
    transcript = receive("Bo")
    expect transcript.count("names no color") == 3
    expect transcript.count("Game over. Nobody scored.") == 1
  })
}
