// Playing with computer players, and taking their places.
import tasks
import server/scenarios
import ../main { with_marks, with_server }
import ./helpers {
  finish_game, five_bots, join, number_for, play_alone, receive, room_is_full, send, start_game,
  too_few, trio,
}
import ./puzzle { open_the_puzzle, puzzle_seed }

test "one person plays whole games with two computer players" with scenarios {
  with_server(() => {
    join(["Ann"])
    expect send("Ann", "bot kai sharp") == "Kai joins. In room lagoon: Ann, Kai (sharp).\n"
    expect send("Ann", "start") == too_few
    expect send("Ann", "bot KAI easy") == "Someone in that room is already called Kai.\n"
    expect send("Ann", "bot lea clever") == "The levels are easy and sharp.\n"
    expect send("Ann", "bot lea easy")
      == "Lea joins. In room lagoon: Ann, Kai (sharp), Lea (easy).\nOnce you're all here, anyone may type `start`.\n"

    var totals = Map<Text, Int>()
    for opener in ["Ann", "Kai", "Lea"] {
      transcript = play_alone()
      expect transcript.contains("Round 1. {opener} says:")
      expect ["Waiting for", "(sharp)", "(easy)"].all(words => not transcript.contains(words))
      for name in ["Ann", "Kai", "Lea"] {
        points = number_for(name, "Points: ", transcript)
        expect name == "Ann" or points > 0
        totals.get_or_insert(name, 0) += points
        expect number_for(name, "Running totals: ", transcript) == totals[name]
      }
    }
  })
}

test "a computer player that's added during a game is dealt into the next" with scenarios {
  with_server(() => {
    expect send("Ann", "bot kai easy").ends_with("First type `join NAME`.\n")
    join(trio)
    colors = start_game(trio)
    expect send("Bo", "bot kai easy") == "Kai joins. In room lagoon: Ann, Bo, Cy, Kai (easy).\n"
    expect not finish_game(trio, colors).contains("Kai names")
    expect send("Ann", "start").contains("Kai is ")
  })
}

test "a computer player that a pass calls names its color before anyone is prompted"
    with scenarios {
  with_marks([:green, :red, :red], puzzle_seed(), () => {
    join(["Ann", "Bo"])
    _ = send("Ann", "bot kai {each("easy", "sharp")}")
    open_the_puzzle()
    expect send("Bo", "pass").lines() == [
      "",
      "Round 2. Bo passes.",
      "The bell rings. Bo and Kai could now be certain. Still in the dark: Ann.",
      "Kai names red, and scores 2 points!",
      "You're called! You see: Ann is green, Kai is red.",
      "Type `name COLOR` for 2 points.",
    ]
  })
}

test "the last computer player makes way for a person, but only between games" with scenarios {
  with_server(() => {
    join(["Ann"])
    _ = send("Ann", five_bots)
    expect send("Ann", "bot pia easy") == room_is_full
    expect send("Bo", "join kai").ends_with("Someone in that room is already called Kai.\n")
    expect send("Bo", "join oz") == "Someone in that room is already called Oz.\n"
    expect send("Ann", "look").ends_with("Ned (easy), Oz (sharp).\n")

    arrival = send("Bo", "join bo")
    expect arrival.starts_with(
      "Bo joins. In room lagoon: Ann, Kai (sharp), Lea (easy), Max (sharp), Ned (easy), Bo.\n"
    )
    expect receive("Ann") == "Oz leaves.\n{arrival}"

    _ = send("Ann", "start")
    expect send("Cy", "join cy").ends_with(room_is_full)
    expect receive("Ann") == ""

    _ = finish_game(["Ann", "Bo"], ["red", "red"])
    expect send("Cy", "join cy").starts_with("Cy joins.")
    expect receive("Ann").starts_with("Ned leaves.\nCy joins.")
  })
}

test "when many people ask at once, each computer player makes way for one of them" with scenarios {
  with_server(() => {
    join(["Ann"])
    _ = send("Ann", five_bots)
    crowd = simulate(only: [], () => tasks.map_index(7, i => send("crowd{i}", "join p{i}")))
    expect crowd.count(reply => reply.contains(" joins.")) == 5
    expect crowd.count(reply => reply.ends_with(room_is_full)) == 2
    expect receive("Ann").lines().filter(line => line.ends_with(" leaves."))
      == ["Oz leaves.", "Ned leaves.", "Max leaves.", "Lea leaves.", "Kai leaves."]
  })
}
