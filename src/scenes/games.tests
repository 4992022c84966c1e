// Starting a game, and playing it.
import tasks
import server/scenarios { close }
import ../main { with_marks, with_server }
import ../marks
import ./helpers {
  drain, finish_game, join, listed_cards, receive, send, start_game, too_few, trio,
}
import ./puzzle { ann_and_bo_know, bo_passes, silence, someone_is_red, with_ann_and_bo_called }

test "a game needs a room and three players, and a latecomer sees no marks" with scenarios {
  with_server(() => {
    expect send("Ann", "start").ends_with("First type `join NAME`.\n")
    join(["Ann", "Bo"])
    expect send("Ann", "start") == too_few
    join(["Cy"])
    _ = start_game(trio)

    close("Ann")
    expect receive("Bo").starts_with("Ann leaves.\nYour turn.")
    expect send("again", "join ann").ends_with("You'll be dealt into the next one.\n")
    expect send("again", "look") == "In room lagoon: Bo, Cy, Ann.\nWaiting for Bo to play a card.\n"
    expect send("again", "play 1") == "You'll be dealt into the next game.\n"
    expect send("again", "start") == "A game is already under way.\n"

    close("Bo")
    close("Cy")
    expect receive("again").contains("Game over. Nobody scored.")
  })
}

test "when everyone starts at once, one game begins" with scenarios {
  with_server(() => {
    join(trio)
    replies = simulate(only: [], () => tasks.map(trio, player => send(player, "start")))
    expect replies.all(reply => reply.count("=== Game") == 1)
    expect replies.count(reply => reply.contains("already under way")) == 2
  })
}

test "any arrangement may be drawn" with scenarios {
  truth = each(marks.all_arrangements(3))
  with_marks(truth, 0, () => {
    join(trio)
    expect start_game(trio) == truth.map(color => Text(color.name))
  })
}

test "`play N` reads out the card that its player was shown as number N" with scenarios {
  with_server(() => {
    join(trio)
    for number in 1..=3 {
      for opener in trio {
        hand = listed_cards(send(opener, "start"))
        expect hand.size == 3 and listed_cards(send(opener, "look")) == hand
        reply = send(opener, "play {number}")
        expect hand[number - 1].any(side => reply.contains("Round 1. {opener} says: \"{side}\""))

        _ = finish_game(trio, ["red", "red", "red"])
      }
    }
  })
}

test "`look` shows each player their view once, and only the cards and prompt that are theirs"
    with scenarios {
  with_ann_and_bo_called(() => {
    _ = send("Ann", "name blue")
    drain(trio)
    history = "In room lagoon: Ann, Bo, Cy.\n{someone_is_red}{silence}{bo_passes}{ann_and_bo_know}"
      + "Ann names blue, but is red. No points.\n"
    waiting = "Waiting for Bo to name a color.\n"
    expect send("Ann", "look") == "{history}You see: Bo is red, Cy is green.\n{waiting}"
    expect send("Bo", "look")
      == "{history}You're called! You see: Ann is red, Cy is green.\nType `name COLOR` for 2 points.\n"

    to_cy = send("Cy", "look")
    expect to_cy.starts_with("{history}You see: Ann is red, Bo is red.\nYour cards")
    expect listed_cards(to_cy).size == 3 and to_cy.ends_with(waiting)
  })
}

test "when everyone plays or passes at once, they all hear the same history" with scenarios {
  with_server(() => {
    join(trio)
    colors = start_game(trio)
    (move, verb) = each(("play 1", "says:"), ("pass", "passes."), ("pass\nplay 1", "passes."))
    replies = simulate(only: [], () => tasks.map_index(3, at => {
      send(trio[at], "{move}\nname {colors[at]}\n".repeat(3))
    }))

    histories = List.filled_by(3, at => {
      heard = replies[at] + receive(trio[at])
      expect heard.count("{trio[at]} names ") <= 1
      heard.lines()
        .filter(line => ["Round ", "The bell"].any(start => line.starts_with(start)))
        .join("\n")
    })

    expect histories[0].starts_with("Round 1. Ann {verb}")
    expect histories.all(history => history == histories[0])
  })
}

test "a game is played to its end, and the next player opens the next one" with scenarios {
  with_server(() => {
    join(trio)
    transcript = finish_game(trio, start_game(trio))
    expect transcript.contains("Round 1. Ann says:")
    expect transcript.count("The bell rings.") == transcript.count(" says: ")
    expect transcript.count(", and scores ") == 3
    for player in trio {
      points =
        transcript.cut_text("{player} names ").1?.cut_text("scores ").1?.first_bytes(1) else ""
      expect transcript.cut_text("Running totals:").1?.contains("{player} {points}") == true
    }

    expect send("Bo", "play 1").starts_with("No game is under way.")
    expect send("Bo", "start").contains("Your turn.")
  })
}

test "nobody loses their turn to open because another player reconnects" with scenarios {
  with_server(() => {
    join(trio)
    expect finish_game(trio, start_game(trio)).contains("Round 1. Ann says:")
    close("Ann")
    expect receive("Bo").starts_with("Ann leaves.")
    join(["Ann"])
    expect send("Ann", "start").ends_with("Waiting for Bo to play a card.\n")
  })
}
