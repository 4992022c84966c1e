// Sending a person or a computer player away.
import tasks
import server/scenarios { wait, write_bytes }
import ../main { with_server }
import ./helpers {
  drain, finish_game, join, number_for, play_alone, receive, send, start_game, totals_seen_by, trio,
}
import ./puzzle { after_first_game, first_totals }

const dismissed_by_ann = "Ann has dismissed you. Goodbye.\n"

test "a person who is dismissed is told by whom, is disconnected and may come back" with scenarios {
  after_first_game(() => {
    expect send("Ann", "dismiss cy") == "Cy leaves.\n"
    farewell = write_bytes("Cy", "", 1s)
    expect farewell.bytes().utf8_lossy() == dismissed_by_ann and farewell.is_closed()
    expect receive("Bo") == "Cy leaves.\n"
    expect send("Bo", "look").starts_with("In room lagoon: Ann, Bo.\n")

    expect send("again", "join cy").contains("Cy joins.")
    expect receive("Ann").starts_with("Cy joins.")
    expect totals_seen_by("Ann") == first_totals
  })
}

test "a computer player is dismissed between games, and may come back to its total" with scenarios {
  with_server(() => {
    join(["Ann"])
    _ = send("Ann", "bot kai sharp\nbot lea easy")
    expect number_for("Kai", "Running totals: ", play_alone()) > 0

    _ = send("Ann", "start\nbot max easy")
    expect send("Ann", "dismiss kai") == "Wait until the game is over.\n"
    expect send("Ann", "dismiss max") == "Wait until the game is over.\n"
    expect send("Ann", "dismiss ann") == "Type `quit` to leave.\n"
    expect send("Ann", "dismiss zed") == "There's nobody called Zed here.\n"

    total = number_for("Kai", "Running totals: ", finish_game(["Ann"], ["red"]))
    expect send("Ann", "dismiss kai") == "Kai leaves.\n"
    expect send("Ann", "dismiss kai") == "There's nobody called Kai here.\n"
    _ = send("Ann", "bot kai easy")
    seen = send("Ann", "look")
    expect seen.starts_with("In room lagoon: Ann, Lea (easy), Max (easy), Kai (easy).\n")
    expect number_for("Kai", "Running totals: ", seen) == total
  })
}

test "a dismissal that's refused says why, and nobody else hears" with scenarios {
  with_server(() => {
    join(trio)
    join(["Zed"], "reef")
    for is_playing in [false, true] {
      if is_playing { _ = start_game(trio) }
      expect send("Ann", "dismiss zed") == "There's nobody called Zed here.\n"
      expect send("Ann", "dismiss ann") == "Type `quit` to leave.\n"
      for hearer in ["Bo", "Cy", "Zed"] { expect receive(hearer) == "" }
    }

    join(["Di"])
    drain(trio)
    for name in ["cy", "di"] {
      expect send("Ann", "dismiss {name}") == "Wait until the game is over.\n"
    }

    for hearer in ["Bo", "Cy", "Di", "Zed"] { expect receive(hearer) == "" }
  })
}

test "dismissing a connection that has stopped reading frees its name at once" with scenarios {
  with_server(() => {
    join(trio)
    _ = write_bytes("Cy", "help\n".repeat(1000) + "join eve\n", 0s)
    wait(1s)
    expect send("Ann", "dismiss cy") == "Cy leaves.\n"
    expect send("again", "join cy").contains("Cy joins.")
    _ = receive("Ann")

    // The end of the old connection doesn't take the new Cy with it.
    wait(4m)
    expect send("Ann", "look") == "In room lagoon: Ann, Bo, Cy.\n"
  })
}

test "when two people dismiss each other at once, exactly one of them goes" with scenarios {
  with_server(() => {
    join(trio)
    replies = simulate(
      only: [],
      () => tasks.map_index(2, at => write_bytes(trio[at], "dismiss {trio[1 - at]}\n", 1s)),
    )

    gone = replies.find_where(reply => reply.is_closed()) else panic("both are still connected")
    (leaver, stayer) = (trio[gone], trio[1 - gone])
    expect replies[gone].bytes().utf8_lossy() == "{stayer} has dismissed you. Goodbye.\n"
    expect replies[1 - gone].bytes().utf8_lossy() == "{leaver} leaves.\n"
    expect receive("Cy") == "{leaver} leaves.\n"
    expect send(stayer, "look") == "In room lagoon: {stayer}, Cy.\n"
  })
}

test "nothing that a person is typing is carried out once they've been dismissed" with scenarios {
  with_server(() => {
    join(trio)
    line = each("join eve", "join eve reef", "bot kai easy", "dismiss bo", "help", "look", "quit")
    (to_ann, to_cy) = simulate(
      only: [],
      () => tasks.all(
        () => send("Ann", "dismiss cy"),
        () => write_bytes("Cy", "{line}\n".repeat(3), 1s),
      ),
    )

    // If Cy's `quit` comes first, he has gone before he can be dismissed.
    has_quit = to_cy.bytes().utf8_lossy() == "Goodbye.\n" and line == "quit"
    expect to_cy.is_closed() and (has_quit or to_cy.bytes().ends_with(dismissed_by_ann))
    expect to_ann.cut_text("Cy leaves.\n").1
      == if has_quit { "There's nobody called Cy here.\n" } else { "" }
    expect receive("Ann") == ""
  })
}
