// These tests run the real main on a simulated network and clock.
import tasks
import server/scenarios { checkpoint, close, send_sigterm, wait, write_bytes }

fn with_server(scenario: fn()) {
  scenarios.run(main, settings: ["--listen", "127.0.0.1:8090"], scenario)
}

// Sends a line on the named connection, which stays open, and returns what has arrived on it.
fn send(connection: Str, line: Str) -> Text {
  write_bytes(connection, "{line}\n", 1s).bytes().utf8_lossy()
}

fn receive(connection: Str) -> Text { write_bytes(connection, "", 200ms).bytes().utf8_lossy() }

// Joins each player on a connection of the same name, and reads what they've been sent.
fn join(players: [Str], room: Str = "lagoon") {
  for player in players {
    expect send(player, "join {player} {room}").contains("{player} joins.")
  }

  for player in players { _ = receive(player) }
}

test "a room hears who comes and goes, and other rooms don't" with scenarios {
  with_server(() => {
    expect receive("Ann").starts_with("Welcome")
    expect send("Ann", "join ann\r") == "Ann joins. In room lagoon: Ann.\n"
    join(["Bo"])
    join(["Cy"], "reef")
    expect receive("Ann") == "Bo joins. In room lagoon: Ann, Bo.\n"
    expect send("Ann", "join ann reef") == "You're already in room lagoon.\n"

    expect send("Bo", "quit") == "Goodbye.\n"
    expect receive("Ann") == "Bo leaves.\n"
    close("Ann")
    expect send("new", "join ann").ends_with("In room lagoon: Ann.\n")
    expect receive("Cy") == ""
  })
}

test "of those who ask at once, one gets a name and six get a place" with scenarios {
  with_server(() => {
    (twins, crowd) = simulate(
      only: [],
      () => (
        tasks.map_index(3, i => send("twin{i}", "join ann reef")),
        tasks.map_index(8, i => send("crowd{i}", "join p{i}")),
      ),
    )

    expect twins.count(reply => reply.contains("Ann joins.")) == 1
    expect twins.count(reply => reply.contains("already called Ann")) == 2
    expect crowd.count(reply => reply.contains(" joins.")) == 6
    expect crowd.count(reply => reply.contains("That room is full.")) == 2
  })
}

test "a slip of the keyboard doesn't cost a player their place" with scenarios {
  with_server(() => {
    join(["Ann"])
    expect send("Ann", "") == ""
    expect send("Ann", "hlep").starts_with("I don't understand")
    expect write_bytes("Ann", [0xff, 0, '\n'], 1s).bytes().starts_with("I don't understand")
    expect send("Ann", "x".repeat(5000)) == "That line is too long.\n"
    expect send("Ann", "help").contains("join NAME")
  })
}

test "a web page can't join through its visitor's browser" with scenarios {
  with_server(() => {
    join(["Ann"])
    path = each("", "x".repeat(5000))
    expect write_bytes("page", "POST /{path} HTTP/1.1\r\n\r\njoin eve\n", 1s).is_closed()
    expect receive("Ann") == ""
  })
}

test "only a client that hasn't joined is dropped for keeping quiet" with scenarios {
  with_server(() => {
    join(["Ann"])
    _ = send("stranger", "help")
    wait(15m)
    expect receive("stranger") == "You've been quiet for too long. Goodbye.\n"
    expect send("Ann", "help").contains("join NAME")
  })
}

test "a shutdown says goodbye, and doesn't wait for idle players" with scenarios {
  with_server(() => {
    join(["Ann"])
    since = checkpoint()
    send_sigterm()
    expect since.exit_codes() == [0]
    expect checkpoint().at - since.at < 1000
    expect receive("Ann") == "The server is shutting down. Goodbye.\n"
  })
}
