// Joining a room, and leaving it.
import tasks
import server/scenarios { close }
import ../main { with_server }
import ./helpers { join, receive, send }

test "a room hears who comes and goes, and other rooms don't" with scenarios {
  with_server(() => {
    expect receive("Ann").starts_with("Welcome")
    expect send("Ann", "join ann\r") == "Ann joins. In room lagoon: Ann.\n"
    join(["Bo"])
    join(["Cy"], "reef")
    expect receive("Ann") == "Bo joins. In room lagoon: Ann, Bo.\n"
    expect send("Ann", "join ann reef") == "You're already in room lagoon.\n"

    expect send("Bo", "quit") == "Goodbye.\n"
    expect receive("Ann") == "Bo leaves.\n"
    close("Ann")
    expect send("new", "join ann").ends_with("In room lagoon: Ann.\n")
    expect receive("Cy") == ""
  })
}

test "of those who ask at once, one gets a name and six get a place" with scenarios {
  with_server(() => {
    (twins, crowd) = simulate(
      only: [],
      () => (
        tasks.map_index(3, i => send("twin{i}", "join ann reef")),
        tasks.map_index(8, i => send("crowd{i}", "join p{i}")),
      ),
    )

    expect twins.count(reply => reply.contains("Ann joins.")) == 1
    expect twins.count(reply => reply.contains("already called Ann")) == 2
    expect crowd.count(reply => reply.contains(" joins.")) == 6
    expect crowd.count(reply => reply.contains("That room is full.")) == 2
  })
}

test "a room ends with its last person, even in the middle of a game" with scenarios {
  with_server(() => {
    join(["Ann"])
    expect send("Ann", "bot kai sharp\nbot lea easy\nstart").contains("Your turn.")
    expect send("Ann", "quit") == "Goodbye.\n"
    _ = receive("Bo")
    expect send("Bo", "join bo") == "Bo joins. In room lagoon: Bo.\n"
    expect send("Bo", "look") == "In room lagoon: Bo.\n"
  })
}
