// Runs the real main on a simulated network and clock. These tests are about its connections, and
// those in scenes/ are about what players do on them.
import server/scenarios { checkpoint, send_sigterm, wait, write_bytes }
import ./dice
import ./marks { Arrangement }
import ./scenes/helpers { join, receive, send, trio }

pub fn with_server(scenario: fn()) { with_settings([], scenario) }

pub fn with_settings(settings: List<Str>, scenario: fn()) {
  scenarios.run(main, settings: ["--listen", "127.0.0.1:8090"] + settings, scenario)
}

// Every game has these marks, and its cards come from this seed.
pub fn with_marks(truth: Arrangement, seed: u64, scenario: fn()) {
  with Random = dice.loaded(truth, seed) { with_server(scenario) }
}

test "a web page can't join through its visitor's browser" with scenarios {
  with_server(() => {
    join(["Ann"])
    path = each("", "x".repeat(5000))
    expect write_bytes("page", "POST /{path} HTTP/1.1\r\n\r\njoin eve\n", 1s).is_closed()
    expect receive("Ann") == ""
  })
}

test "only a client that hasn't joined is dropped for keeping quiet" with scenarios {
  with_server(() => {
    join(["Ann"])
    _ = send("stranger", "help")
    wait(15m)
    expect receive("stranger") == "You've been quiet for too long. Goodbye.\n"
    expect send("Ann", "help").contains("join NAME")
  })
}

test "a shutdown says goodbye, and doesn't wait for idle players" with scenarios {
  with_server(() => {
    join(["Ann"])
    since = checkpoint()
    send_sigterm()
    expect since.exit_codes() == [0]
    expect checkpoint().at - since.at < 1000
    expect receive("Ann") == "The server is shutting down. Goodbye.\n"
  })
}

test "a client that stops reading is dropped, and holds nobody up" with scenarios {
  with_server(() => {
    join(trio)
    _ = write_bytes("Cy", "help\n".repeat(1000), 0s)
    expect send("Ann", "start").contains("Your turn.")
    expect send("Ann", "play 1").contains("The bell rings.")
    wait(4m)
    expect receive("Ann").contains("Cy leaves.")
  })
}
