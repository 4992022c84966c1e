// islanders --listen HOST:PORT [--move-time 5m]
//
// Serves What the Islanders Know to players with a line-by-line client, such as netcat.

import cli
import net
import tasks
import server/listener
import ./state { Shared }
import ./talk

type MoveTime = Duration where it >= 1s

data Options is cli.Cli {
  listen: net.Address,       // where players connect
  move_time: MoveTime = 5m,  // how long a player has to play a card or name a color
}

// The exit code is 2 for a bad option, and 1 for any other failure.
fn main() {
  Options { listen: address, move_time } = cli.read<Options>("islanders")
  with Shared = state.new(move_time) {
    has_listened = listener.serve(
      address.host,
      address.port,
      talk.options,
      port => Console.line("listening on {address.line_with_port(port)}"),
      connection => talk.handle_connection(edit connection),
      talk.send_goodbye,
      background: state.enforce_deadlines,
    )
    if not has_listened { tasks.quit(1) }
  }
}
