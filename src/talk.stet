// Handles one connection: it carries out each line, and sends whatever is in the client's outbox.
import net
import shared_state
import tasks
import server/listener
import ./command { Refusal }
import ./outbox { ClientId, Message, farewell, max_outbox_size }
import ./state { Shared }

const max_line_size = 256

const welcome = """
  Welcome to What the Islanders Know.
  Type `join NAME` to play, or `help` for the rules.
  """

const help = """
  Three to six players each wear a red, green or blue mark, chosen at random.
  You see every mark but your own.

  On your turn you play a card. It has a statement on one side and the opposite
  on the other, and the side that's true is read out to everyone. Then the bell
  rings, and you all hear who could now be certain of their color. That is
  evidence too, and so is a silence. Everyone is judged just before the bell, so
  what you learn from it counts at the next one.

  You may pass instead, and keep your cards. Nothing is read out, but the bell
  still rings, and is evidence as ever. If as many passes in a row as there are
  players rule nothing out and call nobody, a card has to be played next.

  If you're called, you have one try at naming your color. It's worth 1 point,
  and 1 more for each rival who is still in the dark. The rest play on.

  Computer players can make up the numbers. An easy one always plays its first
  card. A sharp one plays the card that's likely to score the most for it at the
  next bell. They see no more than you would, and always name the right color.

  Between games, anyone in a room may dismiss anyone else in it. A person who is
  dismissed is disconnected, and may join again at once. Nobody in a room is
  dropped merely for keeping quiet.

  This server is for people who trust each other. Nothing stops someone from
  joining twice to read their own mark.

  Commands:
    join NAME [ROOM]  enter a room
    bot NAME LEVEL    add a computer player, whose level is easy or sharp
    dismiss NAME      send a person or a computer player away, between games
    start             begin a game with everyone in the room
    play NUMBER       play a card from your hand
    pass              play no card on your turn, and just let the bell ring
    name COLOR        name your color, once you've been called
    look              show what you see, what's been said and your hand
    walkthrough [N]   go through the last game again, or one step of it in full
    help              show this
    quit              leave
  """

pub const options: listener.Options = listener.Options {
  idle_timeout: 10m,  // This is only for a client that hasn't joined a room.
  shutdown_timeout: 4s,
  files_per_connection: 0,
  memory_per_connection: 4 * max_outbox_size,  // an outbox, its copies and a share of a room
  limits: tasks.Limits { cpu: :per_slice(10s), memory: 16 << 20 },
}

// However the connection ends, even in a panic, its Visit is dropped, and that frees its place.
unique type Visit { client: ClientId, is_in_long_line: Bool = false } cleanup disconnect(client)

fn disconnect(client: ClientId) {
  shared_state.change(Shared, (shared, tx) => shared.disconnect(edit tx, client))
}

pub fn handle_connection(edit connection: listener.Connection) {
  // It only waits for input in a way that the room's messages can interrupt.
  claim never uses Net.read except [listener.Connection.read_line_or]

  var visit = Visit { client: shared_state.change(Shared, (shared, _) => shared.connect()) }
  tell(visit.client, welcome)
  loop {
    outbox = shared_state.change(Shared, (shared, _) => shared.take_outbox(visit.client))
    connection.send(outbox.text)
    if outbox.has_farewell { return }

    line = next_line(edit connection, edit visit) else continue
    if line.is_blank() { continue }
    {
      match command.parse(line) {
        :quit => post(farewell(visit.client, "Goodbye."))
        :help => tell(visit.client, help)
        :in_room(action) =>
          shared_state.change(Shared, (shared, tx) => shared.act(edit tx, visit.client, action))
        :join(name, room_name) => {
          shared_state.change(
            Shared,
            (shared, tx) => shared.join(edit tx, visit.client, name, room_name),
          )
          connection.idle_timeout = forever  // A player may wait a long time for the others.
        }
      }
    } catch Refusal(refusal) {
      tell(visit.client, refusal.reason)
    }
  }
}

// Returns none if there may be something to send first. A line that's too long is dropped a piece
// at a time, so that the client still hears the room until it ends.
fn next_line(edit connection: listener.Connection, edit visit: Visit) -> Text? {
  client = visit.client
  connection.mark_idle()
  line = connection.read_line_or(
    max_line_size,
    state.output_signal(client),
    () => shared_state.read(Shared, shared => shared.has_output(client)),
  ) catch :too_long {
    connection.skip(max_line_size)
    visit.is_in_long_line = true
    none
  }

  bytes = try line
  if replace(edit visit.is_in_long_line, false) {
    tell(client, "That line is too long.")
    return none
  }

  bytes.utf8_lossy()
}

fn tell(client: ClientId, text: Str) { post(Message { to: client, text }) }

// Replies go through the outbox too, so that they keep their place among the room's messages.
fn post(message: Message) {
  shared_state.change(Shared, (shared, tx) => shared.post(edit tx, message))
}

// The listener calls this whenever a connection ends, unless it was ended by a farewell.
pub fn send_goodbye(socket: net.Conn, reason: listener.EndReason) {
  match reason {
    :full => _ = Net.write(socket, "The server is full. Try again later.\n")
    :draining => _ = Net.write(socket, "The server is shutting down. Goodbye.\n")
    :idle => _ = Net.write(socket, "You've been quiet for too long. Goodbye.\n")
    :too_long | :stopped(_) | :closed | :aborted => {}
  }
}
