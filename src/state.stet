// The state that all connections share: the rooms, and what each client has yet to be sent. A
// change runs on a draft, so a command that's refused or panics leaves everything as it was.
import shared_state { SharedState, Table, Tx, Visitor }
import tasks
import ./command { Action, Name, Refusal }
import ./room { ClientId, Room }

pub const max_outbox_size = 64 << 10  // A client that falls further behind is disconnected.
const output_added = tasks.Notify.new()

pub shared port Shared = SharedState<State>

// If `is_last` is set, the connection ends once the text is sent.
pub data Outbox { text: Text = "", is_last: Bool = false }

data Client { room: Name? = none, outbox: Outbox = Outbox {} }

// A room lasts only while a person is in it, so the listener's limit on connections bounds both
// tables.
pub type State {
  clients: Table<ClientId, Client> = Table(),
  rooms: Table<Name, Room> = Table(),
  connections_so_far: Int = 0,
  move_time: Duration,
}

fn State.visit_tables(edit self, edit visitor: Visitor) {
  @clients.visit(edit visitor)
  @rooms.visit(edit visitor)
}

pub fn new(move_time: Duration) -> SharedState<State> {
  shared_state.new(State { move_time }, State.visit_tables)
}

// Is woken whenever the client's outbox grows.
pub fn output_signal(client: ClientId) -> tasks.Notify { output_added.derive(Int(client)) }

pub fn State.connect(edit self) -> ClientId {
  @connections_so_far += 1
  client = ClientId(@connections_so_far)
  @clients.put(client, Client {})
  client
}

pub fn State.disconnect(edit self, edit tx: Tx, client: ClientId) {
  room_name = copy @clients.at(client).room
  if room_name is some(name) {
    @rooms.at_to_edit(name).leave(client)
    if @rooms.at(name).has_people() { @deliver(edit tx, name) } else { @rooms.remove(name) }
  }

  @clients.remove(client)
}

pub fn State.join(edit self, edit tx: Tx, client: ClientId, name: Name, room_name: Name) {
  // Someone who has been dismissed is in no room, but may have a line on its way.
  if @clients.at(client).outbox.is_last { return }
  if @clients.at(client).room is some(current) {
    fail Refusal { reason: "You're already in room {current}." }
  }

  @rooms.get_or_insert(room_name, Room(room_name, @move_time)).join(client, name)
  @clients.at_to_edit(client).room = room_name
  @deliver(edit tx, room_name)
}

pub fn State.act(edit self, edit tx: Tx, client: ClientId, action: Action) {
  room_name = copy @clients.at(client).room else fail Refusal { reason: "First type `join NAME`." }
  @rooms.at_to_edit(room_name).act(client, action)
  @deliver(edit tx, room_name)
}

// Runs until the server shuts down.
pub fn enforce_deadlines() {
  while tasks.sleep(1s) is :woke {
    now = Clock.monotonic()
    overdue =
      shared_state.read(Shared, state => state.rooms.keys_where((_, room) => room.is_overdue(now)))
    for name in overdue {
      tasks.isolated(
        () => shared_state.change(Shared, (state, tx) => state.time_out(edit tx, name, now))
      ) catch why {
        Log.line("couldn't move on the game in room {name}: {why}")
      }
    }
  }
}

// The players may have moved or left since the room was found to be overdue.
fn State.time_out(edit self, edit tx: Tx, room_name: Name, now: MonotonicTime) {
  edit room = @rooms.get_to_edit(room_name) else return
  room.time_out_if_overdue(now)
  @deliver(edit tx, room_name)
}

fn State.deliver(edit self, edit tx: Tx, room_name: Name) {
  messages = @rooms.at_to_edit(room_name).take_messages(Clock.monotonic())
  for message in messages {
    if message.is_farewell {
      @clients.at_to_edit(message.to).room = none
      @hang_up(edit tx, message.to, message.text)
    } else {
      @tell(edit tx, message.to, message.text)
    }
  }
}

pub fn State.tell(edit self, edit tx: Tx, client: ClientId, text: Str) {
  edit outbox = @clients.at_to_edit(client).outbox
  if outbox.is_last { return }
  outbox.is_last = outbox.text.size > max_outbox_size
  outbox.text.add(if outbox.is_last { "You fell too far behind. Goodbye." } else { text })
  outbox.text.push('\n')
  tx.wake_all(output_signal(client))
}

// Ends the connection after these words, unless it already has its last words.
pub fn State.hang_up(edit self, edit tx: Tx, client: ClientId, text: Str) {
  @tell(edit tx, client, text)
  @clients.at_to_edit(client).outbox.is_last = true
}

pub fn State.has_output(self, client: ClientId) -> Bool { @clients.at(client).outbox.text != "" }

pub fn State.take_outbox(edit self, client: ClientId) -> Outbox {
  replace(edit @clients.at_to_edit(client).outbox, Outbox {})
}
