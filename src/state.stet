// The state that all connections share: the rooms, and what each client has yet to be sent. A
// change runs on a draft, so a command that's refused or panics leaves everything as it was.
import shared_state { SharedState, Table, Tx, Visitor }
import tasks
import ./command { Action, Name, Refusal }
import ./outbox { ClientId, Message, Outbox }
import ./room { Room }

const output_added = tasks.Notify.new()

pub shared port Shared = SharedState<State>

// Someone who is dismissed stays connected until their farewell is sent, and may still be typing.
type Whereabouts = lobby | in_room(Name) | dismissed

data Client { whereabouts: Whereabouts = :lobby, outbox: Outbox = Outbox() }

// A room lasts only while a person is in it, so the listener's limit on connections bounds both
// tables.
pub type State {
  clients: Table<ClientId, Client> = Table(),
  rooms: Table<Name, Room> = Table(),
  connections_so_far: Int = 0,
  move_time: Duration,
}

fn State.visit_tables(edit self, edit visitor: Visitor) {
  @clients.visit(edit visitor)
  @rooms.visit(edit visitor)
}

pub fn new(move_time: Duration) -> SharedState<State> {
  shared_state.new(State { move_time }, State.visit_tables)
}

// Is woken whenever the client's outbox grows.
pub fn output_signal(client: ClientId) -> tasks.Notify { output_added.derive(Int(client)) }

pub fn State.connect(edit self) -> ClientId {
  @connections_so_far += 1
  client = ClientId(@connections_so_far)
  @clients.put(client, Client {})
  client
}

pub fn State.disconnect(edit self, edit tx: Tx, client: ClientId) {
  whereabouts = copy @clients.at(client).whereabouts
  if whereabouts is :in_room(name) {
    @rooms.at_to_edit(name).leave(client)
    if @rooms.at(name).has_people() { @deliver(edit tx, name) } else { @rooms.remove(name) }
  }

  @clients.remove(client)
}

pub fn State.join(edit self, edit tx: Tx, client: ClientId, name: Name, room_name: Name) {
  match @clients.at(client).whereabouts {
    :lobby => {
      @rooms.get_or_insert(room_name, Room(room_name, @move_time)).join(client, name)
      @clients.at_to_edit(client).whereabouts = :in_room(room_name)
      @deliver(edit tx, room_name)
    }
    :in_room(current) => fail Refusal { reason: "You're already in room {current}." }
    :dismissed => {}
  }
}

pub fn State.act(edit self, edit tx: Tx, client: ClientId, action: Action) {
  :in_room(room_name) = copy @clients.at(client).whereabouts
    else fail Refusal { reason: "First type `join NAME`." }
  @rooms.at_to_edit(room_name).act(client, action)
  @deliver(edit tx, room_name)
}

// Runs until the server shuts down.
pub fn enforce_deadlines() {
  while tasks.sleep(1s) is :woke {
    now = Clock.monotonic()
    overdue =
      shared_state.read(Shared, state => state.rooms.keys_where((_, room) => room.is_overdue(now)))
    for name in overdue {
      tasks.isolated(
        () => shared_state.change(Shared, (state, tx) => state.time_out(edit tx, name, now))
      ) catch why {
        Log.line("couldn't move on the game in room {name}: {why}")
      }
    }
  }
}

// The players may have moved or left since the room was found to be overdue.
fn State.time_out(edit self, edit tx: Tx, room_name: Name, now: MonotonicTime) {
  edit room = @rooms.get_to_edit(room_name) else return
  room.time_out_if_overdue(now)
  @deliver(edit tx, room_name)
}

fn State.deliver(edit self, edit tx: Tx, room_name: Name) {
  messages = @rooms.at_to_edit(room_name).take_messages(Clock.monotonic())
  for message in take messages {
    // A room only says farewell to someone whom it has put out.
    if message.is_farewell { @clients.at_to_edit(message.to).whereabouts = :dismissed }
    @post(edit tx, message)
  }
}

pub fn State.post(edit self, edit tx: Tx, take message: Message) {
  client = message.to
  @clients.at_to_edit(client).outbox.add(message)
  tx.wake_all(output_signal(client))
}

pub fn State.has_output(self, client: ClientId) -> Bool { @clients.at(client).outbox.text != "" }

pub fn State.take_outbox(edit self, client: ClientId) -> Outbox {
  @clients.at_to_edit(client).outbox.take_waiting()
}
