// A room: the people in it, and what each of them is told.
import ./command { Name, Refusal }

const max_members = 6

pub type ClientId = distinct Int
pub data Message { to: ClientId, text: Text }

data Member { client: ClientId, name: Name }

pub type Room { name: Name, members: List<Member> = [], unsent: List<Message> = [] }

pub fn Room.new(name: Name) -> Room { Room { name } }

pub fn Room.is_empty(self) -> Bool { @members.is_empty() }

// Returns what the calls since the last one have left to be sent, in order.
pub fn Room.take_messages(edit self) -> List<Message> { replace(edit @unsent, []) }

pub fn Room.join(edit self, client: ClientId, name: Name) fails Refusal {
  if @members.size >= max_members {
    fail Refusal { reason: "That room is full. Type `join NAME ROOM` to use another." }
  }

  if @members.any(member => member.name == name) {
    fail Refusal { reason: "Someone in that room is already called {name}." }
  }

  @members.push(Member { client, name })
  @tell_everyone("{name} joins. {@roll_call()}")
}

pub fn Room.leave(edit self, client: ClientId) {
  member = @members.remove(@position_of(client))
  @tell_everyone("{member.name} leaves.")
}

fn Room.position_of(self, client: ClientId) -> Int {
  @members.find_where(member => member.client == client) else panic("the client isn't in this room")
}

fn Room.roll_call(self) -> Text {
  "In room {@name}: {@members.map(member => member.name).join(", ")}."
}

fn Room.tell_everyone(edit self, text: Str) {
  for member in @members { @unsent.push(Message { to: member.client, text }) }
}
