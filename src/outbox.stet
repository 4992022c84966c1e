// What a client has yet to be sent. Whether they quit, are dismissed or fall behind, the connection
// is ended in the same way: they're given a farewell, and it's closed once that has been sent.

pub const max_outbox_size = 64 << 10  // A client that falls further behind is disconnected.

pub type ClientId = distinct Int

pub data Message { to: ClientId, text: Text, is_farewell: Bool = false }

pub fn farewell(to: ClientId, text: Str) -> Message { Message { to, text, is_farewell: true } }

pub type Outbox { pub readonly text: Text = "", pub readonly has_farewell: Bool = false }
  // A farewell is never taken back, and nothing is added after it.
  claim every method {
    if old @has_farewell { @has_farewell and (@text == old @text or @text == "") }
  }

pub fn Outbox.new() -> Outbox { Outbox {} }

pub fn Outbox.add(edit self, take message: Message) {
  if @has_farewell { return }
  if @text.size > max_outbox_size {
    message = farewell(message.to, "You fell too far behind. Goodbye.")
  }

  @text.add(message.text)
  @text.push('\n')
  @has_farewell = message.is_farewell
}

// Returns all that's waiting, and empties the text.
pub fn Outbox.take_waiting(edit self) -> Outbox {
  Outbox { text: replace(edit @text, ""), has_farewell: @has_farewell }
}

test "nothing follows a farewell, even once it has been taken" {
  client = ClientId(1)
  var outbox = Outbox()
  outbox.add(Message { to: client, text: "Hello." })
  outbox.add(farewell(client, "Goodbye."))
  outbox.add(farewell(client, "Goodbye again."))
  expect outbox.take_waiting() == Outbox { text: "Hello.\nGoodbye.\n", has_farewell: true }

  outbox.add(Message { to: client, text: "Bo leaves." })
  expect outbox.take_waiting() == Outbox { text: "", has_farewell: true }
}
