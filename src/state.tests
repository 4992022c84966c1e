test "an outbox that isn't emptied stops growing, and ends its connection" {
  var state = State { move_time: 1m }, tx = Tx.for_test()
  client = state.connect()
  for _ in 0..200 { state.tell(edit tx, client, "x".repeat(1000)) }
  outbox = state.take_outbox(client)
  expect outbox.is_last and outbox.text.ends_with("You fell too far behind. Goodbye.\n")
  expect outbox.text.size < max_outbox_size + 1100
}

test "nothing is kept once everyone has gone, even in the middle of a game" {
  var state = State { move_time: 1m }, tx = Tx.for_test(), clients = List<ClientId>()
  for name in ["Ann", "Bo", "Cy"] {
    client = state.connect()
    state.join(edit tx, client, name, "reef")
    clients.push(client)
  }

  state.act(edit tx, clients[0], :start)
  for client in clients { state.disconnect(edit tx, client) }
  state.time_out(edit tx, "reef", Clock.monotonic() + 1h)
  expect state.clients.is_empty() and state.rooms.is_empty()
}
