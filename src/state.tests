import ./outbox { max_outbox_size }

test "an outbox that isn't emptied stops growing, and ends its connection" {
  var state = State { move_time: 1m }, tx = Tx.for_test()
  client = state.connect()
  for _ in 0..200 {
    state.post(edit tx, Message { to: client, text: "x".repeat(1000) })
  }

  outbox = state.take_outbox(client)
  expect outbox.has_farewell and outbox.text.ends_with("You fell too far behind. Goodbye.\n")
  expect outbox.text.size < max_outbox_size + 1100
}

test "nothing is kept once everyone has gone, even in the middle of a game" {
  var state = State { move_time: 1m }, tx = Tx.for_test(), clients = List<ClientId>()
  for name in ["Ann", "Bo", "Cy"] {
    client = state.connect()
    state.join(edit tx, client, name, "reef")
    clients.push(client)
  }

  state.act(edit tx, clients[0], :start)
  for client in clients { state.disconnect(edit tx, client) }
  state.time_out(edit tx, "reef", Clock.monotonic() + 1h)
  expect state.clients.is_empty() and state.rooms.is_empty()
}

const names: List<Name> = ["Ann", "Bo", "Cy", "Di"]

// Each is a position, in the list of callers or of names.
type Who = Int where 0 <= it < 5
type Whom = Int where 0 <= it < 4

type Step =
  | join(Who, Whom, is_in_reef: Bool)
  | dismiss(Who, Whom)
  | start(Who)
  | reconnect(Who)
  | finish_games

type Steps = List<Step> where it.size <= 24

data Place { room: Name, name: Name }

// What a connection should be. One that's dismissed stays open until it reconnects, as a slow
// one might, and goes on typing.
data Caller { client: ClientId, place: Place? = none, farewell: Text? = none }

fn Caller.whereabouts(self) -> Whereabouts {
  if @place is some(place) { return :in_room(place.room) }
  if @farewell is none { :lobby } else { :dismissed }
}

// Carries out a line as a connection does, and returns what each caller then has to be sent.
fn State.type_line(edit self, callers: [Caller], who: Who, line: Str) -> List<Text> {
  var tx = Tx.for_test()
  client = callers[who].client
  {
    match command.parse(line) {
      :join(name, room) => @join(edit tx, client, name, room)
      :in_room(action) => @act(edit tx, client, action)
      :help | :quit => panic("that isn't for a room")
    }
  } catch refusal {
    @post(edit tx, Message { to: client, text: refusal.reason })
  }

  callers.map(caller => if @clients.at(caller.client).outbox.has_farewell {
    ""
  } else {
    @take_outbox(caller.client).text
  })
}

test "between games anyone can dismiss anyone else, whose connection can then do nothing more" (
  steps: Steps,
) {
  var state = State { move_time: 1m }, tx = Tx.for_test()
  var callers = List.filled_by(5, _ => Caller { client: state.connect() })
  for step in [Step.join(0, 0, false), :join(1, 1, false), :join(2, 2, false)] + steps {
    match step {
      :join(who, whom, is_in_reef) => {
        place = Place { room: if is_in_reef { "reef" } else { "lagoon" }, name: names[whom] }
        _ = state.type_line(callers, who, "join {place.name} {place.room}")
        is_free = callers.all(caller => caller.place != place)
        edit caller = callers[who]
        if is_free and caller.place is none and caller.farewell is none { caller.place = place }
      }
      :dismiss(who, whom) => expect_dismissal(edit state, edit callers, who, names[whom])
      :start(who) => _ = state.type_line(callers, who, "start")
      :reconnect(who) => {
        state.disconnect(edit tx, callers[who].client)
        callers[who] = Caller { client: state.connect() }
      }
      :finish_games => for room in state.rooms.keys() {
        later = Clock.monotonic() + 1h
        while state.rooms.at(room).is_overdue(later) { state.time_out(edit tx, room, later) }
      }
    }

    // Each room has just those who should be in it, and the dismissed are sent nothing more.
    _ = state.type_line(callers, 0, "look")
    for who, caller in callers {
      seen = state.type_line(callers, who, "look")[who]
      client = state.clients.at(caller.client)
      expect client.outbox.text == (caller.farewell else "")
      expect client.outbox.has_farewell == (caller.farewell is not none)
      expect client.whereabouts == caller.whereabouts()
      place = caller.place else continue
      for name in names {
        expect seen.lines()[0].contains(name)
          == callers.any(other => other.place == Place { ..place, name })
      }
    }
  }
}

fn expect_dismissal(edit state: State, edit callers: List<Caller>, who: Who, name: Name) {
  own = copy callers[who].place else {
    sent = state.type_line(callers, who, "dismiss {name}")
    for at, text in sent { expect at == who or text == "" }
    return
  }

  target = callers.find_where(caller => caller.place == Place { ..own, name })
  is_playing = state.rooms.at(own.room).is_overdue(Clock.monotonic() + 1h)
  var expected: List<Text> = List.filled(callers.size, "")
  match target {
    none => expected[who] = "There's nobody called {name} here.\n"
    some(at) if at == who => expected[who] = "Type `quit` to leave.\n"
    some(_) if is_playing => expected[who] = "Wait until the game is over.\n"
    some(at) => {
      callers[at].place = none
      callers[at].farewell = "{own.name} has dismissed you. Goodbye.\n"
      expected =
        callers.map(caller => if caller.place?.room == own.room { "{name} leaves.\n" } else { "" })
    }
  }

  expect state.type_line(callers, who, "dismiss {name}") == expected
}
