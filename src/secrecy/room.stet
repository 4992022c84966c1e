// Proves that nothing a room sends gives a mark away. It puts the same request to two rooms that
// differ only in their marks, and compares what each sends. Nothing calls this code.
part of room

// All that can happen in a room. Add a case for each new way in.
pub type Request = join(ClientId, Name) | leave(ClientId) | act(ClientId, Action) | time_out

// Whatever marks a game begins with, the rooms are twins, and tell nobody more than they can see.
// If a computer player opens, that holds as it does after a request, since its card is heard at
// once.
pub fn opening_keeps_secret(
  take room: Room,
  truth: Arrangement,
  other_truth: Arrangement,
  seed: u64,
  now: MonotonicTime,
) -> ProofOnly<Bool> fails nothing {
  claim result

  if truth.size != other_truth.size { return proof_only(true) }
  var twin = copy room
  room.begin(truth, seed)
  twin.begin(other_truth, seed)

  // The games have the same opener and cards, and the rooms keep the same game from before.
  proof game.begin_as_twins(truth, other_truth, (old room).next_opener(), seed)
  prove room.is_twin_of(twin)
  proof views_keep_secret(room.members, room.sitting(), twin.sitting())
  prove room.tells_no_more(twin, room.unsent, twin.unsent)
  spec is_opened_by_person =
    not room.sitting().game.is_waiting_for_a_computer(room.sitting().levels)
  proof delivery_keeps_secret(room, twin, now)
  sent = room.take_messages(now)
  twin_sent = twin.take_messages(now)
  proof_only(
    if is_opened_by_person or room.is_still_hiding(twin) {
      room.is_twin_of(twin) and room.tells_no_more(twin, sent, twin_sent)
    }
  )
}

// Twins refuse a request in the same words. As long as nothing that's heard parts them,
// they also stay twins, and tell nobody more than they can see.
pub fn request_keeps_secret(
  edit room: Room,
  edit twin: Room,
  request: Request,
  now: MonotonicTime,
) -> ProofOnly<Bool> fails nothing {
  proved require room.is_twin_of(twin),
    room.is_playing(),
    room.unsent.is_empty(),
    twin.unsent.is_empty()
  claim result

  spec before = room.sitting()
  spec twin_before = twin.sitting()
  proof game.keeps_secret(before.game, twin_before.game, room.change_for(request) else :time_out)
  proof narration.keeps_secret(
    before.game,
    twin_before.game,
    room.seat_behind(request),
    before.names,
  )
  prove before.game.phase() == twin_before.game.phase() and twin.is_playing()
  prove identical(room.previous, twin.previous) and room.games_begun == twin.games_begun
  refusal = room.handle(request, now)
  twin_refusal = twin.handle(request, now)

  // Only `look` may be answered differently. Taking the others a kind at a time keeps this quick.
  prove if request is :act(_, :walkthrough(_)) {
    refusal == twin_refusal and room.unsent == twin.unsent
  }

  prove if request is :act(_, :dismiss(_) | :start) {
    refusal == twin_refusal and room.unsent == twin.unsent
  }

  prove if request is :join(_, _) | :act(_, :bot(_, _)) {
    refusal == twin_refusal and room.unsent == twin.unsent
  }

  prove if request is :leave(_) | :time_out {
    refusal == twin_refusal and room.unsent == twin.unsent
  }

  prove if request is :act(_, :play(_) | :pass | :name(_)) {
    refusal == twin_refusal and room.unsent == twin.unsent
  }

  prove refusal == twin_refusal
  spec is_hidden = room.is_playing() and room.sitting().game.might_be(twin.sitting().game)
  prove if is_hidden { room.is_twin_of(twin) }
  prove if is_hidden { room.tells_no_more(twin, room.unsent, twin.unsent) }
  proof delivery_keeps_secret(room, twin, now)
  sent = room.take_messages(now)
  twin_sent = twin.take_messages(now)
  proof_only(
    refusal == twin_refusal
      and if room.is_still_hiding(twin) {
        room.is_twin_of(twin) and room.tells_no_more(twin, sent, twin_sent)
      }
  )
}

// Those proofs go by a member's seat for what they can see. So nobody may get a seat, or change
// theirs, during a game.
pub fn request_keeps_seats(edit room: Room, request: Request, now: MonotonicTime) {
  proved require room.is_playing()
  claim every member in room.members {
    member.seat is none or any before in old room.members {
      before.player == member.player and before.seat == member.seat
    }
  }

  _ = room.handle(request, now)
  _ = room.take_messages(now)
}

// Are these rooms the same in every way, but for the marks and what's waiting to be sent?
spec fn Room.is_twin_of(self, other: Room) -> Bool {
  @latest is some(sitting)
    and other.latest is some(twin)
    and sitting.game.is_twin_of(twin.game)
    and identical(sitting, Sitting { ..twin, game: sitting.game })
    and identical(self, Room { ..other, latest: @latest, unsent: @unsent })
}

// Is the game still going, with both sets of marks fitting what's been heard, and with any sharp
// computer players having played the same cards in both?
spec fn Room.is_still_hiding(self, twin: Room) -> Bool {
  @latest is some(sitting)
    and twin.latest is some(other)
    and sitting.game.phase() is not :over
    and sitting.game.might_be(other.game)
    and sitting.game.has_same_sharp_cards(other.game, sitting.levels)
}

// Do both rooms write to the same clients in the same order, and in the same words to everyone who
// can't see that the marks differ?
spec fn Room.tells_no_more(self, twin: Room, sent: [Message], twin_sent: [Message]) -> Bool {
  sent.size == twin_sent.size and every at, message in sent {
    message.to == twin_sent[at].to
      and message.is_farewell == twin_sent[at].is_farewell
      and (message.text == twin_sent[at].text or @shows_a_difference(twin, message.to))
  }
}

spec fn Room.shows_a_difference(self, twin: Room, client: ClientId) -> Bool {
  @latest is some(sitting) and twin.latest is some(other) and any member in @members {
    member.player == :person(client)
      and not narration.looks_the_same(sitting.game, other.game, member.seat)
  }
}

fn Room.handle(edit self, request: Request, now: MonotonicTime) -> Refusal? {
  {
    match request {
      :join(client, name) => @join(client, name)
      :leave(client) => @leave(client)
      :act(client, action) => @act(client, action)
      :time_out => @time_out_if_overdue(now)
    }
  } catch refusal {
    return refusal
  }

  none
}

// The rest only guides the proofs.

fn Room.change_for(self, request: Request) -> game.Change? {
  match request {
    :leave(_) => :leave(try @seat_behind(request))
    :act(_, :play(number)) => :play(try @seat_behind(request), number)
    :act(_, :pass) => :pass(try @seat_behind(request))
    :act(_, :name(color)) => :name(try @seat_behind(request), color)
    else => none
  }
}

fn Room.seat_behind(self, request: Request) -> Seat? {
  match request {
    :leave(client) | :act(client, _) =>
      @members[try @members.find_where(member => member.player == :person(client))].seat
    :join(_, _) | :time_out => none
  }
}

fn delivered(take room: Room, now: MonotonicTime) -> (Room, List<Message>)? {
  sent = room.take_messages(now)
  (room, sent)
}

fn after_computers(take room: Room) -> Room? {
  edit sitting = room.sitting()
  sitting.game.move_computers(sitting.levels)
  room
}

proof fn delivery_keeps_secret(room: Room, twin: Room, now: MonotonicTime) {
  require room.latest is not none, twin.latest is not none

  spec is_hidden = room.is_playing() and room.sitting().game.might_be(twin.sitting().game)
  spec are_alike = room.is_twin_of(twin) and room.tells_no_more(twin, room.unsent, twin.unsent)
  spec waits_for_people = not room.sitting().game.is_waiting_for_a_computer(room.sitting().levels)
  claim if (are_alike or not is_hidden)
      and delivered(room, now) is some((next, sent))
      and delivered(twin, now) is some((other, other_sent))
      and (next.is_still_hiding(other) or (are_alike and room.is_playing() and waits_for_people)) {
    next.is_twin_of(other) and next.tells_no_more(other, sent, other_sent)
  }

  if is_hidden and not are_alike { return }
  moved = after_computers(room) else return
  twin_moved = after_computers(twin) else return
  levels = room.sitting().levels
  game.only_adds(room.sitting().game, levels, moved.sitting().game)
  game.only_adds(twin.sitting().game, twin.sitting().levels, twin_moved.sitting().game)
  if are_alike and room.is_playing() and waits_for_people {
    // No computer player has a move to make.
    prove identical(moved, room) and identical(twin_moved, twin)
  } else if moved.is_still_hiding(twin_moved) {
    prove is_hidden
    game.computers_keep_secret(
      room.sitting().game,
      twin.sitting().game,
      levels,
      moved.sitting().game,
      twin_moved.sitting().game,
    )
  } else {
    return
  }

  prove moved.tells_no_more(twin_moved, moved.unsent, twin_moved.unsent)
  report_keeps_secret(moved, twin_moved, now)
}

fn reported(take room: Room, now: MonotonicTime) -> Room? {
  room.report(now)
  room
}

proof fn report_keeps_secret(room: Room, twin: Room, now: MonotonicTime) {
  spec are_alike = room.is_twin_of(twin)
    and room.tells_no_more(twin, room.unsent, twin.unsent)
    and room.is_playing()
  claim if are_alike and reported(room, now) is some(next) and reported(twin, now) is some(other) {
    next.is_twin_of(other) and next.tells_no_more(other, next.unsent, other.unsent)
  }

  if not are_alike { return }
  next = reported(room, now) else return
  other = reported(twin, now) else return
  prove room.sitting().game.phase() == twin.sitting().game.phase()
  prove next.is_twin_of(other)
  prove next.members.size == room.members.size and every at, member in next.members {
    member.player == room.members[at].player and member.seat == room.members[at].seat
  }

  prove next.unsent.size == other.unsent.size
  prompts_keep_secret(next.members, next.sitting(), other.sitting())
}

proof fn prompts_keep_secret(members: [Member], sitting: Sitting, twin: Sitting) {
  require sitting.game.is_twin_of(twin.game), sitting.names == twin.names
  claim if prompts(members, sitting) returns sent and prompts(members, twin) returns other {
    every at, reader in readers(members) {
      if narration.looks_the_same(sitting.game, twin.game, reader.seat) { sent[at] == other[at] }
    }
  }

  // Each prompt is written for its own reader's seat.
  prove every member in members {
    if narration.looks_the_same(sitting.game, twin.game, member.seat)
        and narration.prompt(sitting.game, member.seat, sitting.names) returns text
        and narration.prompt(twin.game, member.seat, sitting.names) returns other {
      text == other
    }
  } by {
    // The words for a seat depend on no mark that it can't see.
    narration.keeps_secret(sitting.game, twin.game, member.seat, sitting.names)
  }
}

proof fn views_keep_secret(members: [Member], sitting: Sitting, twin: Sitting) {
  require sitting.game.is_twin_of(twin.game), sitting.names == twin.names
  claim if views(members, sitting) returns sent and views(members, twin) returns other {
    every at, reader in readers(members) {
      if narration.looks_the_same(sitting.game, twin.game, reader.seat) { sent[at] == other[at] }
    }
  }
}
