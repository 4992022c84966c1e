// Helps to prove the claims in ../secrecy/room.stet. It states no rule of its own.
part of room

fn Room.change_for(self, request: Request) -> game.Change? {
  match request {
    :leave(_) => :leave(try @seat_behind(request))
    :act(_, :play(number)) => :play(try @seat_behind(request), number)
    :act(_, :pass) => :pass(try @seat_behind(request))
    :act(_, :name(color)) => :name(try @seat_behind(request), color)
    else => none
  }
}

fn Room.seat_behind(self, request: Request) -> Seat? {
  match request {
    :leave(client) | :act(client, _) =>
      @members[try @members.find_where(member => member.player == :person(client))].seat
    :join(_, _) | :time_out => none
  }
}

fn delivered(take room: Room, now: MonotonicTime) -> (Room, List<Message>)? {
  sent = room.take_messages(now)
  (room, sent)
}

fn after_computers(take room: Room) -> Room? {
  edit sitting = room.sitting()
  sitting.game.move_computers(sitting.levels)
  room
}

proof fn delivery_keeps_secret(room: Room, twin: Room, now: MonotonicTime) {
  require room.current is not none, twin.current is not none

  spec is_hidden = room.is_playing() and room.sitting().game.might_be(twin.sitting().game)
  spec are_alike = room.is_twin_of(twin) and room.tells_no_more(twin, room.unsent, twin.unsent)
  spec waits_for_people = room.sitting().game.phase() is not :over
    and not room.sitting().game.is_waiting_for_a_computer(room.sitting().levels)
  claim if (are_alike or not is_hidden)
      and delivered(room, now) is some((next, sent))
      and delivered(twin, now) is some((other, other_sent))
      and (next.is_still_hiding(other) or (are_alike and waits_for_people)) {
    next.is_twin_of(other) and next.tells_no_more(other, sent, other_sent)
  }

  if is_hidden and not are_alike { return }
  moved = after_computers(room) else return
  twin_moved = after_computers(twin) else return
  levels = room.sitting().levels
  game.only_adds(room.sitting().game, levels, moved.sitting().game)
  game.only_adds(twin.sitting().game, twin.sitting().levels, twin_moved.sitting().game)
  if are_alike and waits_for_people {
    // No computer player has a move to make.
    prove identical(moved, room) and identical(twin_moved, twin)
  } else if moved.is_still_hiding(twin_moved) {
    prove is_hidden
    game.computers_keep_secret(
      room.sitting().game,
      twin.sitting().game,
      levels,
      moved.sitting().game,
      twin_moved.sitting().game,
    )
  } else {
    return
  }

  prove moved.tells_no_more(twin_moved, moved.unsent, twin_moved.unsent)
  catching_up_keeps_secret(moved, twin_moved, now)
}

fn caught_up(take room: Room, now: MonotonicTime) -> Room? {
  room.catch_up(now)
  room
}

proof fn catching_up_keeps_secret(room: Room, twin: Room, now: MonotonicTime) {
  spec are_alike = room.is_twin_of(twin)
    and room.tells_no_more(twin, room.unsent, twin.unsent)
    and room.sitting().game.phase() is not :over
  claim if are_alike
      and caught_up(room, now) is some(next)
      and caught_up(twin, now) is some(other) {
    next.is_twin_of(other) and next.tells_no_more(other, next.unsent, other.unsent)
  }

  if not are_alike { return }
  next = caught_up(room, now) else return
  other = caught_up(twin, now) else return
  prove room.sitting().game.phase() == twin.sitting().game.phase()
  prove next.is_twin_of(other)
  prove next.members.size == room.members.size and every at, member in next.members {
    member.player == room.members[at].player and member.seat == room.members[at].seat
  }

  prove next.unsent.size == other.unsent.size
  prompts_keep_secret(next.members, next.sitting(), other.sitting())
}

proof fn prompts_keep_secret(members: [Member], sitting: Sitting, twin: Sitting) {
  require sitting.game.is_twin_of(twin.game), sitting.names == twin.names
  claim if notices.prompts(members, sitting) returns sent
      and notices.prompts(members, twin) returns other {
    every at, reader in readers(members) {
      if narration.looks_the_same(sitting.game, twin.game, reader.seat) { sent[at] == other[at] }
    }
  }

  // Each prompt is written for its own reader's seat.
  prove every member in members {
    if narration.looks_the_same(sitting.game, twin.game, member.seat)
        and narration.prompt(sitting.game, member.seat, sitting.names) returns text
        and narration.prompt(twin.game, member.seat, sitting.names) returns other {
      text == other
    }
  } by {
    // The words for a seat depend on no mark that it can't see.
    narration.keeps_secret(sitting.game, twin.game, member.seat, sitting.names)
  }
}

proof fn views_keep_secret(members: [Member], sitting: Sitting, twin: Sitting) {
  require sitting.game.is_twin_of(twin.game), sitting.names == twin.names
  claim if notices.views(members, sitting) returns sent
      and notices.views(members, twin) returns other {
    every at, reader in readers(members) {
      if narration.looks_the_same(sitting.game, twin.game, reader.seat) { sent[at] == other[at] }
    }
  }
}
