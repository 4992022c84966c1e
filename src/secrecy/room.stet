// Claims that nothing a room sends gives a mark away. It puts the same request to two rooms that
// differ only in their marks, and compares what each sends. Nothing calls this code.
part of room

// All that can happen in a room. Add a case for each new way in.
pub type Request = join(ClientId, Name) | leave(ClientId) | act(ClientId, Action) | time_out

// Whatever marks a game begins with, the rooms are twins, and tell nobody more than they can see.
// If a computer player opens, that holds as it does after a request, since its card is heard at
// once.
pub fn opening_keeps_secret(
  take room: Room,
  truth: Arrangement,
  other_truth: Arrangement,
  seed: u64,
  now: MonotonicTime,
) -> ProofOnly<Bool> fails nothing {
  claim result

  if truth.size != other_truth.size { return proof_only(true) }
  var twin = copy room
  room.begin(truth, seed)
  twin.begin(other_truth, seed)

  // The games have the same opener and cards, and the rooms keep the same game from before.
  proof game.begin_as_twins(truth, other_truth, (old room).next_opener(), seed)
  prove room.is_twin_of(twin)
  proof views_keep_secret(room.members, room.sitting(), twin.sitting())
  prove room.tells_no_more(twin, room.unsent, twin.unsent)
  spec is_opened_by_person =
    not room.sitting().game.is_waiting_for_a_computer(room.sitting().levels)
  proof delivery_keeps_secret(room, twin, now)
  sent = room.take_messages(now)
  twin_sent = twin.take_messages(now)
  proof_only(
    if is_opened_by_person or room.is_still_hiding(twin) {
      room.is_twin_of(twin) and room.tells_no_more(twin, sent, twin_sent)
    }
  )
}

// Twins refuse a request in the same words. As long as nothing that's heard parts them,
// they also stay twins, and tell nobody more than they can see.
pub fn request_keeps_secret(
  edit room: Room,
  edit twin: Room,
  request: Request,
  now: MonotonicTime,
) -> ProofOnly<Bool> fails nothing {
  proved require room.is_twin_of(twin),
    room.is_playing(),
    room.unsent.is_empty(),
    twin.unsent.is_empty()
  claim result

  spec before = room.sitting()
  spec twin_before = twin.sitting()
  proof game.keeps_secret(before.game, twin_before.game, room.change_for(request) else :time_out)
  proof narration.keeps_secret(
    before.game,
    twin_before.game,
    room.seat_behind(request),
    before.names,
  )
  prove before.game.phase() == twin_before.game.phase() and twin.is_playing()
  prove identical(room.finished, twin.finished)
  refusal = room.handle(request, now)
  twin_refusal = twin.handle(request, now)

  // Only `look` may be answered differently. Taking the others a kind at a time keeps this quick.
  prove if request is :act(_, :walkthrough(_)) {
    refusal == twin_refusal and room.unsent == twin.unsent
  }

  prove if request is :act(_, :dismiss(_) | :start) {
    refusal == twin_refusal and room.unsent == twin.unsent
  }

  prove if request is :join(_, _) | :act(_, :bot(_, _)) {
    refusal == twin_refusal and room.unsent == twin.unsent
  }

  prove if request is :leave(_) | :time_out {
    refusal == twin_refusal and room.unsent == twin.unsent
  }

  prove if request is :act(_, :play(_) | :pass | :name(_)) {
    refusal == twin_refusal and room.unsent == twin.unsent
  }

  prove refusal == twin_refusal
  spec is_hidden = room.is_playing() and room.sitting().game.might_be(twin.sitting().game)
  prove if is_hidden { room.is_twin_of(twin) }
  prove if is_hidden { room.tells_no_more(twin, room.unsent, twin.unsent) }
  proof delivery_keeps_secret(room, twin, now)
  sent = room.take_messages(now)
  twin_sent = twin.take_messages(now)
  proof_only(
    refusal == twin_refusal
      and if room.is_still_hiding(twin) {
        room.is_twin_of(twin) and room.tells_no_more(twin, sent, twin_sent)
      }
  )
}

// Those proofs go by a member's seat for what they can see. So nobody may get a seat, or change
// theirs, during a game.
pub fn request_keeps_seats(edit room: Room, request: Request, now: MonotonicTime) {
  proved require room.is_playing()
  claim every member in room.members {
    member.seat is none or any before in old room.members {
      before.player == member.player and before.seat == member.seat
    }
  }

  _ = room.handle(request, now)
  _ = room.take_messages(now)
}

// Are these rooms the same in every way, but for the marks and what's waiting to be sent?
spec fn Room.is_twin_of(self, other: Room) -> Bool {
  @current is some(sitting)
    and other.current is some(twin)
    and sitting.game.is_twin_of(twin.game)
    and identical(sitting, Sitting { ..twin, game: sitting.game })
    and identical(self, Room { ..other, current: @current, unsent: @unsent })
}

// Is the game still going, with both sets of marks fitting what's been heard, and with any sharp
// computer players having played the same cards in both? It doesn't suppose that the twin's game is
// still going too, since that's part of what's claimed.
spec fn Room.is_still_hiding(self, twin: Room) -> Bool {
  @current is some(sitting)
    and (twin.current?.game else twin.finished?.game) is some(other)
    and sitting.game.phase() is not :over
    and sitting.game.might_be(other)
    and sitting.game.has_same_sharp_cards(other, sitting.levels)
}

// Do both rooms write to the same clients in the same order, and in the same words to everyone who
// can't see that the marks differ?
spec fn Room.tells_no_more(self, twin: Room, sent: [Message], twin_sent: [Message]) -> Bool {
  sent.size == twin_sent.size and every at, message in sent {
    message.to == twin_sent[at].to
      and message.is_farewell == twin_sent[at].is_farewell
      and (message.text == twin_sent[at].text or @shows_a_difference(twin, message.to))
  }
}

spec fn Room.shows_a_difference(self, twin: Room, client: ClientId) -> Bool {
  @current is some(sitting) and twin.current is some(other) and any member in @members {
    member.player == :person(client)
      and not narration.looks_the_same(sitting.game, other.game, member.seat)
  }
}

fn Room.handle(edit self, request: Request, now: MonotonicTime) -> Refusal? {
  {
    match request {
      :join(client, name) => @join(client, name)
      :leave(client) => @leave(client)
      :act(client, action) => @act(client, action)
      :time_out => @time_out_if_overdue(now)
    }
  } catch refusal {
    return refusal
  }

  none
}

fn Room.sitting(self) -> edit Sitting { @current else panic("no game is under way") }
