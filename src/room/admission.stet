// How people and computer players enter a room and leave it.
part of room

pub fn Room.join(edit self, client: ClientId, name: Name) fails Refusal {
  @admit(:person(client), name)
}

fn Room.admit(edit self, player: Player, name: Name) fails Refusal {
  // A refusal removes nobody. No person is ever removed, and nobody is during a game.
  claim if fails { identical(self, old self) }
  claim every member in old @members {
    @members.has(member) or (member.player is :computer(_) and not (old self).is_playing())
  }

  // The newcomer goes on from the total that was kept under their name.
  claim @has_the_points_of(old self)
  claim if succeeds {
    @members.last() is some(member)
      and member.name == name
      and member.total
        == ((old @absentees).list.first_where(absentee => absentee.name == name)?.total else 0)
  }

  displaced = @making_way_for(player)
  if @members.size >= max_players and displaced is none {
    fail Refusal { reason: "That room is full. Type `join NAME ROOM` to use another." }
  }

  if @members.any(member => member.name == name) {
    fail Refusal { reason: "Someone in that room is already called {name}." }
  }

  // This comes first, or remembering the one who makes way could push the newcomer's total out.
  total = @absentees.take_total(name)
  if displaced is some(position) { @remove(position) }
  @members.push(Member { player, name, total, waiting_since: @games_begun })
  @tell_everyone("{name} joins. {notices.roll_call(@name, @members)}")
  if @is_playing() {
    if player is :person(client) {
      @tell(client, "A game is under way. You'll be dealt into the next one.")
    }
  } else if @members.size >= min_players {
    @tell_everyone("Once you're all here, anyone may type `start`.")
  }
}

// Between games, a person takes the place in a full room of the computer player that was added
// last.
fn Room.making_way_for(self, newcomer: Player) -> Int? {
  if newcomer is :computer(_) or @members.size < max_players or @is_playing() { return none }
  @members.find_last_where(member => member.player is :computer(_))
}

pub fn Room.leave(edit self, client: ClientId) { @remove(@position_of(client)) }

fn Room.dismiss(edit self, client: ClientId, name: Name) fails Refusal {
  // A refusal changes nothing. Nobody is dismissed during a game, and nobody but the one who's
  // named.
  claim if fails { identical(self, old self) }
  claim if succeeds { not (old self).is_playing() }
  claim every member in old @members { @members.has(member) or member.name == name }

  own_position = @position_of(client)
  position = @members.find_where(member => member.name == name)
    else fail Refusal { reason: "There's nobody called {name} here." }
  if position == own_position { fail Refusal { reason: "Type `quit` to leave." } }
  if @is_playing() { fail Refusal { reason: "Wait until the game is over." } }

  if @members[position].player is :person(dismissed) {
    @unsent.push(farewell(dismissed, "{@members[own_position].name} has dismissed you. Goodbye."))
  }

  @remove(position)
}

fn Room.remove(edit self, position: Int) {
  claim @has_the_points_of(old self)

  member = @members.remove(position)
  @absentees.keep_total(member)
  @tell_everyone("{member.name} leaves.")
  if member.seat is some(seat) and edit @current is some(sitting) { sitting.game.leave(seat) }
}

// Does the room hold just the points that it did under every name, present or absent?
spec fn Room.has_the_points_of(self, before: Room) -> Bool {
  every name: Name {
    totals.points_under(name, @members, @absentees)
        == totals.points_under(name, before.members, before.absentees)
      or before.absentees.may_forget(name)
  }
}
