// The words for a room and its games, and the messages that carry them to its people.
import ../command { Name }
import ../game { Event }
import ../narration
import ../outbox { Message }
import ./member { Member, readers }
import ./sitting { Sitting }
import ./totals

pub fn roll_call(room: Name, members: [Member]) -> Text {
  "In room {room}: {members.map(listing).join(", ")}."
}

fn listing(member: Member) -> Text {
  if member.level() is some(level) { "{member.name} ({level.name})" } else { member.name }
}

pub fn opening_words(sitting: Sitting, move_time: Duration) -> Text {
  "\n=== Game {sitting.number} ===\n"
    + "Each of you now wears a red, green or blue mark. You have {move_time} for each move."
}

// All that everyone has heard in the game.
pub fn recap(sitting: Sitting) -> Text {
  sitting.game.events.map(event => "{narration.event(event, sitting.names)}\n").join("")
}

pub fn closing_words(members: [Member], sitting: Sitting) -> Text {
  verdict = narration.result(sitting.game.standings, sitting.names)
  "\n{verdict}\n{running_totals(members)}\nType `start` to play again."
}

fn running_totals(members: [Member]) -> Text {
  entries = totals.ranked(members).map(member => "{member.name} {member.total}")
  "Running totals: {entries.join(", ")}."
}

pub fn to_everyone(members: [Member], text: Str) -> List<Message> {
  readers(members).map(reader => Message { to: reader.client, text })
}

pub fn news(members: [Member], events: [Event], names: [Text]) -> List<Message> {
  events.flat_map(event => to_everyone(members, narration.event(event, names)))
}

pub fn views(members: [Member], sitting: Sitting) -> List<Message> {
  readers(members).map(reader => Message {
    to: reader.client,
    text: narration.view(
      sitting.game,
      reader.seat else panic("a member has no seat"),
      sitting.names,
    ),
  })
}

pub fn prompts(members: [Member], sitting: Sitting) -> List<Message> {
  readers(members).map(reader => Message {
    to: reader.client,
    text: narration.prompt(sitting.game, reader.seat, sitting.names),
  })
}

test "the running totals go from the highest down, and ties keep their order" {
  members = [("Ann", 2), ("Bo", 5), ("Cy", 0), ("Di", 2)].map(((name, total)) => Member {
    player: :computer(:easy),
    name,
    total,
    waiting_since: 0,
  })

  expect running_totals(members) == "Running totals: Bo 5, Ann 2, Di 2, Cy 0."
}
