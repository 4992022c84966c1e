// Those who are in a room: people and computer players.
import ../command { Name }
import ../computer { Level }
import ../marks { Seat }
import ../outbox { ClientId }

pub type Player = person(ClientId) | computer(Level)

// Someone who joined after the latest game began has no seat, and hears only what's public.
pub data Member {
  player: Player,
  name: Name,
  seat: Seat? = none,
  total: Int,
  waiting_since: Int,  // how many games had begun once they joined, or last spoke first
}

pub fn Member.level(self) -> Level? {
  if @player is :computer(level) { level } else { none }
}

pub fn seated(members: [Member]) -> List<Member> {
  List.filled_by(members.size, seat => Member { ..members[seat], seat })
}

// A member who is a person. Nothing is sent to a computer player.
pub data Reader { client: ClientId, seat: Seat? }

pub fn readers(members: [Member]) -> List<Reader> {
  members.filter_map(member => {
    if member.player is :person(client) { Reader { client, seat: member.seat } } else { none }
  })
}
