// A room's running totals. A total belongs to a name: the member who has that name carries it, and
// it waits among the absentees while nobody does.
import ../command { Name }
import ../game { Event }
import ../marks { Seat }
import ./member { Member }

const max_absentees = 100

pub data Absentee { name: Name, total: Int }

// Those who left with points, in the order that they left.
pub type Absentees { pub readonly list: List<Absentee> } where list.size <= max_absentees

pub fn Absentees.new() -> Absentees { Absentees { list: [] } }

// Remembers the total of someone who is leaving, in place of the oldest if there's no room for it.
pub fn Absentees.keep_total(edit self, member: Member) {
  if member.total == 0 { return }
  if @list.size == max_absentees { @list.remove(0) }
  @list.push(Absentee { name: member.name, total: member.total })
}

// Returns the total that someone who is entering under this name goes on from.
pub fn Absentees.take_total(edit self, name: Name) -> Int {
  position = @list.find_where(absentee => absentee.name == name) else return 0
  @list.remove(position).total
}

pub spec fn points_under(name: Name, members: [Member], absentees: Absentees) -> Int {
  members.sum(member => if member.name == name { member.total } else { 0 })
    + absentees.list.sum(absentee => if absentee.name == name { absentee.total } else { 0 })
}

// Only the name that has been absent longest may be forgotten, and only if 100 are remembered.
pub spec fn Absentees.may_forget(self, name: Name) -> Bool {
  @list.size == 100 and name == @list[0].name
}

pub fn credit(edit members: List<Member>, news: [Event]) {
  // A total grows by just the points that were scored at its owner's seat.
  claim members.size == old members.size
  claim every at, before in old members {
    members[at].total == before.total + news.sum(event => points_for(before.seat, event))
      and members[at] == Member { ..before, total: members[at].total }
  }

  for edit member in members {
    member.total += news.sum(event => points_for(member.seat, event))
  }
}

fn points_for(seat: Seat?, event: Event) -> Int {
  if event is :named(scorer, _, _, points) and seat == scorer { points } else { 0 }
}

pub fn ranked(members: [Member]) -> List<Member> {
  // Everyone is listed once, and nobody is above someone with a higher total.
  claim is_permutation(result, members)
  claim every below in 0..result.size {
    every above in 0..below { result[above].total >= result[below].total }
  }

  members.sorted_by(member => -member.total)
}
