// One of a room's games: who has each seat, how much of it the room has been told, and how long the
// next move has been awaited.
import ../command { Refusal }
import ../computer { Level }
import ../game { Event, Game, Phase }
import ../walkthrough

// A wait for a turn to be taken, or for all whom its bell called to name a color.
data Wait { round: Int, phase: Phase, since: MonotonicTime }

pub data Sitting {
  number: Int,  // which of the room's games it is, counting from 1
  game: Game,
  names: List<Text>,     // by seat
  levels: List<Level?>,  // by seat, with none for a person
  events_told: Size = 0,
  wait: Wait? = none,
}

pub type FinishedSitting = Sitting where it.game.phase() is :over

// Returns what has happened since the last call.
pub fn Sitting.take_news(edit self) -> List<Event> {
  told = replace(edit @events_told, @game.events.size)
  @game.events[told..]
}

// Is the game waiting for something other than what the clock was started for?
pub fn Sitting.has_moved_on(self) -> Bool {
  wait = @wait else return true
  wait.round != @game.rounds or wait.phase != @game.phase()
}

pub fn Sitting.start_clock(edit self, now: MonotonicTime) {
  @wait = Wait { round: @game.rounds, phase: @game.phase(), since: now }
}

pub fn Sitting.has_waited(self, limit: Duration, now: MonotonicTime) -> Bool {
  @wait is some(wait) and now - wait.since >= limit
}

pub fn Sitting.walk_through(self, step: Int?) -> Text fails Refusal {
  // No part of it can be had before its game is over.
  proved require @game.phase() is :over

  number = step else return walkthrough.whole(@game, @names)
  walkthrough.one_step(@game, number, @names)
}
