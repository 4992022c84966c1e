// A stand-in for Random, so that a test can choose the marks and the cards.
import ./marks { Arrangement }

// Draws these marks for every game, and deals from this seed.
pub shared type LoadedDice { marks: Arrangement, seed: u64, rolls: Size = 0 }

pub fn loaded(marks: Arrangement, seed: u64) -> LoadedDice { LoadedDice { marks, seed } }

pub LoadedDice is Random {
  fn below(edit self, n: Int) -> Int {
    @rolls += 1
    Int(@marks[(@rolls - 1) % @marks.size]) % n
  }

  fn bytes(self, n: Int) -> List<u8> { List.filled_by(n, at => @seed.le_bytes()[at % 8]) }
}
