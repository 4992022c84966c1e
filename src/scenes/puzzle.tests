// A game whose every word is known, for scenes to take up at any stage. As in the old puzzle, it
// opens with "At least one of us is red."
import ../game { Game }
import ../main { with_marks }
import ./helpers { drain, join, receive, send, trio }

pub const silence = "The bell rings. Silence. Still in the dark: Ann, Bo and Cy.\n"
pub const someone_is_red = "\nRound 1. Ann says: \"At least one of us is red.\"\n"
pub const bo_passes = "\nRound 2. Bo passes.\n"

pub const ann_and_bo_know =
  "The bell rings. Ann and Bo could now be certain. Still in the dark: Cy.\n"

pub const first_totals = "Running totals: Bo 2, Cy 1, Ann 0."

// A seed with which Ann's first card says whether anyone is red, and Cy's whether anyone is green.
pub fn puzzle_seed() -> u64 {
  for seed in 0..10_000 {
    dealt = Game([:red, :red, :red], 0, u64(seed))
    if dealt.hand_shown_to(0)[0][0].card == :at_least(1, :red)
        and dealt.hand_shown_to(2)[0][0].card == :at_least(1, :green) {
      return u64(seed)
    }
  }

  panic("those cards are never dealt")
}

// Ann starts a game and says that someone is red. The bell is silent, and it's then Bo's turn.
pub fn open_the_puzzle() {
  expect send("Ann", "start\nplay 1").contains("{someone_is_red}The bell rings. Silence.")
  expect receive("Bo").ends_with("Type `play NUMBER`, or `pass`.\n")
}

// Ann, Bo and Cy are red, red and green, and play the puzzle until Ann and Bo are called.
pub fn with_ann_and_bo_called(scenario: fn()) {
  with_marks([:red, :red, :green], puzzle_seed(), () => {
    join(trio)
    open_the_puzzle()
    _ = send("Bo", "pass")
    scenario()
  })
}

// Ann, Bo and Cy join, and play the puzzle until Bo has scored 2 points and it's Cy's turn.
pub fn with_bo_ahead(scenario: fn()) {
  with_ann_and_bo_called(() => {
    _ = send("Ann", "name blue")
    expect send("Bo", "name red").contains("Bo names red, and scores 2 points!")
    scenario()
  })
}

pub fn let_cy_finish() {
  expect send("Cy", "play 1\nname green").lines().has(first_totals)
}

pub fn after_first_game(scenario: fn()) {
  with_bo_ahead(() => {
    let_cy_finish()
    drain(trio)
    scenario()
  })
}
