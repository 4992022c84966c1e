// The kinds of input that several files' tests have generated for them.
import ./marks { Color, max_players, min_players }

// The true marks of a game.
pub type Truth = List<Color> where min_players <= it.size <= max_players

// For a test that would be too slow with six players.
pub type SmallTruth = List<Color> where min_players <= it.size <= 5

// For each of the first turns, whether its player tries to pass.
pub type Passes = List<Bool> where it.size <= 12
