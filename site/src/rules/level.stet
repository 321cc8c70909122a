// How close together a row's cards are. The page and README.md call this the closeness, and the
// code and the saved decks call it the level. It's counted in cards and not in years, so that one
// ancient card doesn't stretch every row of a deck that's otherwise modern.

pub const top_level = 8

pub type Level = Int where 1 <= it <= top_level

// A drill's row has this many places, half of them for anchors.
pub const places = 8

// How many of the deck's cards, in order of date, a row is spread over. That's all of them at the
// first level, and no more than the row needs at the last.
pub fn reach(level: Level, deck_size: Size) -> Size {
  claim min(deck_size, places) <= result <= deck_size
  claim if level == 1 { result == deck_size }
  claim if level == top_level { result == min(deck_size, 8) }

  spare = max(0, deck_size - places)
  deck_size - spare + spare * (top_level - level) / (top_level - 1)
}

pub proof fn reach_never_widens(lower: Level, higher: Level, deck_size: Size) {
  claim if lower <= higher { reach(higher, deck_size) <= reach(lower, deck_size) }

  // With 15 cards, there's one to spare for each step.
  claim if lower < higher and deck_size >= 15 { reach(higher, deck_size) < reach(lower, deck_size) }
}

// A clean row closes the gaps by a step, one mistake holds them, and more open them by a step.
pub fn after_row(level: Level, mistakes: Int) -> Level {
  claim (result > level) == (mistakes == 0 and level < top_level)
  claim (result < level) == (mistakes >= 2 and level > 1)
  claim (result - level).abs() <= 1

  if mistakes == 0 { return min(level + 1, top_level) }
  if mistakes >= 2 { max(level - 1, 1) } else { level }
}
