import json { Json }
import ./calendar { Turn }

// The three families, in the order in which they best follow one another over a pasture.
//
// `appetite` is how many tufts make one adult's meal. `calving` is the turn of the year on which
// the calves arrive, counted in half months from 0.
pub table Species | one: Str     | many: Str    | title: Str   | food: Str     | appetite: Int | calving: Int {
  zebra           | "zebra"      | "zebras"     | "Zebras"     | "tall grass"  | 3             | 4
  wildebeest      | "wildebeest" | "wildebeest" | "Wildebeest" | "leafy grass" | 2             | 8
  gazelle         | "gazelle"    | "gazelles"   | "Gazelles"   | "new shoots"  | 2             | 20
}

pub Species is Json

pub const nursing_turns = 4

pub fn Species.is_nursing(self, turn: Turn) -> Bool {
  @calving <= calendar.turn_of_year(turn) < @calving + nursing_turns
}
