// What a turn has to do, said a second time so that claims can hold the game to it. It never runs.
//
// It has its own copy of every figure, and calls none of the game's rules, so that no one slip can
// change both. To rebalance the game, change the figure here too.
import ./pasture { Pasture, Richness }
import ./species { Species }

// A pasture's figures, free of the limits on a real one.
pub spec data Sward { tall: Int, stubble: Int, leafy: Int, lawn: Int, shoots: Int, moisture: Int }

pub spec fn sward_of(grass: Pasture) -> Sward {
  Sward {
    tall: grass.tall,
    stubble: grass.stubble,
    leafy: grass.leafy,
    lawn: grass.lawn,
    shoots: grass.shoots,
    moisture: grass.moisture,
  }
}

pub spec fn richness(moisture: Int) -> Richness {
  if moisture == 0 { :dry } else if moisture <= 4 { :green } else { :lush }
}

// How many of so many adults get a whole meal.
pub spec fn meals(grass: Pasture, kind: Species, adults: Int) -> Int {
  match kind {
    :zebra => min(adults, grass.tall / 3)
    :wildebeest => min(adults, grass.leafy / 2)
    :gazelle => min(adults, grass.shoots / 2)
  }
}

// What's left after so many meals for each family.
pub spec fn grazed(grass: Pasture, zebras: Int, wildebeest: Int, gazelles: Int) -> Sward {
  Sward {
    tall: grass.tall - 3 * zebras,
    stubble: grass.stubble + 3 * zebras,
    leafy: grass.leafy - 2 * wildebeest,
    lawn: grass.lawn + 2 * wildebeest + 2 * gazelles,
    shoots: grass.shoots - 2 * gazelles,
    moisture: grass.moisture,
  }
}

// The ground gets wetter or drier first, and then the grass grows by what it has become.
pub spec fn grown(grass: Sward, is_raining: Bool) -> Sward {
  opaque

  moisture = if is_raining { min(grass.moisture + 3, 8) } else { max(grass.moisture - 1, 0) }
  ground = richness(moisture)
  Sward {
    tall: grass.tall + aged(grass.leafy, ground),
    stubble: grass.stubble - regrown(grass.stubble, ground),
    leafy: grass.leafy
      - aged(grass.leafy, ground)
      + regrown(grass.stubble, ground)
      + aged(grass.shoots, ground),
    lawn: grass.lawn - regrown(grass.lawn, ground),
    shoots: grass.shoots - aged(grass.shoots, ground) + regrown(grass.lawn, ground),
    moisture,
  }
}

// A tenth, a half or seven tenths, rounded up.
spec fn regrown(tufts: Int, ground: Richness) -> Int {
  match ground {
    :dry => (tufts + 9) / 10
    :green => (tufts + 1) / 2
    :lush => (7 * tufts + 9) / 10
  }
}

// A fifth or a tenth, rounded up.
spec fn aged(tufts: Int, ground: Richness) -> Int {
  if ground == :dry { (tufts + 4) / 5 } else { (tufts + 9) / 10 }
}
