// What a turn has to do, said a second time so that claims can hold the game to it. It never runs.
//
// It has its own copy of every figure, and shares only the map with the game, so that no one slip
// can change both. To rebalance the game, change the figure here too.
import ./animal { Adult, Strength }
import ./calendar { Turn }
import ./census { Census, Tally }
import ./choice { Pastures }
import ./herd { Herd }
import ./pasture { Pasture, Richness }
import ./plain { Place }
import ./register { Entry }
import ./species { Species }
import ./water { Water }

// A pasture's figures, free of the limits on a real one.
pub spec data Sward { tall: Int, stubble: Int, leafy: Int, lawn: Int, shoots: Int, moisture: Int }

pub spec fn sward_of(grass: Pasture) -> Sward {
  Sward {
    tall: grass.tall,
    stubble: grass.stubble,
    leafy: grass.leafy,
    lawn: grass.lawn,
    shoots: grass.shoots,
    moisture: grass.moisture,
  }
}

pub spec fn richness(moisture: Int) -> Richness {
  if moisture == 0 { :dry } else if moisture <= 4 { :green } else { :lush }
}

// How many of so many adults get a whole meal.
pub spec fn meals(grass: Pasture, kind: Species, adults: Int) -> Int {
  match kind {
    :zebra => min(adults, grass.tall / 3)
    :wildebeest => min(adults, grass.leafy / 2)
    :gazelle => min(adults, grass.shoots / 2)
  }
}

// What's left after so many meals for each family.
pub spec fn grazed(grass: Pasture, zebras: Int, wildebeest: Int, gazelles: Int) -> Sward {
  Sward {
    tall: grass.tall - 3 * zebras,
    stubble: grass.stubble + 3 * zebras,
    leafy: grass.leafy - 2 * wildebeest,
    lawn: grass.lawn + 2 * wildebeest + 2 * gazelles,
    shoots: grass.shoots - 2 * gazelles,
    moisture: grass.moisture,
  }
}

// The ground gets wetter or drier first, and then the grass grows by what it has become.
pub spec fn grown(grass: Sward, is_raining: Bool) -> Sward {
  opaque

  moisture = if is_raining { min(grass.moisture + 3, 8) } else { max(grass.moisture - 1, 0) }
  ground = richness(moisture)
  Sward {
    tall: grass.tall + aged(grass.leafy, ground),
    stubble: grass.stubble - regrown(grass.stubble, ground),
    leafy: grass.leafy
      - aged(grass.leafy, ground)
      + regrown(grass.stubble, ground)
      + aged(grass.shoots, ground),
    lawn: grass.lawn - regrown(grass.lawn, ground),
    shoots: grass.shoots - aged(grass.shoots, ground) + regrown(grass.lawn, ground),
    moisture,
  }
}

// A tenth, a half or seven tenths, rounded up.
spec fn regrown(tufts: Int, ground: Richness) -> Int {
  match ground {
    :dry => (tufts + 9) / 10
    :green => (tufts + 1) / 2
    :lush => (7 * tufts + 9) / 10
  }
}

// A fifth or a tenth, rounded up.
spec fn aged(tufts: Int, ground: Richness) -> Int {
  if ground == :dry { (tufts + 4) / 5 } else { (tufts + 9) / 10 }
}

// Zebras calve as March begins, wildebeest as May does, and gazelles as November does.
spec fn calving_month(kind: Species) -> Int {
  match kind {
    :zebra => 3
    :wildebeest => 5
    :gazelle => 11
  }
}

spec fn month(turn: Turn) -> Int { turn % 24 / 2 + 1 }

pub spec fn is_calving_time(kind: Species, turn: Turn) -> Bool {
  month(turn) == calving_month(kind) and turn % 2 == 0
}

pub spec fn is_nursing_time(kind: Species, turn: Turn) -> Bool {
  month(turn) == calving_month(kind) or month(turn) == calving_month(kind) + 1
}

// A herd can drink if it's on the bank of an open pool, or next to one.
pub spec fn can_drink(place: Place, pools: Water) -> Bool {
  pools.open.any(point => point.banks.any(bank => plain.is_nearby(place, bank)))
}

// The steps to the nearest bank of an open pool. With none open, no pasture is better than another.
pub spec fn walk(place: Place, pools: Water) -> Int {
  pools.open.map(point => steps_to(place, point.banks)).min() else 0
}

spec fn steps_to(place: Place, banks: [Place; 3]) -> Int {
  min(
    plain.steps_between(place, banks[0]),
    min(plain.steps_between(place, banks[1]), plain.steps_between(place, banks[2])),
  )
}

// A meal that only some of the adults would get is worth that share of a meal for all.
pub spec fn appeal(family: Herd, grass: Pasture, steps: Int) -> Int {
  worth = match richness(grass.moisture) {
    :dry => 50
    :green => 75
    :lush => 100
  }

  meals(grass, family.species, family.adults.size) * worth / max(family.adults.size, 1) - 40 * steps
}

// Whether the herd can reach `chosen` in a turn, and can reach nowhere with more appeal.
pub spec fn is_best_nearby(chosen: Place, family: Herd, pastures: Pastures, pools: Water) -> Bool {
  best = appeal(family, pastures[chosen], walk(chosen, pools))
  plain.is_nearby(family.place, chosen) and every other: Place {
    if plain.is_nearby(family.place, other) {
      appeal(family, pastures[other], walk(other, pools)) <= best
    }
  }
}

// The meal is none if nothing was left.
pub spec fn strength_after(
  adult: Adult,
  meal: Richness?,
  is_nursing_time: Bool,
  is_thirsty: Bool,
) -> Strength {
  is_nursing = is_nursing_time and adult.calf is not none
  gain = match meal {
    some(:lush) => if is_nursing { 1 } else { 2 }
    some(:green) => if is_nursing { -1 } else { 1 }
    some(:dry) => if is_nursing { -2 } else { -1 }
    none => if is_nursing { -3 } else { -2 }
  }

  min(max(adult.strength + gain - (if is_thirsty { 3 } else { 0 }), 0), 12)
}

// The adults after grazing, where those at the front eat first.
pub spec fn fed(
  adults: [Adult],
  kind: Species,
  grass: Pasture,
  turn: Turn,
  is_thirsty: Bool,
) -> [Adult] {
  claim result.size == adults.size

  range_list(0, adults.size).map(i => {
    meal: Richness? = if i < meals(grass, kind, adults.size) {
      richness(grass.moisture)
    } else {
      none
    }

    Adult {
      ..adults[i],
      strength: strength_after(adults[i], meal, is_nursing_time(kind, turn), is_thirsty),
    }
  })
}

// The one who leaves is the furthest back of those with no strength, and never an elder.
pub spec fn leaver(adults: [Adult]) -> Int? {
  adults.find_last_where(adult => adult.strength == 0 and adult.id > 2)
}

pub spec fn stayers(adults: [Adult]) -> [Adult] {
  at = leaver(adults) else return adults
  adults[..at] + adults[at + 1..]
}

pub spec fn departures(adults: [Adult], turn: Turn) -> [Entry] {
  at = leaver(adults) else return []
  own = Entry { turn, event: :departure, id: adults[at].id }
  calf = adults[at].calf else return [own]
  [own, Entry { turn, event: :departure, id: calf, mother: adults[at].id }]
}

// Whether `family` is what a calving makes of these adults and this register.
pub spec fn has_calved(adults: [Adult], entries: [Entry], family: Herd, turn: Turn) -> Bool {
  if family.adults.size < adults.size { return false }
  parents = family.adults[..adults.size]
  family.adults == parents + yearlings(adults)
    and family.entries == entries + births(parents, turn)
    and every i, adult in adults { is_after_calving(adult, parents[i]) }
}

// Each female with a strength of 7 or more has a new calf, and nobody else has one.
pub spec fn is_after_calving(was: Adult, adult: Adult) -> Bool {
  adult.id == was.id
    and adult.strength == was.strength
    and (adult.calf is not none) == (was.id % 3 < 2 and was.strength >= 7)
}

pub spec fn yearlings(adults: [Adult]) -> [Adult] {
  adults.filter_map(mother => mother.calf.map(id => Adult {
    id,
    strength: max(mother.strength, 4),
  }))
}

pub spec fn births(parents: [Adult], turn: Turn) -> [Entry] {
  parents.filter_map(mother => mother.calf.map(id => Entry {
    turn,
    event: :birth,
    id,
    mother: mother.id,
  }))
}

// A herd's whole turn, once it has walked to `grass`. Calves arrive as the next turn begins.
pub spec fn has_had_its_turn(
  was: Herd,
  family: Herd,
  grass: Pasture,
  pools: Water,
  turn: Turn,
  next_turn: Turn,
) -> Bool {
  grazers = fed(was.adults, was.species, grass, turn, not can_drink(family.place, pools))
  entries = was.entries + departures(grazers, turn)
  if is_calving_time(was.species, next_turn) {
    has_calved(stayers(grazers), entries, family, next_turn)
  } else {
    family.adults == stayers(grazers) and family.entries == entries
  }
}

// Whether a page of the album counts these herds, as they are at the end of that year.
pub spec fn is_census_of(page: Census, herds: [Herd], year: Int) -> Bool {
  page.year == year
    and page.families.size == herds.size
    and every i, family in herds { is_tally_of(page.families[i], family, year) }
}

pub spec fn is_tally_of(tally: Tally, family: Herd, year: Int) -> Bool {
  new_year = 24 * (year - 1)
  tally.species == family.species
    and tally.adults == family.adults.size
    and tally.calves == family.adults.count(adult => adult.calf is not none)
    and tally.born
      == family.entries.count(entry => entry.event == :birth and entry.turn >= new_year)
    and tally.left
      == family.entries.count(entry => entry.event == :departure and entry.turn >= new_year)
    and tally.began + tally.born - tally.left == tally.adults + tally.calves
}
