// What a turn has to do, said a second time so that claims can hold the game to it. It never runs.
//
// It has its own copy of every figure, and shares only the map with the game, so that no one slip
// can change both. To rebalance the game, change the figure here too.
import ./animal { Adult, Strength }
import ./band { Band, Tag }
import ./calendar { Turn }
import ./census { Census, Tally }
import ./choice { Pastures }
import ./herd { Herd }
import ./pasture { Pasture, Richness }
import ./plain { Place }
import ./plan { Plan }
import ./register { Entry }
import ./species { Species }
import ./water { Water }

// A pasture's figures, free of the limits on a real one.
pub spec data Sward { tall: Int, stubble: Int, leafy: Int, lawn: Int, shoots: Int, moisture: Int }

pub spec fn sward_of(grass: Pasture) -> Sward {
  Sward {
    tall: grass.tall,
    stubble: grass.stubble,
    leafy: grass.leafy,
    lawn: grass.lawn,
    shoots: grass.shoots,
    moisture: grass.moisture,
  }
}

pub spec fn richness(moisture: Int) -> Richness {
  if moisture == 0 { :dry } else if moisture <= 4 { :green } else { :lush }
}

// The whole meals that a pasture has for one family.
pub spec fn meals_in(grass: Pasture, kind: Species) -> Int {
  match kind {
    :zebra => grass.tall / 3
    :wildebeest => grass.leafy / 2
    :gazelle => grass.shoots / 2
  }
}

// How many of so many adults get a whole meal.
pub spec fn meals(grass: Pasture, kind: Species, adults: Int) -> Int {
  min(adults, meals_in(grass, kind))
}

// Only a zebra can make do, and it takes three leafy tufts.
pub spec fn make_do_meals_in(grass: Pasture, kind: Species) -> Int {
  if kind == :zebra { grass.leafy / 3 } else { 0 }
}

// What's left once one family has had so many meals of its own grass, and made do so many times.
pub spec fn grazed(grass: Sward, kind: Species, meals: Int, make_do_meals: Int) -> Sward {
  match kind {
    :zebra => Sward {
      ..grass,
      tall: grass.tall - 3 * meals,
      leafy: grass.leafy - 3 * make_do_meals,
      stubble: grass.stubble + 3 * meals + 3 * make_do_meals,
    }
    :wildebeest => Sward { ..grass, leafy: grass.leafy - 2 * meals, lawn: grass.lawn + 2 * meals }
    :gazelle => Sward { ..grass, shoots: grass.shoots - 2 * meals, lawn: grass.lawn + 2 * meals }
  }
}

// Whether a pasture has lost so many of one family's meals, and nothing else.
pub spec fn has_lost_meals(
  was: Pasture,
  grass: Pasture,
  kind: Species,
  meals: Int,
  make_do_meals: Int,
) -> Bool {
  sward_of(grass) == grazed(sward_of(was), kind, meals, make_do_meals)
}

// The ground gets wetter or drier first, and then the grass grows by what it has become.
pub spec fn grown(grass: Sward, is_raining: Bool) -> Sward {
  opaque

  moisture = if is_raining { min(grass.moisture + 3, 8) } else { max(grass.moisture - 1, 0) }
  ground = richness(moisture)
  Sward {
    tall: grass.tall + aged(grass.leafy, ground),
    stubble: grass.stubble - regrown(grass.stubble, ground),
    leafy: grass.leafy
      - aged(grass.leafy, ground)
      + regrown(grass.stubble, ground)
      + aged(grass.shoots, ground),
    lawn: grass.lawn - regrown(grass.lawn, ground),
    shoots: grass.shoots - aged(grass.shoots, ground) + regrown(grass.lawn, ground),
    moisture,
  }
}

// A tenth, a half or seven tenths, rounded up.
spec fn regrown(tufts: Int, ground: Richness) -> Int {
  match ground {
    :dry => (tufts + 9) / 10
    :green => (tufts + 1) / 2
    :lush => (7 * tufts + 9) / 10
  }
}

// A fifth or a tenth, rounded up.
spec fn aged(tufts: Int, ground: Richness) -> Int {
  if ground == :dry { (tufts + 4) / 5 } else { (tufts + 9) / 10 }
}

// Zebras calve as March begins, wildebeest as May does, and gazelles as November does.
spec fn calving_month(kind: Species) -> Int {
  match kind {
    :zebra => 3
    :wildebeest => 5
    :gazelle => 11
  }
}

spec fn month(turn: Turn) -> Int { turn % 24 / 2 + 1 }

pub spec fn is_calving_time(kind: Species, turn: Turn) -> Bool {
  month(turn) == calving_month(kind) and turn % 2 == 0
}

pub spec fn is_nursing_time(kind: Species, turn: Turn) -> Bool {
  month(turn) == calving_month(kind) or month(turn) == calving_month(kind) + 1
}

// A band can drink if it's on the bank of an open pool, or next to one.
pub spec fn can_drink(place: Place, pools: Water) -> Bool {
  pools.open.any(point => point.banks.any(bank => plain.is_nearby(place, bank)))
}

// The steps to the nearest bank of an open pool. With none open, no pasture is better than another.
pub spec fn walk(place: Place, pools: Water) -> Int {
  pools.open.map(point => steps_to(place, point.banks)).min() else 0
}

spec fn steps_to(place: Place, banks: [Place; 3]) -> Int {
  min(
    plain.steps_between(place, banks[0]),
    min(plain.steps_between(place, banks[1]), plain.steps_between(place, banks[2])),
  )
}

pub spec fn band_size(adults: [Adult], tag: Tag) -> Int { adults.count(adult => adult.band == tag) }

// How many of its own band are older than the adult at this position.
pub spec fn elders_in_band(adults: [Adult], at: Int) -> Int {
  require 0 <= at < adults.size

  band_size(adults[..at], adults[at].band)
}

// Where a band's eldest adult stands in its family.
pub spec fn seniority(adults: [Adult], tag: Tag) -> Int {
  adults.find_where(adult => adult.band == tag) else adults.size
}

// Whether these are all of a family's bands, each once, in the order of their eldest adults.
pub spec fn are_bands_of(bands: [Band], family: Herd) -> Bool {
  are_in_order(bands, family)
    and every adult in family.adults { bands.any(band => band.tag == adult.band) }
}

pub spec fn are_in_order(bands: [Band], family: Herd) -> Bool {
  every i, band in bands {
    band.species == family.species
      and band.place == family.places[band.tag]
      and band.adults == family.adults.filter(adult => adult.band == band.tag)
      and every j in 0..i {
        seniority(family.adults, bands[j].tag) < seniority(family.adults, band.tag)
      }
  }
}

// The meals of their own grass that these bands eat on one pasture.
pub spec fn meals_taken(plans: [Plan], place: Place) -> Int {
  plans.sum(plan => if plan.destination == place { Int(plan.meals) } else { 0 })
}

// The make-do meals that these bands eat on one pasture.
pub spec fn make_do_meals_taken(plans: [Plan], place: Place) -> Int {
  plans.sum(plan => if plan.destination == place { Int(plan.make_do_meals) } else { 0 })
}

// What's left of the grass at `place` once one family has done as it plans.
pub spec fn grazed_by(plans: [Plan], kind: Species, grass: Sward, place: Place) -> Sward {
  grazed(grass, kind, meals_taken(plans, place), make_do_meals_taken(plans, place))
}

// Whether each pasture has lost the meals that are in one family's plans, and nothing else.
pub spec fn is_left_by(plans: [Plan], kind: Species, before: Pastures, left: Pastures) -> Bool {
  every place: Place {
    sward_of(left[place]) == grazed_by(plans, kind, sward_of(before[place]), place)
  }
}

// The meals that a pasture still has for a band, once the earlier bands of its family have eaten.
pub spec fn meals_left(band: Band, earlier: [Plan], pastures: Pastures, place: Place) -> Int {
  meals_in(pastures[place], band.species) - meals_taken(earlier, place)
}

pub spec fn make_do_meals_left(
  band: Band,
  earlier: [Plan],
  pastures: Pastures,
  place: Place,
) -> Int {
  make_do_meals_in(pastures[place], band.species) - make_do_meals_taken(earlier, place)
}

// A meal that only some of the adults would get is worth that share of a meal for all.
pub spec fn appeal(band: Band, meals_there: Int, moisture: Int, steps: Int) -> Int {
  worth = match richness(moisture) {
    :dry => 50
    :green => 75
    :lush => 100
  }

  min(band.adults.size, meals_there) * worth / band.adults.size - 40 * steps
}

// Whether the band can reach `chosen` in a turn, and can reach nowhere with more appeal.
pub spec fn is_best_nearby(
  chosen: Place,
  band: Band,
  earlier: [Plan],
  pastures: Pastures,
  pools: Water,
) -> Bool {
  meals_there = meals_left(band, earlier, pastures, chosen)
  best = appeal(band, meals_there, pastures[chosen].moisture, walk(chosen, pools))
  plain.is_nearby(band.place, chosen) and every other: Place {
    if plain.is_nearby(band.place, other) {
      other_meals = meals_left(band, earlier, pastures, other)
      appeal(band, other_meals, pastures[other].moisture, walk(other, pools)) <= best
    }
  }
}

// Whether a plan counts on just the meals that are left where it's going. As many as can will eat
// their own grass, and as many of the rest as can will make do.
pub spec fn has_its_meals(plan: Plan, earlier: [Plan], pastures: Pastures) -> Bool {
  (band, place) = (plan.band, plan.destination)
  hungry = band.adults.size - plan.meals
  plan.richness == richness(pastures[place].moisture)
    and plan.meals == min(band.adults.size, meals_left(band, earlier, pastures, place))
    and plan.make_do_meals == min(hungry, make_do_meals_left(band, earlier, pastures, place))
}

// Whether this is all that a band has to do, after those plans of the earlier bands of its family.
pub spec fn is_plan(plan: Plan, earlier: [Plan], pastures: Pastures, pools: Water) -> Bool {
  is_best_nearby(plan.destination, plan.band, earlier, pastures, pools)
    and has_its_meals(plan, earlier, pastures)
    and plan.is_thirsty != can_drink(plan.destination, pools)
}

// Whether these are a family's plans, if it has this grass to count on.
pub spec fn are_plans_for(plans: [Plan], family: Herd, grass: Pastures, pools: Water) -> Bool {
  are_bands_of(plans.map(plan => plan.band), family)
    and every i, plan in plans { is_plan(plan, plans[..i], grass, pools) }
}

// Whether this is the grass that a family has to count on. Wildebeest have first call on the
// leaves, so zebras have only what their plans leave. No other two families want the same tufts.
pub spec fn is_grass_for(
  kind: Species,
  grass: Pastures,
  wildebeest: [Plan],
  pastures: Pastures,
) -> Bool {
  if kind == :zebra {
    is_left_by(wildebeest, :wildebeest, pastures, grass)
  } else {
    grass == pastures
  }
}

// How many adults these plans take to graze where they can't drink.
pub spec fn out_of_reach(plans: [Plan], pools: Water) -> Int {
  plans.sum(plan => if can_drink(plan.destination, pools) { 0 } else { plan.band.adults.size })
}

// What an adult's meal is as good as, when so many of its band have eaten before it.
pub spec fn meal_after(elders: Int, meals: Int, make_do_meals: Int, ground: Richness) -> Richness? {
  if elders < meals { return ground }
  if elders >= meals + make_do_meals { return none }
  if ground == :lush { Richness.green } else { Richness.dry }
}

// The meal is none if nothing was left.
pub spec fn strength_after(
  adult: Adult,
  meal: Richness?,
  is_nursing_time: Bool,
  is_thirsty: Bool,
) -> Strength {
  is_nursing = is_nursing_time and adult.calf is not none
  gain = match meal {
    some(:lush) => if is_nursing { 1 } else { 2 }
    some(:green) => if is_nursing { -1 } else { 1 }
    some(:dry) => if is_nursing { -2 } else { -1 }
    none => if is_nursing { -3 } else { -2 }
  }

  min(max(adult.strength + gain - (if is_thirsty { 3 } else { 0 }), 0), 12)
}

// The adults after grazing, where those at the front of each band eat first.
pub spec fn after_grazing(adults: [Adult], kind: Species, plans: [Plan], turn: Turn) -> [Adult] {
  claim result.size == adults.size

  range_list(0, adults.size).map(i => adult_after_grazing(adults, i, kind, plans, turn))
}

// An adult is as it was until its band has a plan.
pub spec fn adult_after_grazing(
  adults: [Adult],
  at: Int,
  kind: Species,
  plans: [Plan],
  turn: Turn,
) -> Adult {
  require 0 <= at < adults.size

  plan = plans.first_where(plan => plan.band.tag == adults[at].band) else return adults[at]
  meal = meal_after(elders_in_band(adults, at), plan.meals, plan.make_do_meals, plan.richness)
  strength = strength_after(adults[at], meal, is_nursing_time(kind, turn), plan.is_thirsty)
  Adult { ..adults[at], strength }
}

// The one who leaves a band is its furthest back with no strength, and never a family's elder.
pub spec fn leaver(adults: [Adult], tag: Tag) -> Int? {
  adults.find_last_where(adult => adult.band == tag and adult.strength == 0 and adult.id > 2)
}

pub spec fn stayers(adults: [Adult], tag: Tag) -> [Adult] {
  at = leaver(adults, tag) else return adults
  adults[..at] + adults[at + 1..]
}

pub spec fn departure_entries(adults: [Adult], tag: Tag, turn: Turn) -> [Entry] {
  at = leaver(adults, tag) else return []
  own = Entry { turn, event: :departure, id: adults[at].id }
  calf = adults[at].calf else return [own]
  [own, Entry { turn, event: :departure, id: calf, mother: adults[at].id }]
}

// Each of the three bands that a family may have loses its own leaver.
pub spec fn all_stayers(adults: [Adult]) -> [Adult] { stayers(stayers(stayers(adults, 0), 1), 2) }

pub spec fn all_departure_entries(adults: [Adult], turn: Turn) -> [Entry] {
  departure_entries(adults, 0, turn)
    + departure_entries(stayers(adults, 0), 1, turn)
    + departure_entries(stayers(stayers(adults, 0), 1), 2, turn)
}

// Whether `family` is what a calving makes of these adults and this register.
pub spec fn has_calved(adults: [Adult], entries: [Entry], family: Herd, turn: Turn) -> Bool {
  if family.adults.size < adults.size { return false }
  parents = family.adults[..adults.size]
  family.adults == parents + yearlings(adults)
    and family.entries == entries + birth_entries(parents, turn)
    and every i, adult in adults { is_after_calving(adult, parents[i]) }
}

// Each female with a strength of 7 or more has a new calf, and nobody else has one.
pub spec fn is_after_calving(was: Adult, adult: Adult) -> Bool {
  adult.id == was.id
    and adult.strength == was.strength
    and adult.band == was.band
    and (adult.calf is not none) == (was.id % 3 < 2 and was.strength >= 7)
}

pub spec fn yearlings(adults: [Adult]) -> [Adult] {
  adults.filter_map(mother => mother.calf.map(id => Adult {
    id,
    strength: max(mother.strength, 4),
    band: mother.band,
  }))
}

pub spec fn birth_entries(parents: [Adult], turn: Turn) -> [Entry] {
  parents.filter_map(mother => mother.calf.map(id => Entry {
    turn,
    event: :birth,
    id,
    mother: mother.id,
  }))
}

// A family's turn, in which each band follows its plan. Calves arrive as the next turn begins.
pub spec fn has_had_its_turn(
  was: Herd,
  family: Herd,
  plans: [Plan],
  turn: Turn,
  next_turn: Turn,
) -> Bool {
  grazers = after_grazing(was.adults, was.species, plans, turn)
  entries = was.entries + all_departure_entries(grazers, turn)
  (every plan in plans { family.places[plan.band.tag] == plan.destination })
    and if is_calving_time(was.species, next_turn) {
      has_calved(all_stayers(grazers), entries, family, next_turn)
    } else {
      family.adults == all_stayers(grazers) and family.entries == entries
    }
}

// Whether a later band could join an earlier one.
pub spec fn can_join(family: Herd, host: Tag, guest: Tag) -> Bool {
  seniority(family.adults, host) < seniority(family.adults, guest) < family.adults.size
    and family.places[host] == family.places[guest]
    and band_size(family.adults, host) + band_size(family.adults, guest) <= 12
}

// The first band is tried with the second, then with the third, and then the second with the third.
pub spec fn is_first_to_join(family: Herd, host: Tag, guest: Tag) -> Bool {
  can_join(family, host, guest) and every one: Tag {
    every other: Tag {
      if can_join(family, one, other) {
        seniority(family.adults, host) <= seniority(family.adults, one)
          and seniority(family.adults, guest) <= seniority(family.adults, other)
      }
    }
  }
}

pub spec fn merged(adults: [Adult], host: Tag, guest: Tag) -> [Adult] {
  adults.map(adult => if adult.band == guest { Adult { ..adult, band: host } } else { adult })
}

pub spec fn has_joined(was: Herd, family: Herd) -> Bool {
  family.entries == was.entries
    and family.places == was.places
    and if every host: Tag {
      every guest: Tag { not can_join(was, host, guest) }
    } {
      family.adults == was.adults
    } else {
      any host: Tag {
        any guest: Tag {
          is_first_to_join(was, host, guest) and family.adults == merged(was.adults, host, guest)
        }
      }
    }
}

// Whether no band has more adults than this one, and none before it has as many.
pub spec fn is_largest(adults: [Adult], tag: Tag) -> Bool {
  every other: Tag {
    lead = band_size(adults, tag) - band_size(adults, other)
    lead > 0 or (lead == 0 and seniority(adults, tag) <= seniority(adults, other))
  }
}

// By age, the 2nd, 4th, 6th and so on of a band go to the new one.
pub spec fn halved(adults: [Adult], tag: Tag, new_tag: Tag) -> [Adult] {
  claim result.size == adults.size

  range_list(0, adults.size).map(i => {
    does_go = adults[i].band == tag and elders_in_band(adults, i) % 2 == 1
    if does_go { Adult { ..adults[i], band: new_tag } } else { adults[i] }
  })
}

pub spec fn has_split(was: Herd, family: Herd) -> Bool {
  has_room = any tag: Tag { band_size(was.adults, tag) == 0 }
  has_large_band = any tag: Tag { band_size(was.adults, tag) >= 16 }
  family.entries == was.entries
    and if has_room and has_large_band {
      any tag: Tag {
        any new_tag: Tag {
          is_largest(was.adults, tag)
            and band_size(was.adults, new_tag) == 0
            and family.adults == halved(was.adults, tag, new_tag)
            and every other: Tag {
              family.places[other] == was.places[if other == new_tag { tag } else { other }]
            }
        }
      }
    } else {
      family.adults == was.adults and family.places == was.places
    }
}

pub spec fn has_regrouped(was: Herd, family: Herd) -> Bool {
  any joined: Herd { has_joined(was, joined) and has_split(joined, family) }
}

// Whether a page of the album counts these herds, as they are at the end of that year.
pub spec fn is_census_of(page: Census, herds: [Herd], year: Int) -> Bool {
  page.year == year
    and page.families.size == herds.size
    and every i, family in herds { is_tally_of(page.families[i], family, year) }
}

pub spec fn is_tally_of(tally: Tally, family: Herd, year: Int) -> Bool {
  new_year = 24 * (year - 1)
  tally.species == family.species
    and tally.adults == family.adults.size
    and tally.calves == family.adults.count(adult => adult.calf is not none)
    and tally.born
      == family.entries.count(entry => entry.event == :birth and entry.turn >= new_year)
    and tally.left
      == family.entries.count(entry => entry.event == :departure and entry.turn >= new_year)
    and tally.began + tally.born - tally.left == tally.adults + tally.calves
}
