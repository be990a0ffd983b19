// What must never happen to a herd, which guards against a slip in the rulebook itself. Each lemma
// requires only what reserve.stet claims of the plans, of the herd that `was` and of the `family`
// that it became.
import ./animal { Adult }
import ./band { Band, Tag }
import ./calendar { Turn }
import ./choice { Pastures }
import ./herd { Herd, records_leaving }
import ./plain { Place }
import ./plan { Plan }
import ./rulebook { band_size, stayers }
import ./water { Water }

// One herd's turn, with all that went into it. `settled` is the herd before any join or split, and
// `grass` is as much of `pastures` as it could count on, given the `wildebeest`'s plans.
pub spec data Passage {
  was: Herd,
  settled: Herd,
  family: Herd,
  plans: [Plan],
  pastures: Pastures,
  wildebeest: [Plan],
  grass: Pastures,
  pools: Water,
  turn: Turn,
  next_turn: Turn,
}

spec fn Passage.is_by_the_book(self) -> Bool {
  rulebook.is_grass_for(@was.species, @grass, @wildebeest, @pastures)
    and rulebook.are_plans_for(@plans, @was, @grass, @pools)
    and rulebook.has_had_its_turn(@was, @settled, @plans, @turn, @next_turn)
    and rulebook.has_regrouped(@settled, @family)
}

spec fn Passage.grazers(self) -> [Adult] {
  rulebook.after_grazing(@was.adults, @was.species, @plans, @turn)
}

spec fn Passage.keeps(self, adult: Adult) -> Bool {
  @family.adults.any(stayer => stayer.id == adult.id)
}

// A calf is a part of its mother's record, so it's in just her band too.
pub proof fn every_adult_is_in_exactly_one_band(bands: [Band], family: Herd) {
  require rulebook.are_bands_of(bands, family)
  claim every adult in family.adults { bands.any(band => band.adults.has(adult)) }
  claim every i, band in bands {
    every adult in band.adults {
      family.adults.has(adult) and every j, other in bands { j == i or not other.adults.has(adult) }
    }
  }
}

// Joining and splitting move nobody to another pasture, and change nothing but who is in which
// band.
pub proof fn regrouping_changes_only_the_bands(was: Herd, family: Herd) {
  require rulebook.has_regrouped(was, family)
  claim is_only_regrouped(was, family)

  prove every joined: Herd {
    if rulebook.has_joined(was, joined) { is_only_regrouped(was, joined) }
  }

  prove every joined: Herd {
    if rulebook.has_split(joined, family) { is_only_regrouped(joined, family) }
  }
}

pub spec fn is_only_regrouped(was: Herd, family: Herd) -> Bool {
  family.entries == was.entries
    and family.adults.size == was.adults.size
    and every i, adult in family.adults {
      earlier = was.adults[i]
      adult.id == earlier.id
        and adult.strength == earlier.strength
        and adult.calf == earlier.calf
        and family.places[adult.band] == was.places[earlier.band]
    }
}

// Between them, a family's bands never eat more meals on a pasture than it has.
pub proof fn no_meal_is_eaten_twice(step: Passage, place: Place) {
  require step.is_by_the_book()
  claim rulebook.meals_taken(step.plans, place)
    <= rulebook.meals_in(step.pastures[place], step.was.species)

  prove every count in 0..=step.plans.size {
    rulebook.meals_taken(step.plans[..count], place)
      <= rulebook.meals_in(step.pastures[place], step.was.species)
  }
}

// Neither leaves nor what the wildebeest eat have any part in where a band goes, or in how many of
// it get their own grass.
pub proof fn bands_choose_by_their_own_grass(step: Passage) {
  require step.is_by_the_book()
  claim every i, it in step.plans {
    meals_there = rulebook.meals_left(it.band, step.plans[..i], step.pastures, it.destination)
    rulebook.is_best_nearby(it.destination, it.band, step.plans[..i], step.pastures, step.pools)
      and it.richness == rulebook.richness(step.pastures[it.destination].moisture)
      and it.meals == min(it.band.adults.size, meals_there)
  }
}

// A band has no more meals than mouths, and only zebras with no meal of tall grass left make do.
pub proof fn making_do_is_a_last_resort(step: Passage, at: Int) {
  require step.is_by_the_book() and 0 <= at < step.plans.size

  spec it = step.plans[at]
  spec eaten = rulebook.meals_taken(step.plans[..at], it.destination) + it.meals
  claim it.meals + it.make_do_meals <= it.band.adults.size
  claim if it.make_do_meals > 0 {
    step.was.species == :zebra and step.pastures[it.destination].tall - 3 * eaten < 3
  }
}

// Zebras who make do and wildebeest never eat more of a pasture's leaves between them than it has.
pub proof fn no_leaf_is_eaten_twice(zebras: Passage, place: Place) {
  require zebras.is_by_the_book() and zebras.was.species == :zebra

  spec spare = zebras.pastures[place].leafy - 2 * rulebook.meals_taken(zebras.wildebeest, place)
  claim 3 * rulebook.make_do_meals_taken(zebras.plans, place) <= spare

  prove every count in 0..=zebras.plans.size {
    rulebook.make_do_meals_taken(zebras.plans[..count], place) <= zebras.grass[place].leafy / 3
  }
}

// Whatever an adult eats, it ends no weaker than with no meal, and no stronger than with one meal
// of its own grass on the same pasture.
pub proof fn making_do_is_between_hunger_and_tall_grass(step: Passage, at: Int, it: Plan) {
  require step.is_by_the_book() and 0 <= at < step.was.adults.size
  require step.plans.has(it) and it.band.tag == step.was.adults[at].band

  spec adult = step.was.adults[at]
  spec is_nursing_time = rulebook.is_nursing_time(step.was.species, step.turn)
  spec ground = step.pastures[it.destination].richness()
  claim rulebook.strength_after(adult, none, is_nursing_time, it.is_thirsty)
    <= step.grazers()[at].strength
    <= rulebook.strength_after(adult, ground, is_nursing_time, it.is_thirsty)
}

// An adult is either still there, or written down as leaving on this turn along with any calf.
pub proof fn nobody_vanishes(step: Passage, at: Int) {
  require step.is_by_the_book() and 0 <= at < step.was.adults.size

  spec adult = step.was.adults[at]
  claim step.keeps(adult) or records_leaving(step.family.entries, adult, step.turn)

  // The three eldest stay, and so does anyone who had more than half of their strength.
  claim if adult.id < 3 or adult.strength > 6 { step.keeps(adult) }

  spec grazer = step.grazers()[at]
  spec left = rulebook.all_stayers(step.grazers())
  regrouping_changes_only_the_bands(step.settled, step.family)
  only_the_weak_leave(step.grazers(), step.turn)
  prove grazer.id == adult.id
    and grazer.calf == adult.calf
    and grazer.strength >= adult.strength - 6
  if left.find(grazer) is some(position) {
    prove step.settled.adults[position].id == adult.id
  } else {
    prove records_leaving(step.settled.entries, grazer, step.turn)
  }
}

pub proof fn a_band_loses_one_adult_at_most_and_no_entry_is_lost(step: Passage, tag: Tag) {
  require step.is_by_the_book()
  claim band_size(step.settled.adults, tag) >= band_size(step.was.adults, tag) - 1
  claim step.family.entries.starts_with(step.was.entries)

  spec left = rulebook.all_stayers(step.grazers())
  only_the_weak_leave(step.grazers(), step.turn)
  plan.same_tags_same_bands(step.grazers(), step.was.adults)
  plan.same_tags_same_bands(step.settled.adults[..left.size], left)
}

// Between calvings, no calf is lost, gained or swapped by an adult who stays.
pub proof fn calves_keep_their_mothers(step: Passage) {
  require step.is_by_the_book() and not rulebook.is_calving_time(step.was.species, step.next_turn)
  claim every adult in step.family.adults {
    step.was.adults.any(earlier => earlier.id == adult.id and earlier.calf == adult.calf)
  }

  regrouping_changes_only_the_bands(step.settled, step.family)
  only_the_weak_leave(step.grazers(), step.turn)
}

// On any grass but the richest, a nursing mother ends the turn weaker, if she had any strength.
pub proof fn mothers_need_lush_grass(step: Passage) {
  require step.is_by_the_book() and step.next_turn == step.turn + 1
  require rulebook.is_nursing_time(step.was.species, step.turn)
  claim every adult in step.family.adults {
    adult.calf is none
      or adult.strength == 0
      or step.pastures[step.family.places[adult.band]].richness() == :lush
      or step.was.adults.any(
        earlier => earlier.id == adult.id and earlier.strength > adult.strength
      )
  }

  regrouping_changes_only_the_bands(step.settled, step.family)
  only_the_weak_leave(step.grazers(), step.turn)
  prove every adult in step.was.adults { step.plans.any(it => it.band.tag == adult.band) }

  // A plan's richness is that of the pasture where its band ends the turn.
  prove every it in step.plans {
    it.richness == step.pastures[step.settled.places[it.band.tag]].richness()
  }

  prove every i, adult in step.grazers() {
    adult.id == step.was.adults[i].id
      and (adult.calf is none
        or adult.strength == 0
        or step.pastures[step.settled.places[adult.band]].richness() == :lush
        or step.was.adults[i].strength > adult.strength)
  }
}

proof fn only_the_weak_leave(adults: [Adult], turn: Turn) {
  spec left = rulebook.all_stayers(adults)
  claim every adult in left { adults.has(adult) }
  claim every tag: Tag { band_size(left, tag) >= band_size(adults, tag) - 1 }
  claim every adult in adults {
    left.has(adult)
      or (adult.is_leaving()
        and records_leaving(rulebook.all_departure_entries(adults, turn), adult, turn))
  }

  // The three bands lose their leavers one after another.
  one_leaves_a_band(adults, 0, turn)
  one_leaves_a_band(stayers(adults, 0), 1, turn)
  one_leaves_a_band(stayers(stayers(adults, 0), 1), 2, turn)
}

proof fn one_leaves_a_band(adults: [Adult], tag: Tag, turn: Turn) {
  spec left = stayers(adults, tag)
  claim every adult in left { adults.has(adult) }
  claim every other: Tag {
    band_size(left, other) >= band_size(adults, other) - (if other == tag { 1 } else { 0 })
  }

  claim every adult in adults {
    left.has(adult)
      or (adult.is_leaving()
        and records_leaving(rulebook.departure_entries(adults, tag, turn), adult, turn))
  }
}
