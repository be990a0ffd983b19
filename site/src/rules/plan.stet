// What each band of a family is about to do. Its card says so, and the turn then carries it out.
import ./animal { Adult }
import ./band { Band, Tag }
import ./calendar { Turn }
import ./choice { Pastures }
import ./herd { Herd }
import ./pasture { Pasture, Richness }
import ./plain { Place }
import ./rulebook
import ./water { Water }

// `meals` is how many of the band's adults will eat their own grass, and `make_do_meals` is how
// many more will make do with leaves.
pub data Plan {
  band: Band,
  destination: Place,
  richness: Richness,
  meals: Size,
  make_do_meals: Size,
  is_thirsty: Bool,
}

// The bands choose in their order, and each counts only the grass that earlier ones will leave.
pub fn make(family: Herd, pastures: Pastures, water: Water) -> List<Plan> {
  claim rulebook.are_plans_for(result, family, pastures, water)
  claim can_be_carried_out(result, family, pastures)

  var plans = List<Plan>(), left: Pastures = copy pastures
  bands = family.bands()
  for at, band in bands {
    invariant plans.size == at
    invariant every i, plan in plans {
      plan.band == bands[i] and rulebook.is_plan(plan, plans[..i], pastures, water)
    }

    // `left` has lost just the meals that are in the plans so far.
    invariant rulebook.is_left_by(plans, family.species, pastures, left)
    invariant if family.species != :zebra {
      every plan in plans { plan.make_do_meals == 0 }
    }

    destination = choice.choose(band, left, water)
    prospect = choice.prospect_at(destination, left, water)
    prove if family.species != :zebra { rulebook.make_do_meals_taken(plans, destination) == 0 }
    prove left[destination].make_do_meals_for(family.species)
      == rulebook.make_do_meals_in(pastures[destination], family.species)
        - rulebook.make_do_meals_taken(plans, destination)
    plans.push(Plan {
      band,
      destination,
      richness: prospect.grass.richness(),
      meals: band.meals_on(prospect.grass),
      make_do_meals: band.make_do_meals_on(prospect.grass),
      is_thirsty: prospect.is_too_far_from_water(),
    })

    set_aside_meals(edit left[destination], band)
  }

  prove plans.map(plan => plan.band) == bands
  plans
}

// The grass that will be left once a family has done as it plans.
pub fn left_by(family: Herd, pastures: Pastures, water: Water) -> Pastures {
  claim rulebook.is_left_by(make(family, pastures, water), family.species, pastures, result)

  var left: Pastures = copy pastures
  plans = make(family, pastures, water)
  for at, plan in plans {
    invariant rulebook.is_left_by(plans[..at], family.species, pastures, left)

    prove plan.meals == plan.band.meals_on(left[plan.destination])
    prove plan.make_do_meals == plan.band.make_do_meals_on(left[plan.destination])
    set_aside_meals(edit left[plan.destination], plan.band)
  }

  left
}

fn set_aside_meals(edit grass: Pasture, band: Band) {
  spec meals = band.meals_on(old grass)
  spec make_do_meals = band.make_do_meals_on(old grass)
  claim rulebook.has_lost_meals(old grass, grass, band.species, meals, make_do_meals)

  for _ in band.adults { _ = grass.feed(band.species) }
}

// Whether the plans are for different bands of this family, and the grass has just the meals that
// they count on.
pub spec fn can_be_carried_out(plans: [Plan], family: Herd, pastures: Pastures) -> Bool {
  every i, plan in plans {
    band = plan.band
    band.species == family.species
      and band.place == family.places[band.tag]
      and band.adults.size == rulebook.band_size(family.adults, band.tag)
      and rulebook.has_its_meals(plan, plans[..i], pastures)
      and every j in 0..i { plans[j].band.tag != band.tag }
  }
}

// Each band walks to its pasture, and eats from the grass that's really there.
pub fn carry_out(plans: [Plan], edit family: Herd, edit pastures: Pastures, turn: Turn) {
  proved require can_be_carried_out(plans, family, pastures)
  claim family.species == old family.species and family.entries == old family.entries
  claim if (old family).is_in_good_order() { family.is_in_good_order() }

  // Each band goes where its plan said, and just as many eat as it said.
  claim every plan in plans { family.places[plan.band.tag] == plan.destination }
  claim family.adults == rulebook.after_grazing(old family.adults, family.species, plans, turn)
  claim rulebook.is_left_by(plans, family.species, old pastures, pastures)

  spec was = family
  spec before = pastures
  for at, plan in plans {
    invariant family.species == was.species and family.entries == was.entries
    invariant if was.is_in_good_order() { family.is_in_good_order() }
    invariant family.adults.size == was.adults.size

    // The earlier bands have walked and eaten, and the later ones haven't.
    invariant every i, other in plans {
      family.places[other.band.tag] == if i < at { other.destination } else { other.band.place }
    }

    invariant every i, adult in family.adults {
      adult == rulebook.adult_after_grazing(was.adults, i, was.species, plans[..at], turn)
    }

    invariant rulebook.is_left_by(plans[..at], was.species, before, pastures)

    prove every i, adult in family.adults { adult.band == was.adults[i].band }
    proof same_tags_same_bands(family.adults, was.adults)
    prove rulebook.meals(
      pastures[plan.destination],
      was.species,
      rulebook.band_size(family.adults, plan.band.tag),
    ) == plan.meals

    family.walk_to(plan.band.tag, plan.destination)
    family.graze(plan.band.tag, edit pastures[plan.destination], turn, plan.is_thirsty)
  }
}

pub proof fn same_tags_same_bands(one: [Adult], other: [Adult]) {
  require one.size == other.size and every i, adult in one { adult.band == other[i].band }
  claim every tag: Tag {
    rulebook.band_size(one, tag) == rulebook.band_size(other, tag)
  }

  claim every i in 0..one.size {
    rulebook.elders_in_band(one, i) == rulebook.elders_in_band(other, i)
  }
}
