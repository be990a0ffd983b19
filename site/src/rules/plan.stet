// What each band of a family is about to do. Its card says so, and the turn then carries it out.
import ./animal { Adult }
import ./band { Band, Tag }
import ./calendar { Turn }
import ./choice { Pastures }
import ./herd { Herd }
import ./pasture { Pasture, Richness }
import ./plain { Place }
import ./rulebook
import ./water { Water }

part plan/proofs

// `meals` is how many of the band's adults will eat their own grass, and `make_do_meals` is how
// many more will make do with leaves.
pub data Plan {
  band: Band,
  destination: Place,
  richness: Richness,
  meals: Size,
  make_do_meals: Size,
  is_thirsty: Bool,
}

// The bands choose in their order, and each counts only the grass that earlier ones will leave.
pub fn make(family: Herd, pastures: Pastures, water: Water) -> List<Plan> {
  claim rulebook.are_plans_for(result, family, pastures, water)
  claim can_be_carried_out(result, family, pastures)

  var plans = List<Plan>(), left: Pastures = copy pastures
  bands = family.bands()
  for at, band in bands {
    invariant plans.size == at and are_plans_so_far(plans, bands, pastures, water)
    invariant rulebook.is_left_by(plans, family.species, pastures, left)

    next = plan_for(band, left, water)
    proof is_plan_after_the_others(next, plans, pastures, left, water)
    set_aside_meals(edit left[next.destination], band)
    plans.push(next)
  }

  prove plans.map(plan => plan.band) == bands
  plans
}

// What a band will do, if it has this grass to itself.
fn plan_for(band: Band, grass: Pastures, water: Water) -> Plan {
  claim result.band == band and rulebook.is_plan(result, [], grass, water)

  destination = choice.choose(band, grass, water)
  prospect = choice.prospect_at(destination, grass, water)
  Plan {
    band,
    destination,
    richness: prospect.grass.richness(),
    meals: band.meals_on(prospect.grass),
    make_do_meals: band.make_do_meals_on(prospect.grass),
    is_thirsty: prospect.is_too_far_from_water(),
  }
}

// The grass that will be left once a family has done as it plans.
pub fn left_by(family: Herd, pastures: Pastures, water: Water) -> Pastures {
  claim rulebook.is_left_by(make(family, pastures, water), family.species, pastures, result)

  var left: Pastures = copy pastures
  plans = make(family, pastures, water)
  for at, plan in plans {
    invariant rulebook.is_left_by(plans[..at], family.species, pastures, left)

    prove plan.meals == plan.band.meals_on(left[plan.destination])
    prove plan.make_do_meals == plan.band.make_do_meals_on(left[plan.destination])
    set_aside_meals(edit left[plan.destination], plan.band)
  }

  left
}

fn set_aside_meals(edit grass: Pasture, band: Band) {
  spec meals = band.meals_on(old grass)
  spec make_do_meals = band.make_do_meals_on(old grass)
  claim rulebook.has_lost_meals(old grass, grass, band.species, meals, make_do_meals)

  for _ in band.adults { _ = grass.feed(band.species) }
}

// Each band walks to its pasture, and eats from the grass that's really there.
pub fn carry_out(plans: [Plan], edit family: Herd, edit pastures: Pastures, turn: Turn) {
  proved require can_be_carried_out(plans, family, pastures)
  claim family.species == old family.species and family.entries == old family.entries
  claim if (old family).is_in_good_order() { family.is_in_good_order() }

  // Each band goes where its plan said, and just as many eat as it said.
  claim every plan in plans { family.places[plan.band.tag] == plan.destination }
  claim family.adults == rulebook.after_grazing(old family.adults, family.species, plans, turn)
  claim rulebook.is_left_by(plans, family.species, old pastures, pastures)

  spec was = family
  spec before = pastures
  for at, plan in plans {
    invariant family.species == was.species and family.entries == was.entries
    invariant if was.is_in_good_order() { family.is_in_good_order() }
    invariant have_walked(family, plans, at)
    invariant have_eaten(was, family, plans[..at], turn)
    invariant rulebook.is_left_by(plans[..at], was.species, before, pastures)

    prove every i, adult in family.adults { adult.band == was.adults[i].band }
    proof same_tags_same_bands(family.adults, was.adults)
    prove rulebook.meals(
      pastures[plan.destination],
      was.species,
      rulebook.band_size(family.adults, plan.band.tag),
    ) == plan.meals

    family.walk_to(plan.band.tag, plan.destination)
    family.graze(plan.band.tag, edit pastures[plan.destination], turn, plan.is_thirsty)
  }
}
