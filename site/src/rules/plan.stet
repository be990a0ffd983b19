// What each band of a family is about to do. Its card says so, and the turn then carries it out.
import ./band { Band }
import ./calendar { Turn }
import ./choice { Pastures }
import ./herd { Herd }
import ./pasture { Pasture, Richness }
import ./plain { Place }
import ./rulebook
import ./water { Water }

// `fed` is how many of the band's adults will get a meal.
pub data Plan { band: Band, destination: Place, richness: Richness, fed: Size, is_thirsty: Bool }

// The bands choose in their order, and each counts only the grass that earlier ones will leave.
pub fn make(family: Herd, pastures: Pastures, water: Water) -> List<Plan> {
  claim rulebook.are_plans_for(result, family, pastures, water)

  var plans = List<Plan>(), left: Pastures = copy pastures
  for band in family.bands() {
    destination = choice.choose(band, left, water)
    prospect = choice.prospect_at(destination, left, water)
    plans.push(Plan {
      band: band,
      destination,
      richness: prospect.grass.richness(),
      fed: band.fed_by(prospect.grass),
      is_thirsty: prospect.is_too_far_from_water(),
    })

    set_aside_meals(edit left[destination], band)
  }

  plans
}

fn set_aside_meals(edit grass: Pasture, band: Band) {
  claim grass.moisture == old grass.moisture
  claim grass.meals_for(band.species)
    == (old grass).meals_for(band.species) - band.fed_by(old grass)

  for _ in band.adults { _ = grass.serve(band.species) }
}

// Each band walks to its pasture, and eats from the grass that's really there.
pub fn carry_out(plans: [Plan], edit family: Herd, edit pastures: Pastures, turn: Turn) {
  for plan in plans {
    family.walk_to(plan.band.tag, plan.destination)
    family.graze(plan.band.tag, edit pastures[plan.destination], turn, plan.is_thirsty)
  }
}
