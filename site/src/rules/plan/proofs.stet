// What the proofs of plan.stet need. None of it runs.
part of plan

// Whether the plans are for different bands of this family, and the grass has just the meals that
// they count on.
pub spec fn can_be_carried_out(plans: [Plan], family: Herd, pastures: Pastures) -> Bool {
  every i, plan in plans {
    band = plan.band
    band.species == family.species
      and band.place == family.places[band.tag]
      and band.adults.size == rulebook.band_size(family.adults, band.tag)
      and rulebook.has_its_meals(plan, plans[..i], pastures)
      and every j in 0..i { plans[j].band.tag != band.tag }
  }
}

// Whether these are the plans of the first so many bands.
spec fn are_plans_so_far(plans: [Plan], bands: [Band], pastures: Pastures, water: Water) -> Bool {
  plans.size <= bands.size and every i, plan in plans {
    plan.band == bands[i]
      and rulebook.is_plan(plan, plans[..i], pastures, water)
      and (plan.band.species == :zebra or plan.make_do_meals == 0)
  }
}

// Planning on the grass that earlier bands leave is the same as allowing for their plans.
proof fn is_plan_after_the_others(
  next: Plan,
  earlier: [Plan],
  pastures: Pastures,
  left: Pastures,
  water: Water,
) {
  require rulebook.is_plan(next, [], left, water)
  require rulebook.is_left_by(earlier, next.band.species, pastures, left)
  require next.band.species == :zebra or every plan in earlier { plan.make_do_meals == 0 }
  claim rulebook.is_plan(next, earlier, pastures, water)
}

// Whether the bands of the first so many plans have walked, and the rest haven't.
spec fn have_walked(family: Herd, plans: [Plan], done: Int) -> Bool {
  every i, plan in plans {
    family.places[plan.band.tag] == if i < done { plan.destination } else { plan.band.place }
  }
}

// Whether the bands that have these plans have eaten, and the rest haven't.
spec fn have_eaten(was: Herd, family: Herd, plans: [Plan], turn: Turn) -> Bool {
  family.adults.size == was.adults.size and every i, adult in family.adults {
    adult == rulebook.adult_after_grazing(was.adults, i, was.species, plans, turn)
  }
}

// Adults who wear the same tags make up bands of the same sizes, in the same order.
pub proof fn same_tags_same_bands(one: [Adult], other: [Adult]) {
  require one.size == other.size and every i, adult in one { adult.band == other[i].band }
  claim every tag: Tag {
    rulebook.band_size(one, tag) == rulebook.band_size(other, tag)
  }

  claim every i in 0..one.size {
    rulebook.elders_in_band(one, i) == rulebook.elders_in_band(other, i)
  }
}
