// The sentences in which the page tells the ranger how things stand.
import ./rules/calendar { Turn }
import ./rules/herd { Herd }
import ./rules/plain
import ./rules/plan { Plan }
import ./rules/register
import ./rules/reserve { Reserve }
import ./rules/species

// `is_trouble` marks something that the ranger may want to put right.
pub data Report { text: Text, is_trouble: Bool = false }

pub fn on_herd(now: Reserve, family: Herd) -> List<Report> {
  var lines = List<Report>()
  for plan in now.plans(family.species) {
    lines.push(next_meal(plan))
    if plan.is_thirsty {
      lines.push(Report { text: "Too far from water.", is_trouble: true })
    }
  }

  lines.push(
    if family.species.is_nursing(now.turn) { nursing(now, family) } else { calving(family) }
  )
  if departures(family, now.turn) is some(line) { lines.push(line) }
  lines
}

fn next_meal(plan: Plan) -> Report {
  move = if plan.destination == plan.band.place {
    "Staying put"
  } else {
    "Going {plain.heading(plan.band.place, plan.destination)}"
  }

  food = "{plan.richness.name} {plan.band.species.food}"
  (fed, mouths) = (plan.fed, plan.band.adults.size)
  if fed == mouths {
    return Report { text: "{move}: {food} for all.", is_trouble: plan.richness == :dry }
  }

  if fed == 0 {
    return Report { text: "{move}: no {plan.band.species.food} to eat.", is_trouble: true }
  }

  Report { text: "{move}: {food} for {fed} of {mouths}.", is_trouble: true }
}

fn nursing(now: Reserve, family: Herd) -> Report {
  calves = family.calf_count()
  if calves == 0 { return Report { text: "No calves this year." } }
  weaning = calendar.month_of(family.species.calving + species.nursing_turns)
  Report {
    text: "{calves} newborn: mothers need lush grass until {weaning}.",
    is_trouble: now.plans(family.species).any(leaves_a_mother_short),
  }
}

fn leaves_a_mother_short(plan: Plan) -> Bool {
  lush_meals = if plan.richness == :lush { plan.fed } else { 0 }
  plan.band.adults[lush_meals..].any(adult => adult.calf is not none)
}

fn calving(family: Herd) -> Report {
  females = family.adults.count(adult => adult.is_female())
  month = calendar.month_of(family.species.calving)
  Report {
    text: "{herd.mothers_to_be(family.adults)} of {females} females fit to calve in {month}.",
  }
}

fn departures(family: Herd, turn: Turn) -> Report? {
  match register.departures(family.entries.filter(entry => entry.turn == turn - 1)) {
    0 => none
    1 => Report { text: "One has just left the reserve.", is_trouble: true }
    else => Report { text: "A mother and her calf have just left.", is_trouble: true }
  }
}
