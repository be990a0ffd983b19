// The sentences in which the page tells the ranger how things stand.
import ./advice
import ./names
import ./rules/band { Regrouping }
import ./rules/calendar { Turn }
import ./rules/herd { Herd }
import ./rules/plain
import ./rules/plan { Plan }
import ./rules/reserve { Reserve }
import ./rules/species { Species }

// `is_trouble` marks something that the ranger may want to put right.
pub data Report { text: Text, is_trouble: Bool = false }

pub fn word_of_advice(now: Reserve) -> Text {
  price = now.water.next_to_close().map(point => " That will close {point.title}.") else ""
  match advice.advise(now) {
    :open_ahead(point) =>
      "The rain is heading for {point.title}. Click its pool to draw the zebras on.{price}"
    :open_for_thirst(point, kind) => "{capitalized(the_thirsty(now, kind))} are about to go thirsty. You could open {point.title}.{price}"
    :close_behind(point) =>
      "The rain has left {point.title} behind. Close it to move the stragglers on, thirsty or not."
    :warn_of_thirst(kinds) => {
      families = kinds.map(kind => the_thirsty(now, kind)).join(" and ")
      "There's water open for the rain, but {families} are about to go thirsty."
    }
    :carry_on =>
      "There's water open for the rain. See where each herd is bound, then take the next turn."
  }
}

fn the_thirsty(now: Reserve, kind: Species) -> Text {
  is_everyone = now.thirsty_count(kind) == now.herd(kind).adults.size
  if is_everyone { "the {kind.many}" } else { "some of the {kind.many}" }
}

fn capitalized(words: Str) -> Text { words[..1].upper_ascii() + words[1..] }

// A family that has split leaves its bands to speak for themselves.
pub fn on_herd(now: Reserve, family: Herd) -> List<Report> {
  plans = now.plans(family.species)
  var lines = if plans is [only] { on_band(only) } else { List<Report>() }
  lines.push(
    if family.species.is_nursing(now.turn) { nursing(family, plans) } else { calving(family) }
  )
  if leavers(family, now.turn) is some(line) { lines.push(line) }
  for change in family.regroupings { lines.push(regrouping(family.species, change)) }
  lines
}

pub fn on_band(plan: Plan) -> List<Report> {
  var lines: List<Report> = [next_meal(plan)]
  if plan.make_do_meals > 0 {
    verb = if plan.make_do_meals == 1 { "makes" } else { "make" }
    lines.push(Report { text: "{plan.make_do_meals} {verb} do with leafy grass." })
  }

  if plan.is_thirsty {
    lines.push(Report { text: "Too far from water.", is_trouble: true })
  }

  lines
}

fn next_meal(plan: Plan) -> Report {
  move = if plan.destination == plan.band.place {
    "Staying put"
  } else {
    "Going {plain.heading(plan.band.place, plan.destination)}"
  }

  food = "{plan.richness.name} {plan.band.species.food}"
  (meals, mouths) = (plan.meals, plan.band.adults.size)
  if meals == mouths {
    return Report { text: "{move}: {food} for all.", is_trouble: plan.richness == :dry }
  }

  if meals == 0 {
    return Report { text: "{move}: no {plan.band.species.food} to eat.", is_trouble: true }
  }

  Report { text: "{move}: {food} for {meals} of {mouths}.", is_trouble: true }
}

fn nursing(family: Herd, plans: [Plan]) -> Report {
  calves = family.calf_count()
  if calves == 0 { return Report { text: "No calves this year." } }
  weaning = calendar.month_of(family.species.calving + species.nursing_turns)
  Report {
    text: "{calves} newborn: mothers need lush grass until {weaning}.",
    is_trouble: plans.any(leaves_a_mother_short),
  }
}

fn leaves_a_mother_short(plan: Plan) -> Bool {
  lush_meals = if plan.richness == :lush { plan.meals } else { 0 }
  plan.band.adults[lush_meals..].any(adult => adult.calf is not none)
}

fn calving(family: Herd) -> Report {
  females = family.adults.count(adult => adult.is_female())
  month = calendar.month_of(family.species.calving)
  Report {
    text: "{herd.mothers_to_be(family.adults)} of {females} females fit to calve in {month}.",
  }
}

fn leavers(family: Herd, turn: Turn) -> Report? {
  text = match family.entries.filter(
    entry => entry.event == :departure and entry.turn == turn - 1
  ) {
    [] => return none
    [_] => "One has just left the reserve."
    [_, second] if second.mother is not none => "A mother and her calf have just left."
    gone => "{gone.size} have just left the reserve."
  }

  Report { text, is_trouble: true }
}

fn regrouping(kind: Species, change: Regrouping) -> Report {
  (leader, other, verb) = match change {
    :join(leader, other) => (leader, other, "joined")
    :split(leader, other) => (leader, other, "split from")
  }

  Report { text: "{names.of(kind, other)}'s band has just {verb} {names.of(kind, leader)}'s." }
}
