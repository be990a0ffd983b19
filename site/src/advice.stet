// An old ranger's rules of thumb. They keep the herds near the rain, and leave the finer timing to
// the player.
import ./rules/plain
import ./rules/plan { Plan }
import ./rules/reserve { Reserve }
import ./rules/rulebook
import ./rules/species { Species }
import ./rules/water { Water, WaterPoint }
import ./rules/weather

// A water point that's more than this many pastures from the rain has been left behind, unless the
// forecast has rain for it.
const furthest_from_rain = 2.2

pub type Advice =
  | open_ahead(WaterPoint)
  | open_for_thirst(WaterPoint, Species)
  | close_behind(WaterPoint)
  | warn_of_thirst(List<Species>)
  | carry_on

fn point_ahead(now: Reserve) -> WaterPoint { water.nearest_to(now.rain(turns_ahead: 1).center) }

fn is_left_behind(point: WaterPoint, now: Reserve) -> Bool {
  point != point_ahead(now)
    and point.spot().distance_to(now.rain().center) > furthest_from_rain
    and not is_rain_due(point, now)
}

fn is_rain_due(point: WaterPoint, now: Reserve) -> Bool {
  claim result or every turns_ahead in 1..=4 {
    every bank in point.banks { not now.rain(turns_ahead).falls_on(bank) }
  }

  for turns_ahead in 1..=weather.forecast_turns {
    if point.banks.any(bank => now.rain(turns_ahead).falls_on(bank)) { return true }
  }

  false
}

// A click can draw any band another way, and may close a pool too, so this tries it.
fn eases_thirst(point: WaterPoint, kind: Species, now: Reserve) -> Bool {
  var clicked = copy now
  clicked.toggle(point)
  clicked.thirsty_count(kind) < now.thirsty_count(kind)
}

pub fn advise(now: Reserve) -> Advice {
  claim match result {
    :open_ahead(point) => point == point_ahead(now) and not now.water.open.has(point)
    :open_for_thirst(point, kind) => not now.water.open.has(point) and now.thirsty_count(kind) > 0
    :close_behind(point) => now.water.open.has(point) and is_left_behind(point, now)
    :warn_of_thirst(kinds) => now.water.open.has(point_ahead(now)) and not kinds.is_empty()
    :carry_on => now.water.open.has(point_ahead(now))
  }

  // It never says that all is well while any band is about to graze out of reach of water.
  claim if result == :carry_on {
    every kind: Species {
      every plan in now.plans(kind) { rulebook.can_drink(plan.destination, now.water) }
    }
  }

  // A pool that's offered for a family's thirst, with whatever it closes, lets more of them drink.
  claim if result is :open_for_thirst(_, kind) {
    out_of_reach(after(now, result), kind) < out_of_reach(now, kind)
  }

  // It only warns if it has no such pool to offer.
  claim if result is :warn_of_thirst(_) {
    every kind: Species {
      every plan in now.plans(kind) { not has_help(plan, kind, now) }
    }
  }

  // No pool is said to be left behind while the forecast has rain for it.
  claim if result is :close_behind(point) {
    every turns_ahead in 1..=4 {
      every bank in point.banks { not now.rain(turns_ahead).falls_on(bank) }
    }
  }

  // Taking it never leaves the rain without water, and always brings the end of the advice nearer.
  claim if result.point() is some(point) {
    now.water.toggled(point).open.has(point_ahead(now))
      and clicks_left(now.water.toggled(point), now) < clicks_left(now.water, now)
  }

  ahead = point_ahead(now)
  if not now.water.open.has(ahead) { return :open_ahead(ahead) }

  // Taking the rain's own pump would only send the ranger back for it, and so round and round.
  can_spare_a_pump = now.water.next_to_close() != ahead
  for done, kind in Species.all {
    invariant every earlier in Species.all[..done] {
      every plan in now.plans(earlier) { not has_help(plan, earlier, now) }
    }

    for at, plan in now.plans(kind) {
      invariant every passed in now.plans(kind)[..at] { not has_help(passed, kind, now) }

      point = water.nearest_to(plain.center_of(plan.destination))
      is_open = now.water.open.has(point)
      if is_left_behind(point, now) {
        if is_open { return :close_behind(point) }
      } else if can_spare_a_pump and not is_open {
        if plan.is_thirsty and eases_thirst(point, kind, now) {
          return :open_for_thirst(point, kind)
        }
      }
    }
  }

  thirsty = Species.all.filter(kind => now.thirsty_count(kind) > 0)
  if thirsty.is_empty() { :carry_on } else { :warn_of_thirst(thirsty) }
}

spec fn out_of_reach(now: Reserve, kind: Species) -> Int {
  rulebook.out_of_reach(now.plans(kind), now.water)
}

// Whether a thirsty band's nearest pool would help, and opening it breaks none of the other rules.
spec fn has_help(plan: Plan, kind: Species, now: Reserve) -> Bool {
  point = water.nearest_to(plain.center_of(plan.destination))
  plan.is_thirsty
    and not now.water.open.has(point)
    and not is_left_behind(point, now)
    and now.water.next_to_close() != point_ahead(now)
    and out_of_reach(after(now, :open_for_thirst(point, kind)), kind) < out_of_reach(now, kind)
}

// The most advice that there can still be: open ahead, close behind, and then open for thirst.
spec fn clicks_left(water_now: Water, now: Reserve) -> Int {
  ahead = point_ahead(now)
  if not water_now.open.has(ahead) { return 3 }
  if water_now.open.any(point => is_left_behind(point, now)) { return 2 }
  if water_now.next_to_close() != ahead { 1 } else { 0 }
}

// The reserve once the ranger has clicked the pool that a piece of advice names, if it names one.
spec fn after(now: Reserve, advice: Advice) -> Reserve {
  point = advice.point() else return now
  var next = copy now
  next.toggle(point)
  next
}

pub proof fn it_ends_within_three_clicks(now: Reserve) {
  claim if advise(now) returns first {
    if advise(after(now, first)) returns second {
      if advise(after(after(now, first), second)) returns third {
        if advise(after(after(after(now, first), second), third)) returns last {
          last.point() is none
        }
      }
    }
  }
}

// The pool to click.
pub fn Advice.point(self) -> WaterPoint? {
  match self {
    :open_ahead(point) | :open_for_thirst(point, _) | :close_behind(point) => point
    :warn_of_thirst(_) | :carry_on => none
  }
}
