// An old ranger's rules of thumb. They keep the herds near the rain, and leave the finer timing to
// the player. What's proved of them is in advice/promises.stet, and their words are in
// reports.stet.
import ./rules/plain
import ./rules/plan { Plan }
import ./rules/reserve { Reserve }
import ./rules/rulebook
import ./rules/species { Species }
import ./rules/water { Water, WaterPoint }
import ./rules/weather

part advice/promises

// A water point that's more than this many pastures from the rain has been left behind, unless the
// forecast has rain for it.
const furthest_from_rain = 2.2

pub type Advice =
  | open_ahead(WaterPoint)
  | open_for_thirst(WaterPoint, Species)
  | close_behind(WaterPoint)
  | warn_of_thirst(List<Species>)
  | carry_on

// The pool to click.
pub fn Advice.point(self) -> WaterPoint? {
  match self {
    :open_ahead(point) | :open_for_thirst(point, _) | :close_behind(point) => point
    :warn_of_thirst(_) | :carry_on => none
  }
}

// The first of these that has anything to say is the advice.
pub fn advise(now: Reserve) -> Advice {
  water_for_the_rain(now) else pool_for_a_band(now) else warning(now) else :carry_on
}

fn water_for_the_rain(now: Reserve) -> Advice? {
  ahead = point_ahead(now)
  if now.water.open.has(ahead) { none } else { :open_ahead(ahead) }
}

// The families are seen to in their order, and so are each one's bands.
fn pool_for_a_band(now: Reserve) -> Advice? {
  claim match result {
    some(advice) => any kind: Species {
      any plan in now.plans(kind) { pool_for(plan, kind, now) == advice }
    }
    none => every kind: Species { is_beyond_help(now.plans(kind), kind, now) }
  }

  for done, kind in Species.all {
    invariant every past in Species.all[..done] { is_beyond_help(now.plans(past), past, now) }

    plans = now.plans(kind)
    for at, plan in plans {
      invariant is_beyond_help(plans[..at], kind, now)

      if pool_for(plan, kind, now) is some(advice) { return advice }
    }
  }

  none
}

// A band's nearest pool is closed if the rain has left it, or else opened if that eases thirst.
fn pool_for(plan: Plan, kind: Species, now: Reserve) -> Advice? {
  point = water.nearest_to(plain.center_of(plan.destination))
  (is_open, is_behind) = (now.water.open.has(point), is_left_behind(point, now))
  if is_open and is_behind { return :close_behind(point) }
  if is_open or is_behind or not plan.is_thirsty { return none }
  if can_spare_a_pump(now) and eases_thirst(point, kind, now) {
    :open_for_thirst(point, kind)
  } else {
    none
  }
}

fn warning(now: Reserve) -> Advice? {
  thirsty = Species.all.filter(kind => now.thirsty_count(kind) > 0)
  if thirsty.is_empty() { none } else { :warn_of_thirst(thirsty) }
}

fn point_ahead(now: Reserve) -> WaterPoint { water.nearest_to(now.rain(turns_ahead: 1).center) }

fn is_left_behind(point: WaterPoint, now: Reserve) -> Bool {
  point != point_ahead(now)
    and point.spot().distance_to(now.rain().center) > furthest_from_rain
    and not is_rain_due(point, now)
}

fn is_rain_due(point: WaterPoint, now: Reserve) -> Bool {
  claim result or every turns_ahead in 1..=4 {
    every bank in point.banks { not now.rain(turns_ahead).falls_on(bank) }
  }

  for turns_ahead in 1..=weather.forecast_turns {
    if point.banks.any(bank => now.rain(turns_ahead).falls_on(bank)) { return true }
  }

  false
}

// Taking the rain's own pump would only send the ranger back for it, and so round and round.
fn can_spare_a_pump(now: Reserve) -> Bool { now.water.next_to_close() != point_ahead(now) }

// A click can draw any band another way, and may close a pool too, so this tries it.
fn eases_thirst(point: WaterPoint, kind: Species, now: Reserve) -> Bool {
  var clicked = copy now
  clicked.toggle(point)
  clicked.thirsty_count(kind) < now.thirsty_count(kind)
}
