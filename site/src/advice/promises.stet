// What's proved of the advice. None of it runs.
part of advice

pub proof fn it_fits_the_pools_and_the_herds(now: Reserve) {
  claim if advise(now) returns advice {
    match advice {
      :open_ahead(point) => point == point_ahead(now) and not now.water.open.has(point)
      :open_for_thirst(point, kind) => not now.water.open.has(point) and now.thirsty_count(kind) > 0
      :close_behind(point) => now.water.open.has(point) and is_left_behind(point, now)
      :warn_of_thirst(kinds) => now.water.open.has(point_ahead(now)) and not kinds.is_empty()
      :carry_on => now.water.open.has(point_ahead(now))
    }
  }
}

pub proof fn it_only_says_to_carry_on_if_every_band_can_drink(now: Reserve) {
  claim if advise(now) returns :carry_on {
    every kind: Species {
      every plan in now.plans(kind) { rulebook.can_drink(plan.destination, now.water) }
    }
  }
}

// This counts whatever the click closes.
pub proof fn a_pool_for_thirst_lets_more_of_that_family_drink(now: Reserve) {
  claim if advise(now) returns advice {
    if advice is :open_for_thirst(_, kind) {
      out_of_reach(after(now, advice), kind) < out_of_reach(now, kind)
    }
  }
}

pub proof fn it_only_warns_if_it_has_no_pool_to_offer(now: Reserve) {
  claim if advise(now) returns :warn_of_thirst(_) {
    every kind: Species { is_beyond_help(now.plans(kind), kind, now) }
  }
}

pub proof fn no_pool_is_left_behind_while_rain_is_forecast_for_it(now: Reserve) {
  claim if advise(now) returns :close_behind(point) {
    every turns_ahead in 1..=4 {
      every bank in point.banks { not now.rain(turns_ahead).falls_on(bank) }
    }
  }
}

pub proof fn each_click_keeps_water_for_the_rain_and_brings_the_end_nearer(now: Reserve) {
  claim if advise(now) returns advice {
    if advice.point() is some(point) {
      now.water.toggled(point).open.has(point_ahead(now))
        and clicks_left(now.water.toggled(point), now) < clicks_left(now.water, now)
    }
  }
}

pub proof fn it_ends_within_three_clicks(now: Reserve) {
  claim if advise(now) returns first {
    if advise(after(now, first)) returns second {
      if advise(after(after(now, first), second)) returns third {
        if advise(after(after(after(now, first), second), third)) returns last {
          last.point() is none
        }
      }
    }
  }
}

spec fn out_of_reach(now: Reserve, kind: Species) -> Int {
  rulebook.out_of_reach(now.plans(kind), now.water)
}

spec fn is_beyond_help(plans: [Plan], kind: Species, now: Reserve) -> Bool {
  every plan in plans { not has_help(plan, kind, now) }
}

// Whether a thirsty band's nearest pool would help, and opening it breaks none of the other rules.
spec fn has_help(plan: Plan, kind: Species, now: Reserve) -> Bool {
  point = water.nearest_to(plain.center_of(plan.destination))
  plan.is_thirsty
    and not now.water.open.has(point)
    and not is_left_behind(point, now)
    and now.water.next_to_close() != point_ahead(now)
    and out_of_reach(after(now, :open_for_thirst(point, kind)), kind) < out_of_reach(now, kind)
}

// The most advice that there can still be: open ahead, close behind, and then open for thirst.
spec fn clicks_left(water_now: Water, now: Reserve) -> Int {
  ahead = point_ahead(now)
  if not water_now.open.has(ahead) { return 3 }
  if water_now.open.any(point => is_left_behind(point, now)) { return 2 }
  if water_now.next_to_close() != ahead { 1 } else { 0 }
}

// The reserve once the ranger has clicked the pool that a piece of advice names, if it names one.
spec fn after(now: Reserve, advice: Advice) -> Reserve {
  point = advice.point() else return now
  var next = copy now
  next.toggle(point)
  next
}
