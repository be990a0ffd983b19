// One rain wanders clockwise round the plain each year. Its course depends only on the reserve's
// seed, so a forecast is simply the rain of a later turn.
import random
import ./calendar { Turn }
import ./plain { Place, Spot }
import ./water { WaterPoint }

// The ranger can see this many turns ahead.
pub const forecast_turns = 4

const stops_in_year = 8
const turns_between_stops = calendar.turns_in_year / stops_in_year
const middle = plain.center_of(plain.pasture_count / 2)

pub data Rain { center: Spot, radius: F64 }

pub fn Rain.falls_on(self, place: Place) -> Bool {
  @center.distance_to(plain.center_of(place)) <= @radius
}

pub fn rain_on(seed: u32, turn: Turn) -> Rain {
  stop = turn / turns_between_stops
  progress = F64(turn % turns_between_stops + 1) / F64(turns_between_stops)
  Rain {
    center: stop_spot(seed, stop).toward(stop_spot(seed, stop + 1), progress),
    radius: if calendar.is_dry_season(turn) { 1.0 } else { 1.35 },
  }
}

// The rain passes near each outer water point in turn, but now and then it cuts a corner. It never
// does so at the very start, while a new ranger is finding their feet.
fn stop_spot(seed: u32, stop: Int) -> Spot {
  var rng = random.stream(seed, stop)
  cuts_corner = stop > 2 and stop % 2 == 1 and rng.chance(0.3)
  spot =
    WaterPoint.all[stop % stops_in_year].spot().toward(middle, if cuts_corner { 0.7 } else { 0.08 })
  Spot { x: spot.x + 0.8 * (rng.float() - 0.5), y: spot.y + 0.5 * (rng.float() - 0.5) }
}
