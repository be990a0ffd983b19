// An old ranger's rules of thumb. They keep the herds near the rain, and leave the finer timing to
// the player.
import ./rules/plain
import ./rules/reserve { Reserve }
import ./rules/species { Species }
import ./rules/water { WaterPoint }

// A water point that's more than this many pastures from the rain has been left behind.
const furthest_from_rain = 2.2

pub type Advice =
  | open_ahead(WaterPoint)
  | open_for_thirst(WaterPoint, Species)
  | close_behind(WaterPoint)
  | carry_on

pub fn advise(now: Reserve) -> Advice {
  ahead = water.nearest_to(now.rain(turns_ahead: 1).center)
  if not now.water.open.has(ahead) { return :open_ahead(ahead) }

  for family in now.herds {
    point = water.nearest_to(plain.center_of(now.destination(family.species)))
    is_open = now.water.open.has(point)
    if point != ahead and point.spot().distance_to(now.rain().center) > furthest_from_rain {
      if is_open { return :close_behind(point) }
    } else if not is_open and now.outlook(family.species).is_too_far_from_water() {
      return :open_for_thirst(point, family.species)
    }
  }

  :carry_on
}

// The pool to click.
pub fn Advice.point(self) -> WaterPoint? {
  match self {
    :open_ahead(point) | :open_for_thirst(point, _) | :close_behind(point) => point
    :carry_on => none
  }
}

pub fn in_words(now: Reserve) -> Text {
  price = if now.water.open is [oldest, _] { " That will close {oldest.title}." } else { "" }
  match advise(now) {
    :open_ahead(point) =>
      "The rain is heading for {point.title}. Click its pool to draw the zebras on.{price}"
    :open_for_thirst(point, kind) =>
      "The {kind.many} are about to go thirsty. You could open {point.title}.{price}"
    :close_behind(point) =>
      "The rain has left {point.title} behind. Close it to move the stragglers along."
    :carry_on =>
      "There's water open for the rain. See where each herd is bound, then take the next turn."
  }
}
