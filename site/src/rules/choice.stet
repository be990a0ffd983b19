// How a herd picks its next pasture.
import ./herd { Herd }
import ./pasture { Pasture }
import ./plain { Place, Steps }
import ./rulebook
import ./water { Water }

// A lush meal for the whole herd is worth 100, and each step from water takes off this much.
pub const cost_of_a_step = 40

// A herd that grazes further than this from water goes thirsty.
const longest_walk = 1

pub type Pastures = List<Pasture> where it.size == plain.pasture_count

// What a pasture holds out to one herd. `walk` is none if no water is open.
pub data Prospect { grass: Pasture, walk: Steps? }

pub fn prospect_at(place: Place, pastures: Pastures, water: Water) -> Prospect {
  Prospect { grass: pastures[place], walk: water.walk_from(place) }
}

pub fn Prospect.is_too_far_from_water(self) -> Bool {
  walk = @walk else return true
  walk > longest_walk
}

pub fn Prospect.appeal_to(self, herd: Herd) -> Int {
  claim result == rulebook.appeal(herd, @grass, @walk else 0)

  food = herd.fed_by(@grass) * @grass.richness().worth / max(herd.adults.size, 1)
  food - cost_of_a_step * (@walk else 0)
}

// Of two pastures with the same appeal, a herd takes the one with more of its own food. If they're
// alike in that too, it would sooner stay where it is.
pub fn choose(herd: Herd, pastures: Pastures, water: Water) -> Place {
  claim rulebook.is_best_nearby(result, herd, pastures, water)
  claim plain.is_nearby(herd.place, result)
  claim every other: Place {
    if plain.is_nearby(herd.place, other) { is_no_better(other, result, herd, pastures, water) }
  }

  var best = herd.place
  for place in 0..plain.pasture_count {
    invariant every other in 0..place {
      if plain.is_nearby(herd.place, other) { is_no_better(other, best, herd, pastures, water) }
    }

    if not plain.is_nearby(herd.place, place) { continue }
    if prefers(herd, prospect_at(place, pastures, water), prospect_at(best, pastures, water)) {
      best = place
    }
  }

  best
}

spec fn is_no_better(
  one: Place,
  other: Place,
  herd: Herd,
  pastures: Pastures,
  water: Water,
) -> Bool {
  prospect_at(one, pastures, water).appeal_to(herd)
    <= prospect_at(other, pastures, water).appeal_to(herd)
}

fn prefers(herd: Herd, one: Prospect, other: Prospect) -> Bool {
  lead = one.appeal_to(herd) - other.appeal_to(herd)
  if lead != 0 { return lead > 0 }
  one.grass.food_for(herd.species) > other.grass.food_for(herd.species)
}

// Grass that a herd can't eat never tempts it, and for the same food it wants the shorter walk.
pub proof fn only_its_own_food_and_the_walk_matter(herd: Herd, one: Prospect, other: Prospect) {
  require one.grass.food_for(herd.species) == other.grass.food_for(herd.species)
  require one.grass.richness() == other.grass.richness()
  claim prefers(herd, one, other) == ((one.walk else 0) < (other.walk else 0))
}

// For the same walk, a herd never turns down more of its food for less of the same.
pub proof fn more_food_is_better(herd: Herd, one: Prospect, other: Prospect) {
  require one.walk == other.walk and one.grass.richness() == other.grass.richness()
  require one.grass.food_for(herd.species) > other.grass.food_for(herd.species)
  claim prefers(herd, one, other)
}
