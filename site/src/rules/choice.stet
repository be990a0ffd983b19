// How a band picks its next pasture.
import ./band { Band }
import ./pasture { Pasture }
import ./plain { Place, Steps }
import ./rulebook
import ./water { Water }

// A lush meal for the whole band is worth 100, and each step from water takes off this much.
pub const cost_of_a_step = 40

// A band that grazes further than this from water goes thirsty.
const longest_walk = 1

pub type Pastures = List<Pasture> where it.size == plain.pasture_count

// What a pasture holds out to one band. `walk` is none if no water is open.
pub data Prospect { grass: Pasture, walk: Steps? }

pub fn prospect_at(place: Place, pastures: Pastures, water: Water) -> Prospect {
  Prospect { grass: pastures[place], walk: water.walk_from(place) }
}

pub fn Prospect.is_too_far_from_water(self) -> Bool {
  walk = @walk else return true
  walk > longest_walk
}

pub fn Prospect.appeal_to(self, band: Band) -> Int {
  claim result
    == rulebook.appeal(band, rulebook.meals_in(@grass, band.species), @grass.moisture, @walk else 0)

  food = band.meals_on(@grass) * @grass.richness().worth / band.adults.size
  food - cost_of_a_step * (@walk else 0)
}

// Of two pastures with the same appeal, a band takes the one with more of its own food. If they're
// alike in that too, it would sooner stay where it is.
pub fn choose(band: Band, pastures: Pastures, water: Water) -> Place {
  claim rulebook.is_best_nearby(result, band, [], pastures, water)
  claim every other: Place {
    if plain.is_nearby(band.place, other) { is_no_better(other, result, band, pastures, water) }
  }

  var best = band.place
  for place in 0..plain.pasture_count {
    invariant every other in 0..place {
      if plain.is_nearby(band.place, other) { is_no_better(other, best, band, pastures, water) }
    }

    if not plain.is_nearby(band.place, place) { continue }
    if prefers(band, prospect_at(place, pastures, water), prospect_at(best, pastures, water)) {
      best = place
    }
  }

  best
}

spec fn is_no_better(
  one: Place,
  other: Place,
  band: Band,
  pastures: Pastures,
  water: Water,
) -> Bool {
  prospect_at(one, pastures, water).appeal_to(band)
    <= prospect_at(other, pastures, water).appeal_to(band)
}

fn prefers(band: Band, one: Prospect, other: Prospect) -> Bool {
  lead = one.appeal_to(band) - other.appeal_to(band)
  if lead != 0 { return lead > 0 }
  one.grass.food_for(band.species) > other.grass.food_for(band.species)
}

// Grass that a band can't eat never tempts it, and for the same food it wants the shorter walk.
pub proof fn only_its_own_food_and_the_walk_matter(band: Band, one: Prospect, other: Prospect) {
  require one.grass.food_for(band.species) == other.grass.food_for(band.species)
  require one.grass.richness() == other.grass.richness()
  claim prefers(band, one, other) == ((one.walk else 0) < (other.walk else 0))
}

// For the same walk, a band never turns down more of its food for less of the same.
pub proof fn more_food_is_better(band: Band, one: Prospect, other: Prospect) {
  require one.walk == other.walk and one.grass.richness() == other.grass.richness()
  require one.grass.food_for(band.species) > other.grass.food_for(band.species)
  claim prefers(band, one, other)
}
