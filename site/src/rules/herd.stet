// A family, which walks and grazes as one.
import ./animal { Adult, Id }
import ./calendar { Turn }
import ./pasture { Pasture, Richness }
import ./plain { Place }
import ./species { Species }

const founders: List<Adult> = [
  Adult { id: 0, strength: 8, calf: 7 },
  Adult { id: 1, strength: 8, calf: 8 },
  Adult { id: 2, strength: 8 },
  Adult { id: 3, strength: 8, calf: 9 },
  Adult { id: 4, strength: 8 },
  Adult { id: 5, strength: 8 },
  Adult { id: 6, strength: 8 },
]

pub type Herd {
  pub readonly species: Species,
  pub readonly place: Place,
  pub readonly adults: List<Adult>,
}

pub fn Herd.new(species: Species, place: Place) -> Herd {
  Herd { species, place, adults: founders }
}

pub fn Herd.head_count(self) -> Int { @adults.sum(adult => adult.head_count()) }
pub fn Herd.calf_count(self) -> Int { @adults.count(adult => adult.calf is not none) }

// How many of the adults a pasture can feed. Calves live on milk.
pub fn Herd.fed_by(self, grass: Pasture) -> Int { min(@adults.size, grass.meals_for(@species)) }

// The adults eat one at a time, each from what the ones before it have left.
pub fn Herd.graze(edit self, edit grass: Pasture, turn: Turn, is_thirsty: Bool) {
  spec species = old @species
  spec fed = (old self).fed_by(old grass)
  claim grass.food_for(species) == (old grass).food_for(species) - fed * species.appetite
  claim grass.grazed() == (old grass).grazed() + fed * species.appetite
  claim every other: Species {
    other == species or grass.food_for(other) == (old grass).food_for(other)
  }

  // Those whose meals were taken from the pasture are the only ones to get the good of one.
  claim identical(self, Herd { ..old self, adults: @adults }) and @adults.size == old @adults.size
  claim every i, adult in old @adults {
    meal: Richness? = if i < fed { (old grass).richness() } else { none }
    @adults[i] == adult.after_meal(meal, species.is_nursing(turn), is_thirsty)
  }

  for edit adult in @adults {
    meal: Richness? = if grass.serve(@species) { grass.richness() } else { none }
    adult = adult.after_meal(meal, @species.is_nursing(turn), is_thirsty)
  }
}
