// Those of a family who walk and graze together.
import json { Json }
import ./animal { Adult, Id }
import ./pasture { Pasture }
import ./plain { Place }
import ./species { Species }

pub const most_bands = 3

// These count adults, and not calves.
pub const least_to_split = 16
pub const most_to_join = 12

// Each adult wears the tag of its band. A band keeps its tag for as long as it lasts, so tags say
// nothing about the bands' order.
pub type Tag = Int where 0 <= it < most_bands

pub const tags: List<Tag> = List.filled_by(most_bands, tag => tag)

// A family keeps all of its adults in one list, and this is picked out of that, eldest first.
pub data Band { species: Species, tag: Tag, place: Place, adults: List<Adult> }
  where adults.size > 0

// A change to a family's bands. The leaders are those of the earlier band and the later one.
pub type Regrouping = join(leader: Id, other: Id) | split(leader: Id, other: Id)

pub Regrouping is Json

// A band is named after its eldest adult.
pub fn Band.leader(self) -> Id { @adults[0].id }

pub fn Band.can_join(self, other: Band) -> Bool {
  @place == other.place and @adults.size + other.adults.size <= most_to_join
}

// How many of the adults a pasture can feed. Calves live on milk.
pub fn Band.meals_on(self, grass: Pasture) -> Int { min(@adults.size, grass.meals_for(@species)) }

// How many of the rest can make do there.
pub fn Band.make_do_meals_on(self, grass: Pasture) -> Int {
  min(@adults.size - @meals_on(grass), grass.make_do_meals_for(@species))
}
