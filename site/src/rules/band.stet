// Those of a family who walk and graze together.
import ./animal { Adult, Id }
import ./pasture { Pasture }
import ./plain { Place }
import ./species { Species }

pub const most_bands = 3

// Each adult wears the tag of its band. A band keeps its tag for as long as it lasts, so tags say
// nothing about the bands' order.
pub type Tag = Int where 0 <= it < most_bands

// A family keeps all of its adults in one list, and this is picked out of that, eldest first.
pub data Band { species: Species, tag: Tag, place: Place, adults: List<Adult> }
  where adults.size > 0

// A band is named after its eldest adult.
pub fn Band.leader(self) -> Id { @adults[0].id }

// How many of the adults a pasture can feed. Calves live on milk.
pub fn Band.fed_by(self, grass: Pasture) -> Int { min(@adults.size, grass.meals_for(@species)) }
