// What the ranger is looking at, which changes nothing on the reserve.
import ./rules/plain { Place }
import ./rules/species { Species }

pub var place: Place? = none

// The family whose meals are counted out on every pasture.
pub var lens: Species? = none

pub fn look_at(target: Place?) { @place = target }

pub fn toggle_lens(kind: Species) {
  @lens = if @lens == kind { none } else { kind }
}

// Moves on by so many pastures, unless that's off the plain. It starts in the middle.
pub fn shift(pastures: Int) {
  from = @place else return look_at(plain.pasture_count / 2)
  @place = Place.of(from + pastures) else from
}
