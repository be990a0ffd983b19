// What the ranger is looking at, which changes nothing on the reserve.
import ./rules/plain { Direction, Place }
import ./rules/species { Species }

pub var place: Place? = none

// The family whose meals are mapped, which puts their number on every pasture.
pub var mapped: Species? = none

pub fn look_at(target: Place?) { @place = target }

pub fn toggle_map(kind: Species) {
  @mapped = if @mapped == kind { none } else { kind }
}

// Moves on by one pasture. It starts in the middle.
pub fn shift(direction: Direction) {
  @place = @place.map(from => plain.next_to(from, direction)) else plain.pasture_count / 2
}
