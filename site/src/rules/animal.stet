// One grown animal, and what a turn's meal does to it.
import json { Json }
import ./band { Tag }
import ./pasture { Richness }
import ./rulebook

pub const full_strength = 12
pub const strength_to_calve = 7

// The eldest of each family never leave, so that a herd can always be built up again.
pub const elder_count = 3

// An animal loses this much more in a turn that it spends too far from water.
pub const cost_of_thirst = 3

pub type Strength = Int where 0 <= it <= full_strength

// A herd numbers its animals from 0, in the order of their births.
pub type Id = Int where it >= 0

// A calf is a part of its mother's record, so it has no way to be anywhere that she isn't.
pub data Adult { id: Id, strength: Strength, calf: Id? = none, band: Tag = 0 }

pub Adult is Json

pub fn Adult.head_count(self) -> Int {
  if @calf is none { 1 } else { 2 }
}

// Two in every three are female.
pub fn Adult.is_female(self) -> Bool { @id % 3 != 2 }
pub fn Adult.can_calve(self) -> Bool { @is_female() and @strength >= strength_to_calve }
pub fn Adult.is_leaving(self) -> Bool { @strength == 0 and @id >= elder_count }

// What a meal adds to an animal's strength. The meal is none if nothing was left for it.
pub table nourishment(meal: Richness?, is_nursing: Bool) -> Int {
  some(:lush)  | false => 2
  some(:green) | false => 1
  some(:dry)   | false => -1
  none         | false => -2
  some(:lush)  | true  => 1
  some(:green) | true  => -1
  some(:dry)   | true  => -2
  none         | true  => -3
}

// Nothing but the richest forage keeps up a nursing mother's strength.
claim every richness: Richness { (nourishment(richness, true) >= 0) == (richness == :lush) }

pub fn Adult.after_meal(self, meal: Richness?, is_nursing_time: Bool, is_thirsty: Bool) -> Adult {
  claim result.id == @id and result.calf == @calf and result.band == @band
  claim result.strength == rulebook.strength_after(self, meal, is_nursing_time, is_thirsty)
  claim if meal is none { result.strength <= @strength }
  claim if is_nursing_time and @calf is not none and meal != some(:lush) {
    result.strength < @strength or result.strength == 0
  }

  is_nursing = is_nursing_time and @calf is not none
  change = nourishment(meal, is_nursing) - (if is_thirsty { cost_of_thirst } else { 0 })
  Adult { ..self, strength: (@strength + change).clamp(0, full_strength) }
}
