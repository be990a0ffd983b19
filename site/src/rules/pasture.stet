// A pasture is sixty tufts of grass, each at one stage of this round:
//
//     tall --zebras--> stubble --rain--> leafy --wildebeest--> lawn --rain--> shoots
//
// Gazelles nibble shoots back to lawn. Left alone, shoots turn leafy and leaves turn tall.
// Zebras who find no tall grass make do with leaves, and crop those to stubble too.
import json { Json }
import ./rulebook { Sward }
import ./species { Species }

pub const tufts_in_pasture = 60
pub const wettest = 8
const moisture_from_rain = 3

pub type Tufts = Int where 0 <= it <= tufts_in_pasture
pub type Moisture = Int where 0 <= it <= wettest

// These are percentages. `worth` is how much a herd values a meal. In each turn, `regrowth` of the
// grazed tufts come back, and `aging` of the standing ones move on a stage.
pub table Richness | worth: Int | regrowth: Int | aging: Int {
  dry              | 50         | 10            | 20
  green            | 75         | 50            | 10
  lush             | 100        | 70            | 10
}

// The meal that making do is as good as, on ground of this richness.
pub table make_do_richness(ground: Richness) -> Richness {
  :lush          => :green
  :green or :dry => :dry
}

table richness_at(moisture: Moisture) -> Richness {
  0     => :dry
  1..=4 => :green
  else  => :lush
}

pub data Pasture {
  tall: Tufts = 0,
  stubble: Tufts = 0,
  leafy: Tufts = 0,
  lawn: Tufts = 0,
  shoots: Tufts = 0,
  moisture: Moisture = 0,
} where tall + stubble + leafy + lawn + shoots == tufts_in_pasture

pub Pasture is Json

pub fn Pasture.richness(self) -> Richness { richness_at(@moisture) }

// The tufts that this kind of mouth can use.
pub fn Pasture.food_for(self, species: Species) -> Tufts {
  match species {
    :zebra => @tall
    :wildebeest => @leafy
    :gazelle => @shoots
  }
}

pub fn Pasture.meals_for(self, species: Species) -> Int { @food_for(species) / species.appetite }

// How many of this family could make do here, if they found none of their own grass.
pub fn Pasture.make_do_meals_for(self, species: Species) -> Int {
  if species == :zebra { @leafy / species.appetite } else { 0 }
}

// The tufts that have been eaten and haven't grown back. They're nobody's food.
pub fn Pasture.grazed(self) -> Int { @stubble + @lawn }

// One adult eats. Returns false, and takes nothing, if there isn't a whole meal left.
pub fn Pasture.serve(edit self, species: Species) -> Bool {
  spec eaten = if result { species.appetite } else { 0 }
  claim result == (old @food_for(species) >= species.appetite)
  claim @food_for(species) == old @food_for(species) - eaten
  claim @grazed() == old @grazed() + eaten
  claim @stubble == old @stubble + (if species == :zebra { eaten } else { 0 })
  claim every other: Species {
    other == species or @food_for(other) == (old self).food_for(other)
  }

  claim @moisture == old @moisture

  meal = species.appetite
  if @food_for(species) < meal { return false }
  self = match species {
    :zebra => Pasture { ..self, tall: @tall - meal, stubble: @stubble + meal }
    :wildebeest => Pasture { ..self, leafy: @leafy - meal, lawn: @lawn + meal }
    :gazelle => Pasture { ..self, shoots: @shoots - meal, lawn: @lawn + meal }
  }

  true
}

// One hungry adult makes do with leafy grass. Returns false, and takes nothing, if it can't.
pub fn Pasture.serve_make_do(edit self, species: Species) -> Bool {
  spec was = rulebook.sward_of(old self)
  spec eaten = if result { 3 } else { 0 }
  claim result == (species == :zebra and was.leafy >= 3)
  claim rulebook.sward_of(self)
    == Sward { ..was, leafy: was.leafy - eaten, stubble: was.stubble + eaten }

  if @make_do_meals_for(species) == 0 { return false }
  meal = species.appetite
  self = Pasture { ..self, leafy: @leafy - meal, stubble: @stubble + meal }
  true
}

// One adult has the best meal that's left for it. This is what that's as good as, or none.
pub fn Pasture.feed(edit self, species: Species) -> Richness? {
  if @serve(species) { return @richness() }
  if @serve_make_do(species) { make_do_richness(@richness()) } else { none }
}

// Half a month passes, in which no tuft moves on by more than one stage.
pub fn Pasture.grow(edit self, is_raining: Bool) {
  claim rulebook.sward_of(self) == rulebook.grown(rulebook.sward_of(old self), is_raining)

  @moisture = if is_raining {
    min(@moisture + moisture_from_rain, wettest)
  } else {
    max(@moisture - 1, 0)
  }

  richness = @richness()
  new_leaves = share(@stubble, richness.regrowth)
  new_shoots = share(@lawn, richness.regrowth)
  aged_leaves = share(@leafy, richness.aging)
  aged_shoots = share(@shoots, richness.aging)
  self = Pasture {
    tall: @tall + aged_leaves,
    stubble: @stubble - new_leaves,
    leafy: @leafy - aged_leaves + new_leaves + aged_shoots,
    lawn: @lawn - new_shoots,
    shoots: @shoots - aged_shoots + new_shoots,
    moisture: @moisture,
  }
}

// This rounds up, so that the last few tufts move on too.
fn share(tufts: Tufts, percent: Int) -> Tufts {
  require 0 <= percent <= 100
  claim result <= tufts
  claim result == (tufts * percent + 99) / 100

  (tufts * percent).ceil_div(100)
}
