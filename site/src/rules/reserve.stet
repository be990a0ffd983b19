// The whole reserve, and what happens on it in a turn.
import json { Json }
import random
import ./calendar { Turn }
import ./census { Census }
import ./choice { Pastures, Prospect }
import ./herd { Herd }
import ./pasture { Pasture }
import ./plain { Place }
import ./rulebook { Sward, sward_of }
import ./species { Species }
import ./water { Water, WaterPoint }
import ./weather { Rain }

pub type Reserve {
  pub readonly seed: u32,
  pub readonly turn: Turn,
  pub readonly pastures: Pastures,
  pub readonly water: Water,
  pub readonly herds: List<Herd>,
  pub readonly album: List<Census>,
}
  claim @herds.size == Species.all.size
  claim every i, family in @herds { Int(family.species) == i }
  claim every method {
    if (old self).is_in_good_order() { @is_in_good_order() }
  }

pub Reserve is Json

spec fn Reserve.is_in_good_order(self) -> Bool {
  every family in @herds { family.is_in_good_order() }
}

// The herds begin in single file in the south-west, where last December's rain has just been.
pub fn Reserve.new(seed: u32) -> Reserve {
  claim result.is_in_good_order()

  var rng = random.new(seed)
  Reserve {
    seed,
    turn: 0,
    pastures: plain.places.map(place => first_grass(place, weather.rain_on(seed, 0), rng.below(9))),
    water: Water { open: [:baobab] },
    herds: [Herd(:zebra, 23), Herd(:wildebeest, 31), Herd(:gazelle, 32)],
    album: [],
  }
}

fn first_grass(place: Place, rain: Rain, extra_leaves: Int) -> Pasture {
  if WaterPoint.hippo_pan.banks.has(place) {
    return Pasture { tall: 12, leafy: 18, shoots: 30, moisture: 5 }
  }

  if WaterPoint.baobab.banks.has(place) {
    return Pasture { tall: 20, leafy: 24, shoots: 16, moisture: 8 }
  }

  moisture = if rain.falls_on(place) {
    5
  } else if WaterPoint.reed_bed.banks.has(place) {
    2
  } else {
    0
  }

  Pasture { tall: 54 - extra_leaves, leafy: 4 + extra_leaves, shoots: 2, moisture }
}

pub fn Reserve.herd(self, species: Species) -> read Herd { @herds[Int(species)] }
pub fn Reserve.head_count(self) -> Int { @herds.sum(family => family.head_count()) }

pub fn Reserve.rain(self, turns_ahead: Int = 0) -> Rain {
  weather.rain_on(@seed, @turn + turns_ahead)
}

pub fn Reserve.prospect_at(self, place: Place) -> Prospect {
  choice.prospect_at(place, @pastures, @water)
}

// Where a herd will graze this turn, if the water is left as it is.
pub fn Reserve.destination(self, species: Species) -> Place {
  choice.choose(@herd(species), @pastures, @water)
}

pub fn Reserve.outlook(self, species: Species) -> Prospect { @prospect_at(@destination(species)) }

// Whether a herd will go thirsty this turn, if the water is left as it is.
pub fn Reserve.will_thirst(self, species: Species) -> Bool {
  claim result != rulebook.can_drink(@destination(species), @water)

  @outlook(species).is_too_far_from_water()
}

pub fn Reserve.toggle(edit self, point: WaterPoint) {
  claim identical(self, Reserve { ..old self, water: (old @water).toggled(point) })

  @water = @water.toggled(point)
}

pub fn Reserve.advance(edit self) {
  claim @turn == old @turn + 1 and @seed == old @seed and @water == old @water

  // Each herd goes where the page said that it would, which is the best that it could reach.
  claim every species: Species { @herd(species).place == (old self).destination(species) }
  claim every i, was in old @herds {
    rulebook.is_best_nearby(@herds[i].place, was, old @pastures, @water)
  }

  // Each pasture loses just the meals that were eaten on it, and then grows under the new rain.
  claim every place: Place {
    is_raining = weather.rain_on(@seed, @turn).falls_on(place)
    sward_of(@pastures[place]) == rulebook.grown(grass_left(old self, self, place), is_raining)
  }

  // Each herd's strengths, departures and births are just those that the rulebook gives.
  claim every i, family in @herds {
    grass = (old @pastures)[family.place]
    rulebook.has_had_its_turn((old @herds)[i], family, grass, @water, old @turn, @turn)
  }

  // The album gains a true count as each year ends, and never changes otherwise.
  claim @album.starts_with(old @album)
  claim @album.size == old @album.size + (if @turn % 24 == 0 { 1 } else { 0 })
  claim if @turn % 24 == 0 {
    rulebook.is_census_of(@album[@album.size - 1], @herds, @turn / 24)
  }

  @move_herds()
  @feed_herds()
  if calendar.turn_of_year(@turn + 1) == 0 {
    @album.push(census.take_census(@herds, calendar.year_of(@turn)))
  }

  @turn += 1
  @grow_grass()
  @welcome_calves()
}

// What's left on a pasture once those who began the turn have eaten where they end it.
spec fn grass_left(before: Reserve, after: Reserve, place: Place) -> Sward {
  rulebook.grazed(
    before.pastures[place],
    meals_at(before, after, place, :zebra),
    meals_at(before, after, place, :wildebeest),
    meals_at(before, after, place, :gazelle),
  )
}

spec fn meals_at(before: Reserve, after: Reserve, place: Place, kind: Species) -> Int {
  if after.herd(kind).place != place { return 0 }
  rulebook.meals(before.pastures[place], kind, before.herd(kind).adults.size)
}

fn Reserve.move_herds(edit self) {
  claim every species: Species { @herd(species).place == (old self).destination(species) }
  claim every i, family in old @herds {
    @herds[i].adults == family.adults
      and @herds[i].entries == family.entries
      and rulebook.is_best_nearby(@herds[i].place, family, @pastures, @water)
  }

  for edit family in @herds { family.walk_to(choice.choose(family, @pastures, @water)) }
}

fn Reserve.feed_herds(edit self) {
  claim every species: Species { @herd(species).place == (old self).herd(species).place }

  // Even where families share a pasture, it loses just the meals that it had for each of them.
  claim every family in old @herds { has_lost_meals_to(family, old @pastures, @pastures) }
  claim every place: Place {
    sward_of(@pastures[place]) == grass_left(old self, self, place)
  }

  claim every i, family in old @herds { has_grazed(family, @herds[i], old self) }

  spec before = self
  for at, edit family in @herds {
    invariant every i in 0..at {
      has_lost_meals_to(before.herds[i], before.pastures, @pastures)
    }

    invariant every species: Species {
      every place: Place {
        Int(species) < at
          or @pastures[place].food_for(species) == before.pastures[place].food_for(species)
      }
    }

    invariant every place: Place {
      zebras = if at > 0 { meals_at(before, before, place, :zebra) } else { 0 }
      @pastures[place].stubble == before.pastures[place].stubble + 3 * zebras
        and @pastures[place].moisture == before.pastures[place].moisture
    }

    invariant every i in 0..at { has_grazed(before.herds[i], @herds[i], before) }

    place = family.place
    is_thirsty = choice.prospect_at(place, @pastures, @water).is_too_far_from_water()
    family.graze(edit @pastures[place], @turn, is_thirsty)
    family.see_off_the_weak(@turn)
  }
}

spec fn has_grazed(was: Herd, family: Herd, before: Reserve) -> Bool {
  is_thirsty = not rulebook.can_drink(family.place, before.water)
  fed = rulebook.fed(
    was.adults,
    was.species,
    before.pastures[family.place],
    before.turn,
    is_thirsty,
  )
  family.adults == rulebook.stayers(fed)
    and family.entries == was.entries + rulebook.departures(fed, before.turn)
}

spec fn has_lost_meals_to(family: Herd, before: Pastures, after: Pastures) -> Bool {
  every place: Place {
    meals = if place == family.place { family.fed_by(before[place]) } else { 0 }
    before[place].food_for(family.species) - after[place].food_for(family.species)
      == meals * family.species.appetite
  }
}

fn Reserve.grow_grass(edit self) {
  claim every place: Place {
    is_raining = weather.rain_on(@seed, @turn).falls_on(place)
    sward_of(@pastures[place]) == rulebook.grown(sward_of((old @pastures)[place]), is_raining)
  }

  rain = @rain()
  for place, edit grass in @pastures { grass.grow(rain.falls_on(place)) }
}

fn Reserve.welcome_calves(edit self) {
  claim every i, was in old @herds {
    @herds[i].place == was.place
      and if rulebook.is_calving_time(was.species, @turn) {
        rulebook.has_calved(was.adults, was.entries, @herds[i], @turn)
      } else {
        identical(@herds[i], was)
      }
  }

  for edit family in @herds {
    if calendar.turn_of_year(@turn) == family.species.calving { family.calve(@turn) }
  }
}
