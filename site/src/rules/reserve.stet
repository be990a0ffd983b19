// The whole reserve, and what happens on it in a turn.
import json { Json }
import random
import ./band
import ./calendar { Turn }
import ./census { Census }
import ./choice { Pastures, Prospect }
import ./herd { Herd }
import ./pasture { Pasture }
import ./plain { Place }
import ./plan { Plan }
import ./rulebook { Sward, sward_of }
import ./species { Species }
import ./water { Water, WaterPoint }
import ./weather { Rain }

pub type Reserve {
  pub readonly seed: u32,
  pub readonly turn: Turn,
  pub readonly pastures: Pastures,
  pub readonly water: Water,
  pub readonly herds: List<Herd>,
  pub readonly album: List<Census>,
}
  claim @herds.size == Species.all.size
  claim every i, family in @herds { Int(family.species) == i }
  claim every method {
    if (old self).is_in_good_order() { @is_in_good_order() }
  }

pub Reserve is Json { is_saved = true }

spec fn Reserve.is_in_good_order(self) -> Bool {
  every family in @herds { family.is_in_good_order() }
}

// The herds begin in single file in the south-west, where last December's rain has just been.
pub fn Reserve.new(seed: u32) -> Reserve {
  claim result.is_in_good_order()

  var rng = random.new(seed)
  Reserve {
    seed,
    turn: 0,
    pastures: plain.places.map(place => first_grass(place, weather.rain_on(seed, 0), rng.below(9))),
    water: Water { open: [:baobab] },
    herds: [Herd(:zebra, 23), Herd(:wildebeest, 31), Herd(:gazelle, 32)],
    album: [],
  }
}

fn first_grass(place: Place, rain: Rain, extra_leaves: Int) -> Pasture {
  if WaterPoint.hippo_pan.banks.has(place) {
    return Pasture { tall: 12, leafy: 18, shoots: 30, moisture: 5 }
  }

  if WaterPoint.baobab.banks.has(place) {
    return Pasture { tall: 20, leafy: 24, shoots: 16, moisture: 8 }
  }

  moisture = if rain.falls_on(place) {
    5
  } else if WaterPoint.reed_bed.banks.has(place) {
    2
  } else {
    0
  }

  Pasture { tall: 54 - extra_leaves, leafy: 4 + extra_leaves, shoots: 2, moisture }
}

pub fn Reserve.herd(self, species: Species) -> read Herd { @herds[Int(species)] }
pub fn Reserve.head_count(self) -> Int { @herds.sum(family => family.head_count()) }

pub fn Reserve.rain(self, turns_ahead: Int = 0) -> Rain {
  weather.rain_on(@seed, @turn + turns_ahead)
}

pub fn Reserve.prospect_at(self, place: Place) -> Prospect {
  choice.prospect_at(place, @pastures, @water)
}

// What each of a family's bands will do this turn, if the water is left as it is.
pub fn Reserve.plans(self, species: Species) -> List<Plan> {
  claim rulebook.are_plans_for(result, @herd(species), @grass_for(species), @water)
  claim plan.can_be_carried_out(result, @herd(species), @grass_for(species))

  plan.make(@herd(species), @grass_for(species), @water)
}

// Wildebeest have first call on leafy grass, so zebras can only count on what they'll leave.
fn Reserve.grass_for(self, species: Species) -> Pastures {
  if species != :zebra { return @pastures }
  plan.left_by(@herd(:wildebeest), @pastures, @water)
}

pub proof fn wildebeest_have_first_call(now: Reserve, kind: Species) {
  claim rulebook.is_grass_for(kind, now.grass_for(kind), now.plans(:wildebeest), now.pastures)
}

// How many of a family's adults will go thirsty this turn, if the water is left as it is.
pub fn Reserve.thirsty_count(self, species: Species) -> Int {
  claim result == rulebook.out_of_reach(@plans(species), @water)
  claim (result > 0) == @plans(species).any(it => not rulebook.can_drink(it.destination, @water))

  @plans(species).sum(it => if it.is_thirsty { it.band.adults.size } else { 0 })
}

pub fn Reserve.toggle(edit self, point: WaterPoint) {
  claim identical(self, Reserve { ..old self, water: (old @water).toggled(point) })

  @water = @water.toggled(point)
}

pub fn Reserve.advance(edit self) {
  claim @turn == old @turn + 1 and @seed == old @seed and @water == old @water

  // What the page said of each band is the best that it could reach, and the meals that were left.
  claim every kind: Species {
    grass = (old self).grass_for(kind)
    rulebook.is_grass_for(kind, grass, (old self).plans(:wildebeest), old @pastures)
      and rulebook.are_plans_for((old self).plans(kind), (old self).herd(kind), grass, @water)
  }

  // Each pasture loses just the meals that were eaten on it, and then grows under the new rain.
  claim every place: Place {
    is_raining = weather.rain_on(@seed, @turn).falls_on(place)
    sward_of(@pastures[place]) == rulebook.grown(grass_left(old self, place), is_raining)
  }

  // Each band does as the page said, and its strengths, departures and births are the rulebook's.
  // Only once that's settled do bands join and split.
  claim every i, was in old @herds {
    any settled: Herd {
      rulebook.has_had_its_turn(was, settled, (old self).plans(was.species), old @turn, @turn)
        and rulebook.has_regrouped(settled, @herds[i])
    }
  }

  // The album gains a true count as each year ends, and never changes otherwise.
  claim @album.starts_with(old @album)
  claim @album.size == old @album.size + (if @turn % 24 == 0 { 1 } else { 0 })
  claim if @turn % 24 == 0 {
    rulebook.is_census_of(@album[@album.size - 1], @herds, @turn / 24)
  }

  @feed_herds()
  @see_off_the_weak()
  if calendar.turn_of_year(@turn + 1) == 0 {
    @album.push(census.take_census(@herds, calendar.year_of(@turn)))
  }

  @turn += 1
  @grow_grass()
  @welcome_calves()
  spec settled = @herds
  prove every i, was in old @herds {
    rulebook.has_had_its_turn(was, settled[i], (old self).plans(was.species), old @turn, @turn)
  }

  @regroup()
}

// What's left on a pasture once the bands that are bound for it have eaten.
spec fn grass_left(before: Reserve, place: Place) -> Sward {
  whole = sward_of(before.pastures[place])
  after_wildebeest = rulebook.grazed_by(before.plans(:wildebeest), :wildebeest, whole, place)
  after_zebras = rulebook.grazed_by(before.plans(:zebra), :zebra, after_wildebeest, place)
  rulebook.grazed_by(before.plans(:gazelle), :gazelle, after_zebras, place)
}

fn Reserve.feed_herds(edit self) {
  // Even where bands share a pasture, it loses just the meals that it had for each of them.
  claim every place: Place { sward_of(@pastures[place]) == grass_left(old self, place) }

  claim every i, was in old @herds {
    has_grazed(was, @herds[i], (old self).plans(was.species), @turn)
  }

  (zebras, wildebeest, gazelles) = (@plans(:zebra), @plans(:wildebeest), @plans(:gazelle))

  // The wildebeest go first, so that no zebra makes do with a meal of theirs.
  plan.carry_out(wildebeest, edit @herds[Int(Species.wildebeest)], edit @pastures, @turn)
  prove every place: Place { @pastures[place] == (old self).grass_for(:zebra)[place] }
  plan.carry_out(zebras, edit @herds[Int(Species.zebra)], edit @pastures, @turn)
  plan.carry_out(gazelles, edit @herds[Int(Species.gazelle)], edit @pastures, @turn)
}

spec fn has_grazed(was: Herd, family: Herd, plans: [Plan], turn: Turn) -> Bool {
  family.adults == rulebook.after_grazing(was.adults, was.species, plans, turn)
    and family.entries == was.entries
    and every it in plans { family.places[it.band.tag] == it.destination }
}

fn Reserve.see_off_the_weak(edit self) {
  claim every i, was in old @herds { has_lost_its_weak(was, @herds[i], @turn) }

  for edit family in @herds { see_off_each_band(edit family, @turn) }
}

fn see_off_each_band(edit family: Herd, turn: Turn) {
  claim has_lost_its_weak(old family, family, turn)
  claim if (old family).is_in_good_order() { family.is_in_good_order() }

  for tag in 0..band.most_bands { family.see_off_the_weak(tag, turn) }
}

spec fn has_lost_its_weak(was: Herd, family: Herd, turn: Turn) -> Bool {
  family.species == was.species
    and family.places == was.places
    and family.adults == rulebook.all_stayers(was.adults)
    and family.entries == was.entries + rulebook.all_departure_entries(was.adults, turn)
}

fn Reserve.regroup(edit self) {
  claim every i, was in old @herds { rulebook.has_regrouped(was, @herds[i]) }
  claim every i, was in old @herds {
    family = @herds[i]
    family.entries == was.entries
      and family.adults.size == was.adults.size
      and family.calf_count() == was.calf_count()
  }

  for edit family in @herds { family.regroup() }
}

fn Reserve.grow_grass(edit self) {
  claim every place: Place {
    is_raining = weather.rain_on(@seed, @turn).falls_on(place)
    sward_of(@pastures[place]) == rulebook.grown(sward_of((old @pastures)[place]), is_raining)
  }

  rain = @rain()
  for place, edit grass in @pastures { grass.grow(rain.falls_on(place)) }
}

fn Reserve.welcome_calves(edit self) {
  claim every i, was in old @herds {
    @herds[i].places == was.places
      and if rulebook.is_calving_time(was.species, @turn) {
        rulebook.has_calved(was.adults, was.entries, @herds[i], @turn)
      } else {
        identical(@herds[i], was)
      }
  }

  for edit family in @herds {
    if calendar.turn_of_year(@turn) == family.species.calving { family.calve(@turn) }
  }
}
