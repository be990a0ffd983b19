// A slow, plain model of a family's turn, written from the rules' words. Here each band has a list
// of its own, and there are no tags.
import random
import ../playing { follow_the_rain, following_the_rain, keep_open }
import ../staging { Family, Setting }
import ./animal { Adult }
import ./herd { Herd }
import ./pasture { Pasture, Richness }
import ./plain { Place }
import ./register { Entry }
import ./reserve { Reserve }
import ./species { Species }
import ./water { WaterPoint }

data Group { place: Place, adults: List<Adult> }
data Model { kind: Species, groups: List<Group>, entries: List<Entry> }

fn model_of(family: Herd) -> Model {
  groups = family.bands().map(band => Group {
    place: band.place,
    adults: band.adults.map(adult => Adult { ..adult, band: 0 }),
  })

  // The rules don't say which band's departures are written first.
  entries = family.entries.sorted_by(entry => (entry.turn, Int(entry.event), entry.id))
  Model { kind: family.species, groups, entries }
}

// Each band walks, and eats its own grass. This returns what each adult had, by its number.
fn Model.graze(edit self, now: Reserve, edit pastures: List<Pasture>) -> Map<Int, Richness> {
  var meals = Map<Int, Richness>()
  for edit group in @groups {
    (kind, mouths, from) = (@kind, group.adults.size, group.place)
    nearby = plain.places.filter(place => plain.is_nearby(from, place))
    ranked = nearby.sorted_by(place => {
      grass = pastures[place]
      food = min(grass.meals_for(kind), mouths) * grass.richness().worth / mouths
      (40 * (now.water.walk_from(place) else 0) - food, -grass.food_for(kind), place != from)
    })

    group.place = ranked[0]
    edit grass = pastures[group.place]
    for adult in group.adults {
      if grass.serve(kind) { meals[adult.id] = grass.richness() }
    }
  }

  meals
}

fn Model.make_do(self, edit meals: Map<Int, Richness>, edit pastures: List<Pasture>) {
  for group in @groups {
    edit grass = pastures[group.place]
    for adult in group.adults {
      if meals.has(adult.id) or grass.leafy < 3 { continue }
      grass = Pasture { ..grass, leafy: grass.leafy - 3, stubble: grass.stubble + 3 }
      meals[adult.id] = if grass.richness() == :lush { :green } else { :dry }
    }
  }
}

fn Model.digest(edit self, now: Reserve, meals: Map<Int, Richness>) {
  for edit group in @groups {
    is_thirsty = (now.water.walk_from(group.place) else 2) > 1
    for edit adult in group.adults {
      adult = adult.after_meal(meals.get(adult.id), @kind.is_nursing(now.turn), is_thirsty)
    }
  }
}

fn Model.leave(edit self, turn: Int) {
  for edit group in @groups {
    at = group.adults.find_last_where(adult => adult.strength == 0 and adult.id >= 3) else continue
    leaver = group.adults.remove(at)
    @entries.push(Entry { turn, event: :departure, id: leaver.id })
    if leaver.calf is some(id) {
      @entries.push(Entry { turn, event: :departure, id, mother: leaver.id })
    }
  }

  @put_in_order()
}

fn Model.calve(edit self, turn: Int) {
  mothers = @groups
    .flat_map(group => group.adults.filter(adult => adult.can_calve()))
    .map(adult => Int(adult.id))
    .sorted()
  first_id = 10 + register.birth_count(@entries)
  for i, mother in mothers {
    @entries.push(Entry { turn, event: :birth, id: first_id + i, mother })
  }

  for edit group in @groups {
    yearlings = group.adults.filter_map(mother => mother.calf.map(id => Adult {
      id,
      strength: max(mother.strength, 4),
    }))

    for edit adult in group.adults { adult.calf = mothers.find(adult.id).map(i => first_id + i) }
    group.adults.extend(yearlings)
  }
}

fn Model.join(edit self) {
  for (i, j) in [(0, 1), (0, 2), (1, 2)] {
    if j >= @groups.size or @groups[i].place != @groups[j].place { continue }
    if @groups[i].adults.size + @groups[j].adults.size > 12 { continue }
    guests = @groups.remove(j)
    @groups[i].adults.extend(guests.adults)
    return @put_in_order()
  }
}

fn Model.split(edit self) {
  most = @groups.map(group => group.adults.size).max() else return
  if @groups.size == 3 or most < 16 { return }
  whole = @groups.remove(@groups.find_where(group => group.adults.size == most) else panic("lost"))
  for half in 0..2 {
    adults = whole.adults.chunks(2).filter_map(pair => pair.get(half))
    @groups.push(Group { place: whole.place, adults })
  }

  @put_in_order()
}

fn Model.put_in_order(edit self) {
  @groups.retain(group => not group.adults.is_empty())
  for edit group in @groups { group.adults.sort_by(adult => adult.id) }
  @groups.sort_by(group => group.adults[0].id)
  @entries.sort_by(entry => (entry.turn, Int(entry.event), entry.id))
}

fn advance_and_compare(edit now: Reserve) {
  var models = now.herds.map(model_of), pastures: List<Pasture> = copy now.pastures
  var meals = List<Map<Int, Richness>>()
  for edit model in models { meals.push(model.graze(now, edit pastures)) }

  // Once every family has had its own grass, the zebras make do with what's left.
  models[0].make_do(edit meals[0], edit pastures)
  for i, edit model in models {
    model.digest(now, meals[i])
    model.leave(now.turn)
    if (now.turn + 1) % 24 == model.kind.calving { model.calve(now.turn + 1) }
    model.join()
    model.split()
  }

  now.advance()
  for place, edit grass in pastures { grass.grow(now.rain().falls_on(place)) }
  expect now.herds.map(model_of) == models
  expect now.pastures == pastures
}

// The ranger follows the rain, and leaves the water alone for a while after each stray click.
test "a grown reserve goes as the model does" (clicks: [WaterPoint?; 12]) {
  set_time_limit(120s)
  var now = following_the_rain(100)
  for click in clicks {
    if click is some(point) { keep_open(edit now, point) } else { follow_the_rain(edit now) }
    for _ in 0..3 { advance_and_compare(edit now) }
  }
}

test "any three bands, however they're mixed and however weak, go as the model does" (seed: u32) {
  set_time_limit(120s)
  var rng = random.new(seed)
  families = Species.all.map(species => {
    (size, tag_count) = (3 + rng.below(36), 1 + rng.below(3))
    ids = List.filled_by(size, id => Int(id))
    Family {
      species,
      places: List.filled_by(3, _ => 17 + rng.below(2)),
      bands: ids.map(_ => ["b", "c", "a"][rng.below(tag_count)]).join(""),
      weak: ids.filter(_ => rng.chance(0.2)),
      mothers: ids.filter(id => id % 3 != 2 and rng.chance(0.5)),
    }
  })

  patches = plain.places.map(place => {
    (tall, leafy, shoots) = (rng.below(21), rng.below(21), rng.below(21))
    lawn = 60 - tall - leafy - shoots
    (place, Pasture { tall, leafy, shoots, lawn, moisture: rng.below(9) })
  })

  var now = Setting { families, turn: 1 + rng.below(20), patches }.reserve()
  for _ in 0..8 { advance_and_compare(edit now) }
}
