// A family, which keeps one register however many bands it lives in.
import json { Json }
import ./animal { Adult, Id }
import ./band { Band, Regrouping, Tag, most_bands }
import ./calendar { Turn }
import ./pasture { Pasture }
import ./plain { Place }
import ./register { Entry }
import ./roll_call { next_id, times_born, times_left, times_present }
import ./rulebook
import ./species { Species }

pub const founding_count = 10

// A yearling starts out with its mother's strength, or with this if she has less.
const least_yearling_strength = 4

const founders: List<Adult> = [
  Adult { id: 0, strength: 8, calf: 7 },
  Adult { id: 1, strength: 8, calf: 8 },
  Adult { id: 2, strength: 8 },
  Adult { id: 3, strength: 8, calf: 9 },
  Adult { id: 4, strength: 8 },
  Adult { id: 5, strength: 8 },
  Adult { id: 6, strength: 8 },
]

// `places` has each band's pasture under its tag, and means nothing for a tag that nobody wears.
// `regroupings` has just those of the last turn.
pub type Herd {
  pub readonly species: Species,
  pub readonly places: [Place; most_bands],
  pub readonly adults: List<Adult>,
  pub readonly entries: List<Entry>,
  pub readonly regroupings: List<Regrouping> = [],
}
  // The head count always matches the recorded births and departures.
  claim heads(@adults) == founding_count + register.births(@entries) - register.departures(@entries)
  // Every calf is with the mother who bore it.
  // allow(slow-guard): Three pastures only feed about a hundred adults, so the outer loop stays short.
  claim every adult in @adults { has_own_calf(adult, @entries) }
  claim every method {
    if (old self).is_in_good_order() { @is_in_good_order() }
  }

pub Herd is Json {
  version = 2
  fn upgrade(take old: HerdV1) -> Herd {
    Herd {
      species: old.species,
      places: [old.place; most_bands],
      adults: old.adults,
      entries: old.entries,
    }
  }
}

// A family as it was saved before there were bands.
type HerdV1 { species: Species, place: Place, adults: List<Adult>, entries: List<Entry> }
  claim heads(@adults) == founding_count + register.births(@entries) - register.departures(@entries)
  // allow(slow-guard): A pasture only feeds a few dozen adults, so the outer loop stays short.
  claim every adult in @adults { has_own_calf(adult, @entries) }

pub HerdV1 is Json

fn has_own_calf(adult: Adult, entries: [Entry]) -> Bool {
  calf = adult.calf else return true
  founders.any(founder => founder.id == adult.id and founder.calf == calf)
    or entries.any(entry => entry.event == :birth and entry.id == calf and entry.mother == adult.id)
}

fn heads(adults: [Adult]) -> Int { adults.sum(adult => adult.head_count()) }
pub fn mothers_to_be(adults: [Adult]) -> Int { adults.count(adult => adult.can_calve()) }

// A new herd is in good order, and every method keeps it so.
pub spec fn Herd.is_in_good_order(self) -> Bool {
  roll_call.answers_to_register(@adults, @entries)
    and roll_call.is_eldest_first(@adults, next_id(@entries))
}

pub fn Herd.new(species: Species, place: Place) -> Herd {
  claim result.is_in_good_order()

  Herd { species, places: [place; most_bands], adults: founders, entries: [] }
}

pub fn Herd.head_count(self) -> Int { heads(@adults) }
pub fn Herd.calf_count(self) -> Int { @adults.count(adult => adult.calf is not none) }

// The adults' average strength, rounded down.
pub fn Herd.strength(self) -> Int {
  @adults.sum(adult => Int(adult.strength)) / max(@adults.size, 1)
}

// The bands, in the order of their eldest adults.
pub fn Herd.bands(self) -> List<Band> {
  claim rulebook.are_bands_of(result, self)
  claim result.size <= 3
  claim every other in result {
    other.adults.size == rulebook.band_size(@adults, other.tag)
      and rulebook.seniority(@adults, other.tag) < @adults.size
  }

  claim every tag: Tag {
    result.any(other => other.tag == tag)
      or (rulebook.band_size(@adults, tag) == 0
        and rulebook.seniority(@adults, tag) == @adults.size)
  }

  var bands = List<Band>()
  for at, eldest in @adults {
    // The bands so far are those of the adults so far.
    invariant every adult in @adults[..at] { bands.any(other => other.tag == adult.band) }
    invariant every other in bands { rulebook.seniority(@adults, other.tag) < at }
    invariant rulebook.are_in_order(bands, self)

    tag = eldest.band
    if bands.any(earlier => earlier.tag == tag) { continue }
    adults = @adults.filter(adult => adult.band == tag)
    bands.push(Band { species: @species, tag, place: @places[tag], adults })
  }

  bands
}

pub fn Herd.walk_to(edit self, tag: Tag, place: Place) {
  require plain.is_nearby(@places[tag], place)

  @places[tag] = place
}

// A band's adults eat one at a time, each from what the ones before it have left.
pub fn Herd.graze(edit self, tag: Tag, edit grass: Pasture, turn: Turn, is_thirsty: Bool) {
  spec species = old @species
  spec meals = rulebook.meals(old grass, species, rulebook.band_size(old @adults, tag))
  spec hungry = rulebook.band_size(old @adults, tag) - meals
  spec make_do_meals = min(hungry, rulebook.make_do_meals_in(old grass, species))
  claim rulebook.has_lost_meals(old grass, grass, species, meals, make_do_meals)

  // Those whose meals were taken from the pasture are the only ones to get the good of one.
  claim identical(self, Herd { ..old self, adults: @adults }) and @adults.size == old @adults.size
  claim every i, adult in old @adults {
    elders = rulebook.elders_in_band(old @adults, i)
    meal = rulebook.meal_after(elders, meals, make_do_meals, (old grass).richness())
    after = adult.after_meal(meal, species.is_nursing(turn), is_thirsty)
    @adults[i] == if adult.band == tag { after } else { adult }
  }

  for edit adult in @adults {
    if adult.band != tag { continue }
    meal = grass.feed(@species)
    adult = adult.after_meal(meal, @species.is_nursing(turn), is_thirsty)
  }
}

// An adult who has no strength left walks out of the reserve, to look for grass elsewhere. Only the
// youngest such one in a band goes in a turn, which leaves the ranger time to save the rest.
pub fn Herd.see_off_the_weak(edit self, tag: Tag, turn: Turn) {
  claim @species == old @species and @places == old @places
  claim @entries.starts_with(old @entries)
  claim every adult in @adults { (old @adults).has(adult) }
  claim @adults == rulebook.stayers(old @adults, tag)
  claim @entries == old @entries + rulebook.departures(old @adults, tag, turn)

  // A mother either stays with her calf, or both are recorded as leaving on the same turn.
  claim every adult in old @adults {
    @adults.has(adult) or (adult.is_leaving() and records_leaving(@entries, adult, turn))
  }

  position = @adults.find_last_where(adult => adult.band == tag and adult.is_leaving()) else return
  leaver = @adults.remove(position)
  @entries.push(Entry { turn, event: :departure, id: leaver.id })
  if leaver.calf is some(calf) {
    @entries.push(Entry { turn, event: :departure, id: calf, mother: leaver.id })
  }
}

pub spec fn records_leaving(entries: [Entry], adult: Adult, turn: Turn) -> Bool {
  entries.has(Entry { turn, event: :departure, id: adult.id }) and match adult.calf {
    some(calf) => entries.has(Entry { turn, event: :departure, id: calf, mother: adult.id })
    none => true
  }
}

// Last year's calves join the adults of their mothers' bands, and every female who is strong enough
// has a new one.
pub fn Herd.calve(edit self, turn: Turn) {
  claim @species == old @species and @places == old @places
  claim @entries.starts_with(old @entries)
  claim @head_count() == old @head_count() + mothers_to_be(old @adults)
  claim rulebook.has_calved(old @adults, old @entries, self, turn)

  var parents = List<Adult>(), yearlings = List<Adult>()
  spec before = self
  for at, adult in @adults {
    // The register only gains births, so the ones that were written earlier still stand.
    invariant @entries.starts_with(before.entries)
    invariant register.departures(@entries) == register.departures(before.entries)
    invariant register.births(@entries)
      == register.births(before.entries) + mothers_to_be(@adults[..at])
    invariant heads(parents) + heads(yearlings)
      == heads(@adults[..at]) + mothers_to_be(@adults[..at])

    // Each new calf is recorded under the mother who is given it.
    invariant every parent in parents { has_own_calf(parent, @entries) }

    // A yearling is too young for one.
    invariant every yearling in yearlings { yearling.calf is none }

    // So far, it has all gone by the rulebook.
    invariant parents.size == at and yearlings == rulebook.yearlings(@adults[..at])
    invariant every i in 0..at { rulebook.is_after_calving(@adults[i], parents[i]) }
    invariant @entries == before.entries + rulebook.births(parents, turn)

    // Each new calf takes the next number, and nobody else comes or goes.
    spec first_id = next_id(before.entries)
    spec end_id = next_id(@entries)

    invariant every id: Int {
      born = if first_id <= id < end_id { 1 } else { 0 }
      times_born(@entries, id) == times_born(before.entries, id) + born
        and times_left(@entries, id) == times_left(before.entries, id)
        and times_present(parents + yearlings, id) == times_present(@adults[..at], id) + born
    }

    // The yearlings keep their mothers' order, and so do the new calves, who are younger still.
    invariant if before.is_in_good_order() {
      roll_call.are_yearlings_in_order(yearlings, @adults, at, first_id)
    }

    invariant roll_call.are_calves_in_order(parents, first_id, end_id)

    if adult.calf is some(id) {
      strength = max(adult.strength, least_yearling_strength)
      yearlings.push(Adult { id, strength, band: adult.band })
    }

    calf: Id? = if adult.can_calve() { founding_count + register.births(@entries) } else { none }
    if calf is some(id) {
      @entries.push(Entry { turn, event: :birth, id, mother: adult.id })
    }

    parents.push(Adult { ..adult, calf })
  }

  @adults = parents + yearlings
}

// Small bands join, and then a large one splits. Each happens once at most.
pub fn Herd.regroup(edit self) {
  claim rulebook.has_regrouped(old self, self)
  claim @species == old @species and @entries == old @entries
  claim @adults.size == old @adults.size and @calf_count() == old @calf_count()

  spec before = self
  @regroupings.clear()
  @join_small_bands()
  spec joined = self
  @split_largest_band()
  prove rulebook.has_joined(before, joined) and rulebook.has_split(joined, self)
}

fn Herd.join_small_bands(edit self) {
  claim rulebook.has_joined(old self, self)

  (host, guest) = @pair_to_join() else return
  spec before = @adults
  for at, edit adult in @adults {
    invariant every i in 0..at {
      @adults[i] == rulebook.merged(before, host.tag, guest.tag)[i]
    }

    if adult.band == guest.tag { adult.band = host.tag }
  }

  prove @adults == rulebook.merged(before, host.tag, guest.tag)
  @regroupings.push(:join(leader: host.leader(), other: guest.leader()))
}

fn Herd.pair_to_join(self) -> (Band, Band)? {
  claim match result {
    some((host, guest)) => rulebook.is_first_to_join(self, host.tag, guest.tag)
    none => every host: Tag {
      every guest: Tag { not rulebook.can_join(self, host, guest) }
    }
  }

  bands = @bands()
  prove every host: Tag {
    every guest: Tag {
      if rulebook.can_join(self, host, guest) {
        any j in 1..bands.size {
          any i in 0..j {
            bands[i].tag == host and bands[j].tag == guest and bands[i].can_join(bands[j])
          }
        }
      }
    }
  }

  if bands.size >= 2 and bands[0].can_join(bands[1]) { return (bands[0], bands[1]) }
  if bands.size < 3 { return none }
  if bands[0].can_join(bands[2]) { return (bands[0], bands[2]) }
  if bands[1].can_join(bands[2]) { (bands[1], bands[2]) } else { none }
}

fn Herd.split_largest_band(edit self) {
  claim rulebook.has_split(old self, self)

  new_tag = @free_tag() else return
  largest = @largest_band() else return
  if largest.adults.size < band.least_to_split { return }

  @places[new_tag] = largest.place
  var does_stay = true
  spec before = @adults
  for at, edit adult in @adults {
    invariant does_stay == (rulebook.band_size(before[..at], largest.tag) % 2 == 0)
    invariant every i in 0..at {
      @adults[i] == rulebook.halved(before, largest.tag, new_tag)[i]
    }

    if adult.band != largest.tag { continue }
    if not does_stay { adult.band = new_tag }
    does_stay = not does_stay
  }

  prove @adults == rulebook.halved(before, largest.tag, new_tag)
  @regroupings.push(:split(leader: largest.leader(), other: largest.adults[1].id))
}

fn Herd.free_tag(self) -> Tag? {
  claim match result {
    some(tag) => rulebook.band_size(@adults, tag) == 0
    none => every tag: Tag { rulebook.band_size(@adults, tag) > 0 }
  }

  band.tags.first_where(tag => @adults.all(adult => adult.band != tag))
}

// Of those that tie, this is the earliest.
fn Herd.largest_band(self) -> Band? {
  claim match result {
    some(largest) => rulebook.is_largest(@adults, largest.tag)
      and largest.adults.size == rulebook.band_size(@adults, largest.tag)
      and largest.place == @places[largest.tag]
    none => every tag: Tag { rulebook.band_size(@adults, tag) == 0 }
  }

  @bands().min_by(other => -other.adults.size)
}
