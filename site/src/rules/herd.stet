// A family, which keeps one register however many bands it lives in. Each thing that can happen to
// it has a part in herd/.
import json { Json }
import ./animal { Adult, Id }
import ./band { Band, Regrouping, Tag, most_bands }
import ./calendar { Turn }
import ./pasture { Pasture }
import ./plain { Place }
import ./register { Entry }
import ./roll_call { next_id, times_born, times_left, times_present }
import ./rulebook
import ./species { Species }

part herd/grazing, herd/leaving, herd/calving, herd/regrouping, herd/saving

pub const founding_count = 10

const founders: List<Adult> = [
  Adult { id: 0, strength: 8, calf: 7 },
  Adult { id: 1, strength: 8, calf: 8 },
  Adult { id: 2, strength: 8 },
  Adult { id: 3, strength: 8, calf: 9 },
  Adult { id: 4, strength: 8 },
  Adult { id: 5, strength: 8 },
  Adult { id: 6, strength: 8 },
]

// `places` has each band's pasture under its tag, and means nothing for a tag that nobody wears.
// `regroupings` has just those of the last turn.
pub type Herd {
  pub readonly species: Species,
  pub readonly places: [Place; most_bands],
  pub readonly adults: List<Adult>,
  pub readonly entries: List<Entry>,
  pub readonly regroupings: List<Regrouping> = [],
}
  // The head count always matches the recorded births and departures.
  claim heads(@adults)
    == founding_count + register.birth_count(@entries) - register.departure_count(@entries)
  // Every calf is with the mother who bore it.
  // allow(slow-guard): Three pastures only feed about a hundred adults, so the outer loop stays short.
  claim every adult in @adults { has_own_calf(adult, @entries) }
  claim every method {
    if (old self).is_in_good_order() { @is_in_good_order() }
  }

fn has_own_calf(adult: Adult, entries: [Entry]) -> Bool {
  calf = adult.calf else return true
  founders.any(founder => founder.id == adult.id and founder.calf == calf)
    or entries.any(entry => entry.event == :birth and entry.id == calf and entry.mother == adult.id)
}

fn heads(adults: [Adult]) -> Int { adults.sum(adult => adult.head_count()) }

// A new herd is in good order, and every method keeps it so.
pub spec fn Herd.is_in_good_order(self) -> Bool {
  roll_call.answers_to_register(@adults, @entries)
    and roll_call.is_eldest_first(@adults, next_id(@entries))
}

pub fn Herd.new(species: Species, place: Place) -> Herd {
  claim result.is_in_good_order()

  Herd { species, places: [place; most_bands], adults: founders, entries: [] }
}

pub fn Herd.head_count(self) -> Int { heads(@adults) }
pub fn Herd.calf_count(self) -> Int { @adults.count(adult => adult.calf is not none) }

// The adults' average strength, rounded down.
pub fn Herd.strength(self) -> Int {
  @adults.sum(adult => Int(adult.strength)) / max(@adults.size, 1)
}

// The bands, in the order of their eldest adults.
pub fn Herd.bands(self) -> List<Band> {
  claim rulebook.are_bands_of(result, self)
  claim result.size <= 3
  claim every other in result {
    other.adults.size == rulebook.band_size(@adults, other.tag)
      and rulebook.seniority(@adults, other.tag) < @adults.size
  }

  claim every tag: Tag {
    result.any(other => other.tag == tag)
      or (rulebook.band_size(@adults, tag) == 0
        and rulebook.seniority(@adults, tag) == @adults.size)
  }

  var bands = List<Band>()
  for at, eldest in @adults {
    // The bands so far are those of the adults so far.
    invariant every adult in @adults[..at] { bands.any(other => other.tag == adult.band) }
    invariant every other in bands { rulebook.seniority(@adults, other.tag) < at }
    invariant rulebook.are_in_order(bands, self)

    tag = eldest.band
    if bands.any(earlier => earlier.tag == tag) { continue }
    adults = @adults.filter(adult => adult.band == tag)
    bands.push(Band { species: @species, tag, place: @places[tag], adults })
  }

  bands
}
