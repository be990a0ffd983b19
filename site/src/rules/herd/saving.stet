// How a family is saved, today and before there were bands.
part of herd

pub Herd is Json {
  version = 2
  fn upgrade(take old: HerdV1) -> Herd {
    Herd {
      species: old.species,
      places: [old.place; most_bands],
      adults: old.adults,
      entries: old.entries,
    }
  }
}

// A family as it was saved before there were bands.
type HerdV1 { species: Species, place: Place, adults: List<Adult>, entries: List<Entry> }
  claim heads(@adults)
    == founding_count + register.birth_count(@entries) - register.departure_count(@entries)
  // allow(slow-guard): A pasture only feeds a few dozen adults, so the outer loop stays short.
  claim every adult in @adults { has_own_calf(adult, @entries) }

pub HerdV1 is Json
