// Bands join and split.
part of herd

// Small bands join, and then a large one splits. Each happens once at most.
pub fn Herd.regroup(edit self) {
  claim rulebook.has_regrouped(old self, self)
  claim @species == old @species and @entries == old @entries
  claim @adults.size == old @adults.size and @calf_count() == old @calf_count()

  spec before = self
  @regroupings.clear()
  @join_small_bands()
  spec joined = self
  @split_largest_band()
  prove rulebook.has_joined(before, joined) and rulebook.has_split(joined, self)
}

fn Herd.join_small_bands(edit self) {
  claim rulebook.has_joined(old self, self)

  (host, guest) = @pair_to_join() else return
  spec before = @adults
  for at, edit adult in @adults {
    invariant every i in 0..at {
      @adults[i] == rulebook.merged(before, host.tag, guest.tag)[i]
    }

    if adult.band == guest.tag { adult.band = host.tag }
  }

  prove @adults == rulebook.merged(before, host.tag, guest.tag)
  @regroupings.push(:join(leader: host.leader(), other: guest.leader()))
}

fn Herd.pair_to_join(self) -> (Band, Band)? {
  claim match result {
    some((host, guest)) => rulebook.is_first_to_join(self, host.tag, guest.tag)
    none => every host: Tag {
      every guest: Tag { not rulebook.can_join(self, host, guest) }
    }
  }

  bands = @bands()
  prove every host: Tag {
    every guest: Tag {
      if rulebook.can_join(self, host, guest) {
        any j in 1..bands.size {
          any i in 0..j {
            bands[i].tag == host and bands[j].tag == guest and bands[i].can_join(bands[j])
          }
        }
      }
    }
  }

  if bands.size >= 2 and bands[0].can_join(bands[1]) { return (bands[0], bands[1]) }
  if bands.size < 3 { return none }
  if bands[0].can_join(bands[2]) { return (bands[0], bands[2]) }
  if bands[1].can_join(bands[2]) { (bands[1], bands[2]) } else { none }
}

fn Herd.split_largest_band(edit self) {
  claim rulebook.has_split(old self, self)

  new_tag = @free_tag() else return
  largest = @largest_band() else return
  if largest.adults.size < band.least_to_split { return }

  @places[new_tag] = largest.place
  var does_stay = true
  spec before = @adults
  for at, edit adult in @adults {
    invariant does_stay == (rulebook.band_size(before[..at], largest.tag) % 2 == 0)
    invariant every i in 0..at {
      @adults[i] == rulebook.halved(before, largest.tag, new_tag)[i]
    }

    if adult.band != largest.tag { continue }
    if not does_stay { adult.band = new_tag }
    does_stay = not does_stay
  }

  prove @adults == rulebook.halved(before, largest.tag, new_tag)
  @regroupings.push(:split(leader: largest.leader(), other: largest.adults[1].id))
}

fn Herd.free_tag(self) -> Tag? {
  claim match result {
    some(tag) => rulebook.band_size(@adults, tag) == 0
    none => every tag: Tag { rulebook.band_size(@adults, tag) > 0 }
  }

  band.tags.first_where(tag => @adults.all(adult => adult.band != tag))
}

// Of those that tie, this is the earliest.
fn Herd.largest_band(self) -> Band? {
  claim match result {
    some(largest) => rulebook.is_largest(@adults, largest.tag)
      and largest.adults.size == rulebook.band_size(@adults, largest.tag)
      and largest.place == @places[largest.tag]
    none => every tag: Tag { rulebook.band_size(@adults, tag) == 0 }
  }

  @bands().min_by(other => -other.adults.size)
}
