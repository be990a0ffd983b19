// Once a year, calves grow up and new ones are born.
part of herd

// A yearling starts out with its mother's strength, or with this if she has less.
const least_yearling_strength = 4

pub fn mothers_to_be(adults: [Adult]) -> Int { adults.count(adult => adult.can_calve()) }

// Last year's calves join the adults of their mothers' bands, and every female who is strong enough
// has a new one.
pub fn Herd.calve(edit self, turn: Turn) {
  claim @species == old @species and @places == old @places
  claim @entries.starts_with(old @entries)
  claim @head_count() == old @head_count() + mothers_to_be(old @adults)
  claim rulebook.has_calved(old @adults, old @entries, self, turn)

  var parents = List<Adult>(), yearlings = List<Adult>()
  spec before = self
  for at, adult in @adults {
    // The register only gains births, so the ones that were written earlier still stand.
    invariant @entries.starts_with(before.entries)
    invariant register.departure_count(@entries) == register.departure_count(before.entries)
    invariant register.birth_count(@entries)
      == register.birth_count(before.entries) + mothers_to_be(@adults[..at])
    invariant heads(parents) + heads(yearlings)
      == heads(@adults[..at]) + mothers_to_be(@adults[..at])

    // Each new calf is recorded under the mother who is given it.
    invariant every parent in parents { has_own_calf(parent, @entries) }

    // A yearling is too young for one.
    invariant every yearling in yearlings { yearling.calf is none }

    // So far, it has all gone by the rulebook.
    invariant parents.size == at and yearlings == rulebook.yearlings(@adults[..at])
    invariant every i in 0..at { rulebook.is_after_calving(@adults[i], parents[i]) }
    invariant @entries == before.entries + rulebook.birth_entries(parents, turn)

    // Each new calf takes the next number, and nobody else comes or goes.
    spec first_id = next_id(before.entries)
    spec end_id = next_id(@entries)

    invariant every id: Int {
      born = if first_id <= id < end_id { 1 } else { 0 }
      times_born(@entries, id) == times_born(before.entries, id) + born
        and times_left(@entries, id) == times_left(before.entries, id)
        and times_present(parents + yearlings, id) == times_present(@adults[..at], id) + born
    }

    // The yearlings keep their mothers' order, and so do the new calves, who are younger still.
    invariant if before.is_in_good_order() {
      roll_call.are_yearlings_in_order(yearlings, @adults, at, first_id)
    }

    invariant roll_call.are_calves_in_order(parents, first_id, end_id)

    if adult.calf is some(id) {
      strength = max(adult.strength, least_yearling_strength)
      yearlings.push(Adult { id, strength, band: adult.band })
    }

    calf: Id? = if adult.can_calve() {
      founding_count + register.birth_count(@entries)
    } else {
      none
    }

    if calf is some(id) {
      @entries.push(Entry { turn, event: :birth, id, mother: adult.id })
    }

    parents.push(Adult { ..adult, calf })
  }

  @adults = parents + yearlings
}
