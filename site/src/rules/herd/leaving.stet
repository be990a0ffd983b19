// The weakest leave the reserve.
part of herd

// An adult who has no strength left walks out of the reserve, to look for grass elsewhere. Only the
// youngest such one in a band goes in a turn, which leaves the ranger time to save the rest.
pub fn Herd.see_off_the_weak(edit self, tag: Tag, turn: Turn) {
  claim @species == old @species and @places == old @places
  claim every adult in @adults { (old @adults).has(adult) }
  claim @adults == rulebook.stayers(old @adults, tag)
  claim @entries == old @entries + rulebook.departure_entries(old @adults, tag, turn)

  // A mother either stays with her calf, or both are recorded as leaving on the same turn.
  claim every adult in old @adults {
    @adults.has(adult) or (adult.is_leaving() and records_leaving(@entries, adult, turn))
  }

  position = @adults.find_last_where(adult => adult.band == tag and adult.is_leaving()) else return
  leaver = @adults.remove(position)
  @entries.push(Entry { turn, event: :departure, id: leaver.id })
  if leaver.calf is some(calf) {
    @entries.push(Entry { turn, event: :departure, id: calf, mother: leaver.id })
  }
}

pub spec fn records_leaving(entries: [Entry], adult: Adult, turn: Turn) -> Bool {
  entries.has(Entry { turn, event: :departure, id: adult.id }) and match adult.calf {
    some(calf) => entries.has(Entry { turn, event: :departure, id: calf, mother: adult.id })
    none => true
  }
}
