// What must never happen to a herd, which guards against a slip in the rulebook itself. Each lemma
// requires only what Reserve.advance claims of the herd that `was` and the `family` that it became.
import ./animal { Adult }
import ./calendar { Turn }
import ./herd { Herd }
import ./pasture { Pasture }
import ./rulebook
import ./water { Water }

// One herd's turn, with all that went into it.
pub spec data Passage {
  was: Herd,
  family: Herd,
  grass: Pasture,
  pools: Water,
  turn: Turn,
  next_turn: Turn,
}

spec fn Passage.is_by_the_book(self) -> Bool {
  rulebook.has_had_its_turn(@was, @family, @grass, @pools, @turn, @next_turn)
}

spec fn Passage.grazers(self) -> [Adult] {
  rulebook.fed(
    @was.adults,
    @was.species,
    @grass,
    @turn,
    not rulebook.can_drink(@family.place, @pools),
  )
}

spec fn Passage.keeps(self, adult: Adult) -> Bool {
  @family.adults.any(stayer => stayer.id == adult.id)
}

// An adult is either still there, or written down as leaving on this turn along with any calf.
pub proof fn nobody_vanishes(step: Passage, at: Int) {
  require step.is_by_the_book() and 0 <= at < step.was.adults.size

  spec adult = step.was.adults[at]
  claim step.keeps(adult) or herd.records_leaving(step.family.entries, adult, step.turn)

  // The three eldest stay, and so does anyone who had more than half of their strength.
  claim if adult.id < 3 or adult.strength > 6 { step.keeps(adult) }

  if rulebook.leaver(step.grazers()) is some(gone) {
    if at < gone { prove step.family.adults[at].id == adult.id }
    if at > gone { prove step.family.adults[at - 1].id == adult.id }
  } else {
    prove step.family.adults[at].id == adult.id
  }
}

pub proof fn one_adult_goes_at_most_and_no_entry_is_lost(step: Passage) {
  require step.is_by_the_book()
  claim step.family.adults.size >= step.was.adults.size - 1
  claim step.family.entries.starts_with(step.was.entries)
}

// Between calvings, no calf is lost, gained or swapped by an adult who stays.
pub proof fn calves_keep_their_mothers(step: Passage) {
  require step.is_by_the_book() and not rulebook.is_calving_time(step.was.species, step.next_turn)
  claim every adult in step.family.adults {
    step.was.adults.any(earlier => earlier.id == adult.id and earlier.calf == adult.calf)
  }
}

// On any grass but the richest, a nursing mother ends the turn weaker, if she had any strength.
pub proof fn mothers_need_lush_grass(step: Passage) {
  require step.is_by_the_book() and step.next_turn == step.turn + 1
  require rulebook.is_nursing_time(step.was.species, step.turn) and step.grass.richness() != :lush
  claim every adult in step.family.adults {
    adult.calf is none
      or adult.strength == 0
      or step.was.adults.any(
        earlier => earlier.id == adult.id and earlier.strength > adult.strength
      )
  }
}
