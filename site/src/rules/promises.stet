// What must never happen to a herd, which guards against a slip in the rulebook itself. Each lemma
// requires only what Reserve.advance claims of the herd that `was` and the `family` that it became.
import ./animal { Adult }
import ./band { Tag }
import ./calendar { Turn }
import ./herd { Herd }
import ./choice { Pastures }
import ./plan { Plan }
import ./rulebook
import ./water { Water }

// One herd's turn, with all that went into it.
pub spec data Passage {
  was: Herd,
  family: Herd,
  plans: [Plan],
  pastures: Pastures,
  pools: Water,
  turn: Turn,
  next_turn: Turn,
}

spec fn Passage.is_by_the_book(self) -> Bool {
  rulebook.are_plans_for(@plans, @was, @pastures, @pools)
    and rulebook.has_had_its_turn(@was, @family, @plans, @turn, @next_turn)
}

spec fn Passage.grazers(self) -> [Adult] { rulebook.fed(@was.adults, @was.species, @plans, @turn) }

spec fn Passage.keeps(self, adult: Adult) -> Bool {
  @family.adults.any(stayer => stayer.id == adult.id)
}

// An adult is either still there, or written down as leaving on this turn along with any calf.
pub proof fn nobody_vanishes(step: Passage, at: Int) {
  require step.is_by_the_book() and 0 <= at < step.was.adults.size

  spec adult = step.was.adults[at]
  claim step.keeps(adult) or herd.records_leaving(step.family.entries, adult, step.turn)

  // The three eldest stay, and so does anyone who had more than half of their strength.
  claim if adult.id < 3 or adult.strength > 6 { step.keeps(adult) }
}

pub proof fn a_band_loses_one_adult_at_most_and_no_entry_is_lost(step: Passage, tag: Tag) {
  require step.is_by_the_book()
  claim rulebook.band_size(step.family.adults, tag) >= rulebook.band_size(step.was.adults, tag) - 1
  claim step.family.entries.starts_with(step.was.entries)
}

// Between calvings, no calf is lost, gained or swapped by an adult who stays.
pub proof fn calves_keep_their_mothers(step: Passage) {
  require step.is_by_the_book() and not rulebook.is_calving_time(step.was.species, step.next_turn)
  claim every adult in step.family.adults {
    step.was.adults.any(earlier => earlier.id == adult.id and earlier.calf == adult.calf)
  }
}

// On any grass but the richest, a nursing mother ends the turn weaker, if she had any strength.
pub proof fn mothers_need_lush_grass(step: Passage) {
  require step.is_by_the_book() and step.next_turn == step.turn + 1
  require rulebook.is_nursing_time(step.was.species, step.turn)
  claim every adult in step.family.adults {
    adult.calf is none
      or adult.strength == 0
      or step.pastures[step.family.places[adult.band]].richness() == :lush
      or step.was.adults.any(
        earlier => earlier.id == adult.id and earlier.strength > adult.strength
      )
  }
}
