// What's true of every herd that play can lead to. These aren't claims on the Herd type itself,
// since those are tested whenever a save is read, and these would be slow. A save gets the
// quicker check in save.stet.
import ./animal { Adult }
import ./register { Entry }

pub spec fn next_id(entries: [Entry]) -> Int { 10 + register.birth_count(entries) }

// Each animal was either one of the first ten or born once, and is there once unless it has left.
pub spec fn answers_to_register(adults: [Adult], entries: [Entry]) -> Bool {
  every id: Int {
    arrivals = (if 0 <= id < 10 { 1 } else { 0 }) + times_born(entries, id)
    arrivals == (if 0 <= id < next_id(entries) { 1 } else { 0 })
      and times_present(adults, id) == arrivals - times_left(entries, id)
  }
}

pub spec fn times_present(adults: [Adult], id: Int) -> Int {
  adults.count(adult => adult.id == id)
    + adults.count(adult => adult.calf is some(calf) and calf == id)
}

pub spec fn times_born(entries: [Entry], id: Int) -> Int {
  entries.count(entry => entry.event == :birth and entry.id == id)
}

pub spec fn times_left(entries: [Entry], id: Int) -> Int {
  entries.count(entry => entry.event == :departure and entry.id == id)
}

// The adults stand in the order of their births, so the front of the list is the eldest. Their
// calves are all younger, and in order too.
pub spec fn is_eldest_first(adults: [Adult], end_id: Int) -> Bool {
  are_calves_in_order(adults, 0, end_id) and every i, adult in adults {
    adult.id < end_id and (every j in 0..i { adults[j].id < adult.id }) and every mother in adults {
      if mother.calf is some(calf) { adult.id < calf }
    }
  }
}

pub spec fn are_calves_in_order(adults: [Adult], first_id: Int, end_id: Int) -> Bool {
  every i, adult in adults {
    if adult.calf is some(id) {
      first_id <= id < end_id and every j in 0..i { (adults[j].calf else -1) < id }
    }
  }
}

// Partway through a calving, the yearlings are younger than all of the adults, and older than the
// calves of those from `at` on.
pub spec fn are_yearlings_in_order(
  yearlings: [Adult],
  adults: [Adult],
  at: Int,
  end_id: Int,
) -> Bool {
  every i, yearling in yearlings {
    yearling.id < end_id
      and (every j in 0..i { yearlings[j].id < yearling.id })
      and every j, adult in adults {
        adult.id < yearling.id and if j >= at and adult.calf is some(calf) { yearling.id < calf }
      }
  }
}
