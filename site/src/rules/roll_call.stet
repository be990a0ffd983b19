// What's true of every herd that play can lead to. These aren't claims on the Herd type, since
// those are tested whenever a save is read, and that would slow down a long game.
import ./animal { Adult, Id }
import ./register { Entry }

// Each animal was either one of the first ten or born once, and is there once unless it has left.
pub spec fn answers_to_register(adults: [Adult], entries: [Entry]) -> Bool {
  every id: Int {
    arrivals = (if 0 <= id < 10 { 1 } else { 0 }) + times_born(entries, id)
    arrivals == (if 0 <= id < 10 + register.births(entries) { 1 } else { 0 })
      and times_present(adults, id) == arrivals - times_left(entries, id)
  }
}

pub spec fn times_present(adults: [Adult], id: Int) -> Int {
  adults.count(adult => adult.id == id)
    + adults.count(adult => adult.calf is some(calf) and calf == id)
}

pub spec fn times_born(entries: [Entry], id: Int) -> Int {
  entries.count(entry => entry.event == :birth and entry.id == id)
}

pub spec fn times_left(entries: [Entry], id: Int) -> Int {
  entries.count(entry => entry.event == :departure and entry.id == id)
}
