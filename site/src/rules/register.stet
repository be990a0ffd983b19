// The record of births and departures, in which each entry is about one animal.
import json { Json }
import ./animal { Adult, Id }
import ./calendar { Turn }

pub type Event = birth | departure

pub Event is Json

// `mother` is given if the animal was a calf at the time.
pub data Entry { turn: Turn, event: Event, id: Id, mother: Id? = none }

pub Entry is Json

pub fn birth_count(entries: [Entry]) -> Int { entries.count(entry => entry.event == :birth) }

pub fn departure_count(entries: [Entry]) -> Int {
  entries.count(entry => entry.event == :departure)
}
