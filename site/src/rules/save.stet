// Reads a reserve from the browser's storage, where anything might have happened to it. The types'
// own claims are tested as it's decoded. This adds what's only proved of a reserve that came from
// play, and goes through each register just twice, so that a long game still loads quickly.
import json
import ./calendar { Turn }
import ./census { Census }
import ./herd { Herd }
import ./register { Event }
import ./reserve { Reserve }

pub fn read(text: Str) -> Reserve? {
  saved = try json.try_decode<Reserve>(text)
  if is_in_order(saved) { saved } else { none }
}

fn is_in_order(saved: Reserve) -> Bool {
  Set.of(saved.water.open).size == saved.water.open.size
    and saved.album.size == saved.turn / calendar.turns_in_year
    and saved.album.all(page => page.families.size == saved.herds.size)
    and saved.herds.all(
      family => answers_roll_call(family, saved.turn) and is_counted_truly(family, saved.album)
    )
}

// Whether the register leaves just these animals, with the eldest first and the calves last.
fn answers_roll_call(family: Herd, today: Turn) -> Bool {
  var present = List.filled_by(herd.founding_count, id => Int(id)), next_id = herd.founding_count
  for entry in family.entries {
    if entry.turn > today { return false }
    match entry.event {
      :birth => {
        if entry.id != next_id { return false }
        present.push(next_id)
        next_id += 1
      }
      :departure => {
        position = present.find(entry.id) else return false
        _ = present.remove(position)
      }
    }
  }

  calves = family.adults.filter_map(adult => adult.calf.map(id => Int(id)))
  present == family.adults.map(adult => Int(adult.id)) + calves
}

// Whether each portrait begins where the last one ended, and has its year's entries.
fn is_counted_truly(family: Herd, album: [Census]) -> Bool {
  var recorded = Map<(Int, Event), Int>(), heads = herd.founding_count
  for entry in family.entries {
    recorded.get_or_insert((calendar.year_of(entry.turn), entry.event), 0) += 1
  }

  for index, page in album {
    (year, tally) = (index + 1, page.families[Int(family.species)])
    (born, left) = (recorded.get((year, :birth)) else 0, recorded.get((year, :departure)) else 0)
    is_true = page.year == year
      and tally.species == family.species
      and (tally.began, tally.born, tally.left) == (heads, born, left)
      and tally.head_count() == heads + born - left
      and tally.calves <= tally.adults
    if not is_true { return false }
    heads = tally.head_count()
  }

  true
}
