// The count that's taken at the end of each year, for its portrait.
import json { Json }
import ./calendar
import ./herd { Herd }
import ./register
import ./rulebook
import ./species { Species }

pub data Tally { species: Species, adults: Size, calves: Size, began: Int, born: Int, left: Int }
pub data Census { year: Int, families: List<Tally> }

pub Tally is Json
pub Census is Json

// The animals are counted on the plain, and the other figures come from the register.
pub fn take_census(herds: [Herd], year: Int) -> Census {
  claim rulebook.is_census_of(result, herds, year)

  Census { year, families: herds.map(family => tally(family, year)) }
}

fn tally(family: Herd, year: Int) -> Tally {
  claim result.began + result.born - result.left == family.head_count()
  claim result.adults + result.calves == family.head_count()
  claim rulebook.is_tally_of(result, family, year)

  earlier = family.entries.filter(entry => calendar.year_of(entry.turn) < year)
  recent = family.entries.filter(entry => calendar.year_of(entry.turn) >= year)
  Tally {
    species: family.species,
    adults: family.adults.size,
    calves: family.calf_count(),
    began: herd.founding_count + register.birth_count(earlier) - register.departure_count(earlier),
    born: register.birth_count(recent),
    left: register.departure_count(recent),
  }
}

pub fn Tally.head_count(self) -> Int { @adults + @calves }
pub fn Census.head_count(self) -> Int { @families.sum(family => family.head_count()) }

// What a portrait is called, once it has at least so many animals in it.
pub table Rank    | title: Str            | least: Int {
  survivors       | "The Survivors"       | 0
  families        | "Three Families"      | 30
  procession      | "A Procession"        | 55
  migration       | "A Migration"         | 80
  great_migration | "The Great Migration" | 105
  river_of_hooves | "A River of Hooves"   | 160
  endless_plain   | "The Endless Plain"   | 220
}

pub fn Census.rank(self) -> Rank {
  Rank.all.last_where(rank => rank.least <= @head_count()) else :survivors
}

pub fn Census.next_rank(self) -> Rank? { Rank.all.first_where(rank => rank.least > @head_count()) }
