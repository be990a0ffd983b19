// Sets up a reserve as a test wants it, by writing a save.
import json
import ./playing { with_open }
import ./rules/animal { Adult, Strength }
import ./rules/pasture { Pasture }
import ./rules/plain { Place }
import ./rules/register { Entry }
import ./rules/reserve { Reserve }
import ./rules/save
import ./rules/species { Species }
import ./rules/water { WaterPoint }

// `bands` has a letter for each adult, eldest first: a, b or c for the band on the first, second or
// third of `places`. The adults are numbered from 0. Those in `weak` have no strength, and those in
// `mothers` have a calf.
pub data Family {
  species: Species,
  places: List<Place>,
  bands: Text,
  strength: Strength = 8,
  weak: List<Int> = [],
  mothers: List<Int> = [],
}

// The letters for bands of these sizes, where each band is older than the next.
pub fn sized(a: Int, b: Int = 0, c: Int = 0) -> Text {
  "a".repeat(a) + "b".repeat(b) + "c".repeat(c)
}

fn Family.as_saved(self) -> Text {
  var adults = List<Adult>(), entries = List<Entry>()
  for id in @bands.size..10 { entries.push(Entry { turn: 0, event: :departure, id }) }
  for id in 10..@bands.size {
    entries.push(Entry { turn: 0, event: :birth, id, mother: 0 })
  }

  for id, letter in @bands.bytes {
    calf = @mothers.find(id).map(position => max(@bands.size, 10) + position)
    if calf is some(born) {
      entries.push(Entry { turn: 0, event: :birth, id: born, mother: id })
    }

    strength = if @weak.has(id) { 0 } else { @strength }
    adults.push(Adult { id, strength, calf, band: letter - 'a' })
  }

  places = List.filled_by(3, tag => @places.get(tag) else 0)
  json.fill(
    `{"stet_version":2,"species":?,"places":?,"adults":?,"entries":?}`,
    @species,
    places,
    adults,
    entries,
  )
}

// A family that isn't given is three adults in the north-east corner. At turn 12 nobody is nursing,
// and no calves are due for seven turns. Old Well's banks are pastures 10, 17 and 18.
pub data Setting {
  families: List<Family>,
  turn: Int = 12,
  open: List<WaterPoint> = [:old_well],
  ground: Pasture = Pasture { lawn: 60 },
  patches: List<(Place, Pasture)> = [],
}

pub const mixed_grass = Pasture { tall: 24, leafy: 18, shoots: 18, moisture: 8 }

pub fn Setting.as_saved(self) -> Text {
  var pastures = List.filled(plain.pasture_count, @ground)
  for (place, grass) in @patches { pastures[place] = grass }
  herds = Species.all.map(species => {
    family = @families.first_where(it => it.species == species)
    (family else Family { species, places: [6], bands: "aaa" }).as_saved()
  })

  plain_text =
    `"pastures":` + json.encode(pastures) + `,"water":{"open":` + json.encode(@open) + "}"
  "\{\"seed\":1,\"turn\":{@turn},{plain_text},\"herds\":[{herds.join(",")}],\"album\":[]}"
}

pub fn Setting.reserve(self) -> Reserve { save.read(@as_saved()) else panic("it isn't in order") }

pub fn Setting.after_a_turn(self) -> Reserve {
  var now = @reserve()
  now.advance()
  now
}

// The ticket's two zebra bands, on a lush bank that has 15 meals and beside a green one.
pub fn two_bands_on_a_bank(green_tufts: Int) -> Setting {
  Setting {
    families: [Family { species: :zebra, places: [18, 18], bands: sized(12, b: 10) }],
    patches: [
      (18, Pasture { tall: 45, lawn: 15, moisture: 8 }),
      (17, Pasture { tall: green_tufts, lawn: 60 - green_tufts, moisture: 3 }),
    ],
  }
}

// A reserve on the last turn of a year, whose families have so many adults. A third have calves.
pub fn on_new_years_eve(adults: [Int; 3]) -> Setting {
  families = Species.all.map(species => {
    size = adults[Int(species)]
    mothers = List.filled_by(size / 3, i => 3 * i)
    Family { species, places: [18], bands: sized(size), mothers }
  })

  Setting { families, turn: 23 }
}

// The cards have about as much to say as they can. All nine bands are thirsty, most have long
// names, and each family has just had departures, a join and a split. `zebras` replaces theirs.
pub fn with_the_most_news(zebras: Family? = none) -> Reserve {
  weak = List.filled_by(30, i => 45 + i)
  var families = Species.all.map(species => Family {
    species,
    places: [30, 31, 31],
    bands: sized(66, b: 5, c: 5),
    weak,
    mothers: [0, 1, 3, 64],
  })

  if zebras is some(family) { families[0] = family }
  ground = Pasture { tall: 30, leafy: 16, shoots: 14, moisture: 4 }
  now = Setting { families, turn: 8, open: [:salt_lick, :crane_pool], ground }.after_a_turn()
  news = `"regroupings":[{"join":[231,232]},{"split":[233,229]}]`
  save.read(json.encode(now).replace(`"regroupings":[]`, news)) else panic("it isn't in order")
}

// The same, but the zebras' bands are far from the wildebeest and too large for any pasture.
pub fn with_three_bands_making_do() -> Reserve {
  now = with_the_most_news(zebras: Family {
    species: :zebra,
    places: [36, 34, 14],
    bands: sized(33, b: 20, c: 23),
    weak: [32, 52, 75],
    mothers: [0, 1, 3, 64],
  })

  with_open(now, [])
}

// The ticket's 34 zebras, in a save from before there were bands.
pub fn old_save_of_34_zebras() -> Text {
  zebras = Family { species: :zebra, places: [6], bands: sized(34), strength: 12 }
  Setting { families: [zebras], open: [:salt_lick], ground: mixed_grass }.as_saved()
    .replace(`"stet_version":2,`, "")
    .replace(`"places":[6,0,0]`, `"place":6`)
    .replace(`,"band":0`, "")
}

// The first band can't get nearer to Old Well than one step, nor the second than two.
pub const one_band_too_far = Setting {
  families: [
    Family { species: :zebra, places: [20, 21], bands: sized(4, b: 4) },
    Family { species: :wildebeest, places: [17], bands: "aaa" },
    Family { species: :gazelle, places: [10], bands: "aaa" },
  ],
  ground: mixed_grass,
}

// The rest of it is grazed, and it's lush unless it's given less moisture.
pub fn bank_with(tall: Int, leafy: Int, moisture: Int = 8) -> Pasture {
  Pasture { tall, leafy, lawn: 60 - tall - leafy, moisture }
}

pub fn ten_zebras_on(bank: Pasture) -> Setting {
  Setting {
    families: [Family { species: :zebra, places: [18], bands: sized(10) }],
    patches: [(18, bank)],
  }
}

pub fn seven_on(bank: Pasture, species: Species) -> Setting {
  Setting { families: [Family { species, places: [18], bands: sized(7) }], patches: [(18, bank)] }
}

// The next bank has ten times the leaves.
pub const zebras_among_shoots = Setting {
  families: [Family { species: :zebra, places: [18], bands: sized(10) }],
  patches: [(18, Pasture { leafy: 6, lawn: 14, shoots: 40, moisture: 8 }), (17, bank_with(0, 60))],
}

// Three bands have a lush bank each. The only mother is last in the third, whose bank has so much
// tall grass and one meal of leaves.
pub fn youngest_zebra_nursing(tall: Int) -> Setting {
  bands = sized(5, b: 5, c: 4)
  Setting {
    families: [Family { species: :zebra, places: [10, 17, 18], bands, mothers: [13] }],
    turn: 5,
    patches: [(10, bank_with(15, 0)), (17, bank_with(15, 0)), (18, bank_with(tall, 3))],
  }
}
