// The particular reserves that several tests share. Pastures 10, 17 and 18 are Old Well's banks.
import ./playing { with_open }
import ./rules/pasture { Pasture }
import ./rules/reserve { Reserve }
import ./rules/species { Species }
import ./staging { Family, Setting, sized, with_regroupings }

pub const mixed_grass = Pasture { tall: 24, leafy: 18, shoots: 18, moisture: 8 }

// A pasture that's otherwise all grazed. It's lush unless it's given less moisture.
pub fn bank_with(tall: Int, leafy: Int, moisture: Int = 8) -> Pasture {
  Pasture { tall, leafy, lawn: 60 - tall - leafy, moisture }
}

// Bands of 12 and 10 zebras share a lush bank that has only 15 meals. The later one has to choose
// between the last 3 of those and the next bank, which is green and has so many tall tufts.
pub fn two_bands_on_a_bank(green_tufts: Int) -> Setting {
  Setting {
    families: [Family { species: :zebra, places: [18, 18], bands: sized(12, b: 10) }],
    patches: [
      (18, Pasture { tall: 45, lawn: 15, moisture: 8 }),
      (17, Pasture { tall: green_tufts, lawn: 60 - green_tufts, moisture: 3 }),
    ],
  }
}

// A reserve on the last turn of a year, whose families have so many adults. A third have calves.
pub fn on_new_years_eve(adults: [Int; 3]) -> Setting {
  families = Species.all.map(species => {
    size = adults[Int(species)]
    mothers = List.filled_by(size / 3, i => 3 * i)
    Family { species, places: [18], bands: sized(size), mothers }
  })

  Setting { families, turn: 23 }
}

// The cards have about as much to say as they can. All nine bands are thirsty, most have long
// names, and each family has just had departures, a join and a split. `zebras` replaces theirs.
pub fn with_the_most_news(zebras: Family? = none) -> Reserve {
  weak = List.filled_by(30, i => 45 + i)
  var families = Species.all.map(species => Family {
    species,
    places: [30, 31, 31],
    bands: sized(66, b: 5, c: 5),
    weak,
    mothers: [0, 1, 3, 64],
  })

  if zebras is some(family) { families[0] = family }
  ground = Pasture { tall: 30, leafy: 16, shoots: 14, moisture: 4 }
  now = Setting { families, turn: 8, open: [:salt_lick, :crane_pool], ground }.after_a_turn()
  with_regroupings(now, [:join(leader: 231, other: 232), :split(leader: 233, other: 229)])
}

// The same, but the zebras' bands are far from the wildebeest and too large for any pasture.
pub fn with_three_bands_making_do() -> Reserve {
  now = with_the_most_news(zebras: Family {
    species: :zebra,
    places: [36, 34, 14],
    bands: sized(33, b: 20, c: 23),
    weak: [32, 52, 75],
    mothers: [0, 1, 3, 64],
  })

  with_open(now, [])
}

// A save from before there were bands, whose zebras are enough to split twice.
pub fn old_save_of_34_zebras() -> Text {
  zebras = Family { species: :zebra, places: [6], bands: sized(34), strength: 12 }
  Setting { families: [zebras], open: [:salt_lick], ground: mixed_grass }.as_saved_before_bands()
}

// The first band can't get nearer to Old Well than one step, nor the second than two.
pub const one_band_too_far = Setting {
  families: [
    Family { species: :zebra, places: [20, 21], bands: sized(4, b: 4) },
    Family { species: :wildebeest, places: [17], bands: "aaa" },
    Family { species: :gazelle, places: [10], bands: "aaa" },
  ],
  ground: mixed_grass,
}

pub fn ten_zebras_on(bank: Pasture) -> Setting {
  Setting {
    families: [Family { species: :zebra, places: [18], bands: sized(10) }],
    patches: [(18, bank)],
  }
}

pub fn seven_on(bank: Pasture, species: Species) -> Setting {
  Setting { families: [Family { species, places: [18], bands: sized(7) }], patches: [(18, bank)] }
}

// The next bank has ten times the leaves.
pub const zebras_among_shoots = Setting {
  families: [Family { species: :zebra, places: [18], bands: sized(10) }],
  patches: [(18, Pasture { leafy: 6, lawn: 14, shoots: 40, moisture: 8 }), (17, bank_with(0, 60))],
}

// Three bands have a lush bank each. The only mother is last in the third, whose bank has so much
// tall grass and one meal of leaves.
pub fn youngest_zebra_nursing(tall: Int) -> Setting {
  bands = sized(5, b: 5, c: 4)
  Setting {
    families: [Family { species: :zebra, places: [10, 17, 18], bands, mothers: [13] }],
    turn: 5,
    patches: [(10, bank_with(15, 0)), (17, bank_with(15, 0)), (18, bank_with(tall, 3))],
  }
}
