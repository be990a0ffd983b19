fn graze_bare(edit pasture: Pasture, species: Species) -> Int {
  var meals = 0
  while pasture.serve(species) { meals += 1 }
  meals
}

test "each mouth takes only its own grass, and only once" {
  var pasture = Pasture { tall: 31, leafy: 18, shoots: 11 }
  expect graze_bare(edit pasture, :zebra) == 10
  expect pasture == Pasture { tall: 1, stubble: 30, leafy: 18, shoots: 11 }
  expect graze_bare(edit pasture, :wildebeest) == 9
  expect graze_bare(edit pasture, :gazelle) == 5
  expect pasture == Pasture { tall: 1, stubble: 30, lawn: 28, shoots: 1 }
}

fn meals_in_order(order: [Species], turns_apart: Int) -> List<Int> {
  var pasture = Pasture { tall: 60, moisture: 8 }, meals = List<Int>()
  for species in order {
    meals.push(graze_bare(edit pasture, species))
    for _ in 0..turns_apart { pasture.grow(false) }
  }

  meals
}

test "zebras prepare the grass for wildebeest, and they for gazelles" {
  // 70% of 60 tufts come back as 42 leaves, and 70% of those as 30 shoots.
  expect meals_in_order([:zebra, :wildebeest, :gazelle], 1) == [20, 21, 15]
  expect meals_in_order([:gazelle, :wildebeest, :zebra], 1) == [0, 0, 20]
}

test "a herd that follows too soon or too late finds nothing" {
  expect meals_in_order([:zebra, :wildebeest, :gazelle], each(0, 24)) == [20, 0, 0]
}

test "stubble hardly comes back in dry ground" {
  var pasture = Pasture { stubble: 60 }
  pasture.grow(false)
  expect pasture == Pasture { stubble: 54, leafy: 6 }
}

test "two rains make a pasture lush, and it dries out in six turns" {
  var pasture = Pasture { tall: 60 }, seen = List<Richness>()
  for turn in 0..7 {
    pasture.grow(turn < 2)
    seen.push(pasture.richness())
  }

  expect seen == [:green, :lush, :lush, :green, :green, :green, :green]
  pasture.grow(false)
  expect pasture.richness() == :dry
}

// A turn without rain leaves the ground one drier than this.
fn grown(take pasture: Pasture, moisture: Moisture) -> Pasture {
  pasture.moisture = moisture
  pasture.grow(false)
  pasture
}

test "a tenth of grazed grass comes back in dry ground, half in green and 70% in lush" {
  grazed = Pasture { stubble: 40, lawn: 20 }
  expect grown(grazed, 1) == Pasture { stubble: 36, leafy: 4, lawn: 18, shoots: 2 }
  expect grown(grazed, 2) == Pasture { stubble: 20, leafy: 20, lawn: 10, shoots: 10, moisture: 1 }
  expect grown(grazed, 5) == Pasture { stubble: 20, leafy: 20, lawn: 10, shoots: 10, moisture: 4 }
  expect grown(grazed, 6) == Pasture { stubble: 12, leafy: 28, lawn: 6, shoots: 14, moisture: 5 }
}

test "a fifth of standing grass ages in dry ground, and a tenth in green or lush" {
  standing = Pasture { leafy: 40, shoots: 20 }
  expect grown(standing, 1) == Pasture { tall: 8, leafy: 36, shoots: 16 }
  expect grown(standing, 2) == Pasture { tall: 4, leafy: 38, shoots: 18, moisture: 1 }
  expect grown(standing, 6) == Pasture { tall: 4, leafy: 38, shoots: 18, moisture: 5 }
}

test "the last tuft of each stage moves on too, by just one stage" {
  expect grown(Pasture { tall: 56, stubble: 1, leafy: 1, lawn: 1, shoots: 1 }, 0)
    == Pasture { tall: 57, leafy: 2, shoots: 1 }
}
