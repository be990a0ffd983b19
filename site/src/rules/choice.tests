import ./herd { Herd }

// Every herd here stands on pasture 18, in the middle, between 17 and 19.
fn choice_of(
  family: Herd,
  patches: [(Place, Pasture)],
  open: List<water.WaterPoint> = [],
) -> Place {
  var pastures = List.filled(plain.pasture_count, Pasture { lawn: 60 })
  for (place, grass) in patches { pastures[place] = grass }
  choose(family.bands()[0], pastures, Water { open })
}

const zebras = Herd(:zebra, 18)
const dry_hay = Pasture { tall: 60 }
const lush_hay = Pasture { tall: 60, moisture: 8 }

test "each family goes to the grass that its own mouth can use" {
  patches: List<(Place, Pasture)> = [
    (17, dry_hay),
    (19, Pasture { leafy: 60 }),
    (26, Pasture { shoots: 60 }),
  ]
  expect choice_of(zebras, patches) == 17
  expect choice_of(Herd(:wildebeest, 18), patches) == 19
  expect choice_of(Herd(:gazelle, 18), patches) == 26
}

test "a herd stays unless something nearby is better" {
  expect choice_of(zebras, [(20, lush_hay)]) == 18
  expect choice_of(zebras, [(17, dry_hay), (18, dry_hay), (19, dry_hay)]) == 18
}

test "open water decides between two like pastures" {
  expect choice_of(zebras, [(17, lush_hay), (19, lush_hay)], open: [:fig_tree]) == 17
  expect choice_of(zebras, [(17, lush_hay), (19, lush_hay)], open: [:red_bank]) == 19
}

test "lush grass is worth one more step than dry grass, but not two" {
  expect choice_of(zebras, [(17, dry_hay), (19, lush_hay)], open: [:old_well]) == 19
  expect choice_of(zebras, [(17, dry_hay), (19, lush_hay)], open: [:fig_tree]) == 17
}

test "a dry meal for all beats a lush one for a few" {
  expect choice_of(zebras, [(17, Pasture { tall: 9, leafy: 51, moisture: 8 }), (19, dry_hay)]) == 19
}

fn appeal(grass: Pasture, walk: Steps?) -> Int {
  Prospect { grass, walk }.appeal_to(zebras.bands()[0])
}

test "a meal for all is worth 50 if it's dry, 75 if it's green and 100 if it's lush" {
  green_hay = Pasture { tall: 60, moisture: 4 }
  expect [appeal(dry_hay, 0), appeal(green_hay, 0), appeal(lush_hay, 0)] == [50, 75, 100]
}

test "each step from water costs 40" {
  expect [appeal(lush_hay, 1), appeal(lush_hay, 3), appeal(lush_hay, none)] == [60, -20, 100]
}

test "a herd walks a step further from water for three more meals in seven, but not for two" {
  (for_four, for_five) =
    (Pasture { tall: 12, leafy: 48, moisture: 8 }, Pasture { tall: 15, leafy: 45, moisture: 8 })
  expect choice_of(zebras, [(17, for_four), (19, lush_hay)], open: [:old_well]) == 19
  expect choice_of(zebras, [(17, for_five), (19, lush_hay)], open: [:old_well]) == 17
}

test "of two pastures that would feed them all, a herd takes the one with more to spare" {
  just_enough = Pasture { tall: 21, leafy: 39 }
  expect choice_of(zebras, [(18, just_enough), (19, dry_hay)]) == 19
}
