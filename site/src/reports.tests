import ./playing { following_the_rain, without_water }
import ./rules/pasture { Pasture }
import ./scenes {
  bank_with, mixed_grass, seven_on, ten_zebras_on, youngest_zebra_nursing, zebras_among_shoots,
}
import ./staging { Family, Setting, sized }

// What the card says of seven zebras' next meal, on a plain that has this grass everywhere.
fn meal_on(grass: Pasture) -> (Text, Bool) {
  zebras = Family { species: :zebra, places: [18], bands: sized(7) }
  now = Setting { families: [zebras], ground: grass }.reserve()
  line = on_herd(now, now.herd(:zebra))[0]
  (line.text, line.is_trouble)
}

test "a meal is trouble if it's dry, or if anyone goes without" {
  expect meal_on(Pasture { tall: 21, lawn: 39, moisture: 1 })
    == ("Staying put: green tall grass for all.", false)
  expect meal_on(Pasture { tall: 21, lawn: 39 }) == ("Staying put: dry tall grass for all.", true)
  expect meal_on(Pasture { tall: 3, lawn: 57, moisture: 8 })
    == ("Staying put: lush tall grass for 1 of 7.", true)
  expect meal_on(Pasture { tall: 2, lawn: 58, moisture: 8 })
    == ("Staying put: no tall grass to eat.", true)
}

fn line_of(setting: Setting, kind: Species = :zebra) -> Text {
  on_band(setting.reserve().plans(kind)[0]).map(line => line.text).join(" ")
}

test "a band's line says how many will make do, if any will" {
  (tall, leafy, ending) = each(
    (18, 12, " 4 make do with leafy grass."),
    (20, 8, " 2 make do with leafy grass."),
    (20, 5, " 1 makes do with leafy grass."),
    (20, 2, ""),
  )
  expect line_of(ten_zebras_on(bank_with(tall, leafy)))
    == "Staying put: lush tall grass for 6 of 10.{ending}"
}

test "making do comes after the meal and before thirst" {
  expect line_of(Setting { ..ten_zebras_on(bank_with(18, 12)), open: [] })
    == "Staying put: lush tall grass for 6 of 10. 4 make do with leafy grass. Too far from water."
  expect line_of(zebras_among_shoots)
    == "Staying put: no tall grass to eat. 2 make do with leafy grass."
}

test "hungry wildebeest aren't said to make do" {
  setting = seven_on(Pasture { tall: 30, shoots: 30, moisture: 8 }, :wildebeest)
  expect line_of(setting, kind: :wildebeest) == "Staying put: no leafy grass to eat."
}

fn zebra_news(now: Reserve) -> List<Text> { on_herd(now, now.herd(:zebra)).map(line => line.text) }

test "a card speaks of newborns on just the turns when their mothers nurse" {
  turn = each(0..34)
  is_nursing = zebra_news(following_the_rain(turn)).any(line => line.contains("newborn"))
  expect is_nursing == (turn is 4..=7 | 28..=31)
}

test "thirsty females are fit to calve at a strength of 7, and at 6 they aren't and don't" {
  expect zebra_news(without_water(1)).last() == "5 of 5 females fit to calve in March."
  expect zebra_news(without_water(2)).last() == "0 of 5 females fit to calve in March."
  expect zebra_news(without_water(4)).last() == "No calves this year."
}

// Ten zebras have just had five calves, on a plain that has this grass everywhere.
fn nursing_on(ground: Pasture) -> Reserve {
  zebras = Family { species: :zebra, places: [18], bands: sized(10), mothers: [0, 1, 3, 4, 6] }
  Setting { families: [zebras], turn: 4, ground }.reserve()
}

test "nursing mothers are in trouble on lush ground that has nothing for them to eat" {
  now = nursing_on(Pasture { lawn: 60, moisture: 8 })
  expect on_herd(now, now.herd(:zebra)).last()
    == Report { text: "5 newborn: mothers need lush grass until May.", is_trouble: true }
}

test "the line about mothers is trouble just when the meal then weakens one of them" {
  (tall, moisture) = (3 * each(0..=10), each(0, 4, 5))
  before = nursing_on(Pasture { tall, lawn: 60 - tall, moisture })
  var after = copy before
  after.advance()
  (was, zebras) = (before.herd(:zebra), after.herd(:zebra))
  is_any_weaker = zebras.adults.any(adult => {
    adult.calf is not none
      and was.adults.any(earlier => earlier.id == adult.id and earlier.strength > adult.strength)
  })

  expect on_herd(before, was).last()?.is_trouble == is_any_weaker
}

// The first band has a lush pasture to itself, and the second has this one.
fn are_mothers_in_trouble(mothers: List<Int>, grass: Pasture) -> Bool {
  now = Setting {
    families: [Family { species: :zebra, places: [0, 36], bands: sized(3, b: 5), mothers }],
    turn: 5,
    open: [],
    patches: [(0, mixed_grass), (36, grass)],
  }.reserve()

  on_herd(now, now.herd(:zebra))[0].is_trouble
}

test "the warning about mothers covers every band, and only their mothers" {
  (green, lush_for_two) =
    (Pasture { tall: 60, moisture: 4 }, Pasture { tall: 6, lawn: 54, moisture: 8 })
  expect are_mothers_in_trouble([0, 3], green) and not are_mothers_in_trouble([0, 1], green)
  expect are_mothers_in_trouble([0, 6], lush_for_two)
  expect not are_mothers_in_trouble([0, 4], lush_for_two)
}

test "a nursing mother who makes do is in trouble, even on a lush pasture" {
  (tall, is_trouble) = each((9, true), (12, false))
  now = youngest_zebra_nursing(tall).reserve()
  expect on_herd(now, now.herd(:zebra))[0]
    == Report { text: "1 newborn: mothers need lush grass until May.", is_trouble }
}

fn news_of_leavers(weak: List<Int>, mothers: List<Int>) -> Text? {
  families = [Family { species: :zebra, places: [17, 18], bands: "ababababab", weak, mothers }]
  zebra_news(Setting { families }.after_a_turn()).last()
}

test "a card counts those who have just left, and doesn't take two adults for a mother and calf" {
  expect news_of_leavers([7], [7]) == "A mother and her calf have just left."
  expect news_of_leavers([6, 7], []) == "2 have just left the reserve."
  expect news_of_leavers([6, 7], [7]) == "3 have just left the reserve."
  expect news_of_leavers([6, 7], [6, 7]) == "4 have just left the reserve."
}
