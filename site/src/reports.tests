import json
import ./helpers { following_the_rain, without_water }
import ./rules/pasture { Pasture }

fn covered_in(grass: Pasture, now: Reserve) -> Reserve {
  everywhere = json.encode(List.filled(plain.pasture_count, grass))
  json.decode<Reserve>(json.encode(now).replace(json.encode(now.pastures), everywhere))
}

// What the card says of seven zebras' next meal, on a plain that has this grass everywhere.
fn meal_on(grass: Pasture) -> (Text, Bool) {
  now = covered_in(grass, Reserve(1))
  line = on_herd(now, now.herd(:zebra))[0]
  (line.text, line.is_trouble)
}

test "a meal is trouble if it's dry, or if anyone goes without" {
  expect meal_on(Pasture { tall: 21, lawn: 39, moisture: 1 })
    == ("Staying put: green tall grass for all.", false)
  expect meal_on(Pasture { tall: 21, lawn: 39 }) == ("Staying put: dry tall grass for all.", true)
  expect meal_on(Pasture { tall: 3, lawn: 57, moisture: 8 })
    == ("Staying put: lush tall grass for 1 of 7.", true)
  expect meal_on(Pasture { tall: 2, lawn: 58, moisture: 8 })
    == ("Staying put: no tall grass to eat.", true)
}

fn zebra_news(now: Reserve) -> List<Text> { on_herd(now, now.herd(:zebra)).map(line => line.text) }

test "a card speaks of newborns on just the turns when their mothers nurse" {
  turn = each(0..34)
  is_nursing = zebra_news(following_the_rain(turn)).any(line => line.contains("newborn"))
  expect is_nursing == (turn is 4..=7 | 28..=31)
}

test "thirsty females are fit to calve at a strength of 7, and at 6 they aren't and don't" {
  expect zebra_news(without_water(1)).last() == "5 of 5 females fit to calve in March."
  expect zebra_news(without_water(2)).last() == "0 of 5 females fit to calve in March."
  expect zebra_news(without_water(4)).last() == "No calves this year."
}

test "nursing mothers are in trouble on lush ground that has nothing for them to eat" {
  now = covered_in(Pasture { lawn: 60, moisture: 8 }, following_the_rain(4))
  expect on_herd(now, now.herd(:zebra)).last()
    == Report { text: "5 newborn: mothers need lush grass until May.", is_trouble: true }
}

test "the line about mothers is trouble just when the meal then weakens one of them" {
  (tall, moisture) = (3 * each(0..=10), each(0, 4, 5))
  before = covered_in(Pasture { tall, lawn: 60 - tall, moisture }, following_the_rain(4))
  var after = copy before
  after.advance()
  (was, zebras) = (before.herd(:zebra), after.herd(:zebra))
  is_any_weaker = zebras.adults.any(adult => {
    adult.calf is not none
      and was.adults.any(earlier => earlier.id == adult.id and earlier.strength > adult.strength)
  })

  expect on_herd(before, was).last()?.is_trouble == is_any_weaker
}
