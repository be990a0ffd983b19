import json
import ./helpers { following_the_rain, without_water }
import ./rules/pasture { Pasture }

// What the card says of seven zebras' next meal, on a plain that has this grass everywhere.
fn meal_on(grass: Pasture) -> (Text, Bool) {
  first = Reserve(1)
  everywhere = json.encode(List.filled(plain.pasture_count, grass))
  now = json.decode<Reserve>(json.encode(first).replace(json.encode(first.pastures), everywhere))
  line = on_herd(now, now.herd(:zebra))[0]
  (line.text, line.is_trouble)
}

test "a meal is trouble if it's dry, or if anyone goes without" {
  expect meal_on(Pasture { tall: 21, lawn: 39, moisture: 1 })
    == ("Staying put: green tall grass for all.", false)
  expect meal_on(Pasture { tall: 21, lawn: 39 }) == ("Staying put: dry tall grass for all.", true)
  expect meal_on(Pasture { tall: 3, lawn: 57, moisture: 8 })
    == ("Staying put: lush tall grass for 1 of 7.", true)
  expect meal_on(Pasture { tall: 2, lawn: 58, moisture: 8 })
    == ("Staying put: no tall grass to eat.", true)
}

fn zebra_news(now: Reserve) -> List<Text> { on_herd(now, now.herd(:zebra)).map(line => line.text) }

test "a card speaks of newborns on just the turns when their mothers nurse" {
  turn = each(0..34)
  is_nursing = zebra_news(following_the_rain(turn)).any(line => line.contains("newborn"))
  expect is_nursing == (turn is 4..=7 | 28..=31)
}

test "thirsty females are fit to calve at a strength of 7, and at 6 they aren't and don't" {
  expect zebra_news(without_water(1)).last() == "5 of 5 females fit to calve in March."
  expect zebra_news(without_water(2)).last() == "0 of 5 females fit to calve in March."
  expect zebra_news(without_water(4)).last() == "No calves this year."
}
