test "it's always raining somewhere, and never on most of the plain" (seed: u32, turn: u16) {
  rain = rain_on(seed, turn)
  expect 1 <= plain.places.count(place => rain.falls_on(place)) <= 9
}

test "the rain never jumps, even at the new year" (seed: u32) {
  for turn in 0..50 {
    expect rain_on(seed, turn).center.distance_to(rain_on(seed, turn + 1).center) < 1.2
  }
}

test "the rain goes west, north, east and south" (seed: u32, year: u8) {
  start = Int(year) * 24
  expect rain_on(seed, start).center.x < middle.x
  expect rain_on(seed, start + 5).center.y < middle.y
  expect rain_on(seed, start + 11).center.x > middle.x
  expect rain_on(seed, start + 17).center.y > middle.y
}

expect rain_on(1, 5) != rain_on(1, 29)
expect rain_on(1, 5) != rain_on(2, 5)
expect rain_on(1, 12).radius < rain_on(1, 11).radius

test "the rain is smaller from July to September" {
  turn = each(0..48)
  is_dry = calendar.month_of(turn) is "July" | "August" | "September"
  expect rain_on(1, turn).radius == if is_dry { 1.0 } else { 1.35 }
}

// In how many of a hundred reserves the rain goes wide of this stop's water point.
fn corners_cut(stop: Int) -> Int {
  point = WaterPoint.all[stop % stops_in_year]
  List
    .filled_by(100, seed => stop_spot(u32(seed), stop))
    .count(spot => spot.distance_to(point.spot()) > 0.75)
}

test "the rain cuts about three corners in ten, but not the very first" {
  expect corners_cut(each(0, 1, 2, 4, 6, 8)) == 0
  expect 20 <= corners_cut(each(3, 5, 7, 9)) <= 45
}
