import ../playing { following_the_rain, without_water }
import ./register { Entry }

// Where each number in a text begins and ends.
fn numbers_in(text: Str) -> List<(Int, Int)> {
  var spans = List<(Int, Int)>(), start = 0
  for at, byte in text.bytes {
    if byte.is_digit() { continue }
    if at > start { spans.push((start, at)) }
    start = at + 1
  }

  spans
}

fn head_count_before(entries: [Entry], turn: Int) -> Int {
  earlier = entries.filter(entry => entry.turn < turn)
  10 + register.birth_count(earlier) - register.departure_count(earlier)
}

fn expect_good_order(now: Reserve) {
  expect now.album.size == now.turn / 24
  for i, family in now.herds {
    // Each adult is older than the next, and each animal is there once unless it has left.
    ids = family.adults.map(adult => Int(adult.id))
    calves = family.adults.filter_map(adult => adult.calf.map(id => Int(id)))
    gone = family.entries.filter(entry => entry.event == :departure).map(entry => Int(entry.id))
    expect ids == ids.sorted()
    expect (ids + calves + gone).sorted()
      == List.filled_by(10 + register.birth_count(family.entries), id => Int(id))

    for past, page in now.album {
      tally = page.families[i]
      expect page.year == past + 1 and tally.calves <= tally.adults
      expect tally.began == head_count_before(family.entries, 24 * past)
      expect tally.head_count() == head_count_before(family.entries, 24 * page.year)
      expect tally.began + tally.born - tally.left == tally.head_count()
    }
  }
}

// At turn 52 the zebras have just split.
test "a save with any one number changed is refused, or is in good order and stays so" {
  set_time_limit(120s)
  text = json.encode(each(following_the_rain(50), following_the_rain(52), without_water(24)))
  wrong = each("0", "11", "47", "9223372036854775807")
  for (start, end) in numbers_in(text) {
    var now = read("{text[..start]}{wrong}{text[end..]}") else continue
    expect_good_order(now)
    for _ in 0..24 { now.advance() }
    expect_good_order(now)
    expect read(json.encode(now)) == now
  }
}

test "a save is refused if it has a pool twice, a family out of place or one missing" {
  text = json.encode(following_the_rain(24))
  (from, to) = each(
    (`"open":["hippo_pan"`, `"open":["baobab"`),
    (`"species":"zebra","adults"`, `"species":"gazelle","adults"`),
    (`"album":[`, `"album":[{"year":1,"families":[]}],"spare":[`),
  )
  expect read(text) is not none and read(text.replace(from, to)) is none
}

// The last version without bands wrote this, after following the rain for 100 turns.
const before_bands: Str = embed "before_bands.json"

test "a reserve that was saved before there were bands opens with one band to a family" {
  now = read(before_bands) else panic("it wasn't read")
  bands = now.herds.flat_map(family => family.bands())
  expect bands.map(band => (Int(band.place), Int(band.adults.size)))
    == [(15, 32), (23, 21), (31, 16)]
  expect now.turn == 100 and now.album.size == 4 and read(json.encode(now)) == now
}

test "a game of a hundred years is read back" {
  set_time_limit(120s)
  played = following_the_rain(2400)
  expect read(json.encode(played)) == played
}
