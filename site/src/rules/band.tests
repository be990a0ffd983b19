import ../readings { leaders }
import ../scenes { mixed_grass, old_save_of_34_zebras }
import ../staging { Family, Setting, sized }
import ./herd { Herd }
import ./save

fn sizes(family: Herd) -> List<Int> { family.bands().map(band => Int(band.adults.size)) }
fn ids(band: Band) -> List<Int> { band.adults.map(adult => Int(adult.id)) }

// With no water and no grass, every band stays where it is.
fn after_a_turn(places: List<Place>, bands: Str, mothers: List<Int> = []) -> Herd {
  families = [Family { species: :wildebeest, places, bands, mothers }]
  Setting { families, open: [] }.after_a_turn().herd(:wildebeest)
}

test "a band splits at 16 adults, and calves don't count" {
  expect sizes(after_a_turn([18], sized(15), mothers: [0, 1, 3, 4, 6, 7, 9])) == [15]
  expect sizes(after_a_turn([18], sized(16))) == [8, 8]
}

test "a band that yearlings bring to 17 splits in the same turn, and each newborn is with its mother" {
  zebras = Setting {
    families: [
      Family { species: :zebra, places: [18], bands: sized(15), strength: 12, mothers: [0, 1] },
    ],
    turn: 3,
    patches: [(18, mixed_grass)],
  }.after_a_turn().herd(:zebra)

  expect zebras.bands().map(ids) == [[0, 2, 4, 6, 8, 10, 12, 14, 16], [1, 3, 5, 7, 9, 11, 13, 15]]
  expect zebras.bands().map(band => Int(band.place)) == [18, 18]
  expect zebras.regroupings == [:split(leader: 0, other: 1)]
  births = zebras.entries.filter(entry => entry.turn == 4)
  expect births.size == 10 and births.all(birth => {
    zebras.adults.any(adult => birth.mother == adult.id and adult.calf == birth.id)
  })
}

test "the largest band splits, or the earlier of two that tie" {
  expect leaders(after_a_turn([17, 18], sized(16, b: 17))) == [0, 16, 17]
  expect leaders(after_a_turn([17, 18], sized(16, b: 16))) == [0, 1, 16]
  expect leaders(after_a_turn([17, 18], "b".repeat(16) + "a".repeat(16))) == [0, 1, 16]
}

test "two bands on one pasture join if they have 12 adults or fewer, however many calves" {
  joined = after_a_turn([18, 18], "ababababab" + "aa", mothers: [0, 1, 3, 4, 6, 7, 9, 10])
  expect joined.bands().map(ids) == [[0, 1, 2, 3, 4, 5, 6, 7, 8, 9, 10, 11]]
  expect joined.calf_count() == 8 and joined.regroupings == [:join(leader: 0, other: 1)]
  expect sizes(after_a_turn([18, 18], sized(7, b: 6))) == [7, 6]
  expect sizes(after_a_turn([18, 19], sized(7, b: 5))) == [7, 5]
}

test "only one pair joins: the first with the second, or else with the third, or else the last two" {
  expect sizes(after_a_turn([18, 18, 18], sized(3, b: 4, c: 5))) == [7, 5]
  expect sizes(after_a_turn([18, 18, 18], sized(5, b: 8, c: 4))) == [9, 8]
  expect sizes(after_a_turn([18, 18, 18], sized(10, b: 5, c: 4))) == [10, 9]
  expect sizes(after_a_turn([18, 18, 18], "aaaccccbbbbb")) == [7, 5]
}

test "a join makes room for a split in the same turn" {
  family = after_a_turn([17, 18, 18], sized(20, b: 4, c: 5))
  expect family.bands().map(band => (Int(band.place), Int(band.adults.size)))
    == [(17, 10), (17, 10), (18, 9)]
  expect family.regroupings == [:join(leader: 20, other: 24), :split(leader: 0, other: 1)]
}

test "an old save's 34 zebras split once a turn, until there are three bands" {
  var now = save.read(old_save_of_34_zebras()) else panic("it wasn't read")
  expect sizes(now.herd(:zebra)) == [34]
  now.advance()
  expect sizes(now.herd(:zebra)) == [17, 17]
  for _ in 0..2 {
    now.advance()
    expect sizes(now.herd(:zebra)) == [9, 17, 8] and leaders(now.herd(:zebra)) == [0, 1, 2]
  }

  expect now.herd(:zebra).regroupings == []
}
