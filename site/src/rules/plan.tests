import ../readings { leaders, strengths }
import ../scenes { one_band_too_far, two_bands_on_a_bank }
import ../staging { Family, Setting, sized }
import ./register { Entry }
import ./reserve { Reserve }

fn by_band(now: Reserve) -> List<List<Adult>> { now.herd(:zebra).bands().map(band => band.adults) }
fn places(now: Reserve) -> List<Int> { now.herd(:zebra).bands().map(band => Int(band.place)) }

test "a later band goes elsewhere if an earlier one will leave too little" {
  after = two_bands_on_a_bank(30).after_a_turn()
  expect places(after) == [18, 17]
  expect by_band(after).map(strengths) == [List.filled(12, 10), List.filled(10, 9)]
}

test "bands that share a pasture eat in turn, and a later one's eldest get what's left" {
  before = two_bands_on_a_bank(9).reserve()
  var family = copy before.herd(:zebra), pastures: Pastures = copy before.pastures
  carry_out(before.plans(:zebra), edit family, edit pastures, before.turn)
  expect pastures[18] == Pasture { stubble: 45, lawn: 15, moisture: 8 }

  after = two_bands_on_a_bank(9).after_a_turn()
  expect places(after) == [18, 18]
  expect by_band(after).map(strengths) == [List.filled(12, 10), [10, 10, 10, 6, 6, 6, 6, 6, 6, 6]]
}

test "the band with the elder leader eats first, whatever its tag or the age of its others" {
  after = Setting {
    families: [Family { species: :zebra, places: [10, 18, 18], bands: "acbbbbbbbcccccc" }],
    patches: [(18, Pasture { tall: 27, lawn: 33, moisture: 8 })],
  }.after_a_turn()

  // The lone eldest walks over for one of the nine meals, and the next band takes seven.
  expect by_band(after).flat_map(strengths).count(strength => strength == 10) == 9
  expect strengths(after.herd(:zebra).adults)
    == [10, 10, 10, 6, 6, 6, 6, 6, 6, 10, 10, 10, 10, 10, 10]
}

test "a tie goes to the pasture that earlier bands will leave more on" {
  now = Setting {
    families: [Family { species: :zebra, places: [18, 18], bands: sized(7, b: 7) }],
    patches: [(18, Pasture { tall: 60 }), (17, Pasture { tall: 42, lawn: 18 })],
  }.reserve()

  expect now.plans(:zebra).map(plan => Int(plan.destination)) == [18, 17]
}

test "thirst goes by each band's own pasture" {
  before = one_band_too_far.reserve()
  expect before.plans(:zebra).map(plan => before.prospect_at(plan.destination).walk else 8)
    == [1, 2]
  expect by_band(one_band_too_far.after_a_turn()).map(strengths) == [[10, 10, 10, 10], [7, 7, 7, 7]]
}

fn gazelles_after_no_meal(bands: Str, weak: List<Int>, mothers: List<Int> = []) -> Herd {
  families = [Family { species: :gazelle, places: [17, 18, 10], bands, weak, mothers }]
  Setting { families }.after_a_turn().herd(:gazelle)
}

test "each band loses the youngest of its adults who have no strength, with her calf" {
  gazelles = gazelles_after_no_meal("ababababab", [3, 4, 6, 7], mothers: [3, 7])
  expect gazelles.adults.map(adult => Int(adult.id)) == [0, 1, 2, 3, 4, 5, 8, 9]
  expect gazelles.entries.filter(entry => entry.event == :departure) == [
    Entry { turn: 12, event: :departure, id: 6 },
    Entry { turn: 12, event: :departure, id: 7 },
    Entry { turn: 12, event: :departure, id: 11, mother: 7 },
  ]
}

test "a band is gone with its last adult, unless that's one of the family's three eldest" {
  expect leaders(gazelles_after_no_meal("aaabaa", [3])) == [0]
  expect leaders(gazelles_after_no_meal("aabaaa", [2])) == [0, 2]
}

test "a band whose leader leaves takes the name and the place in order of its next eldest" {
  expect leaders(gazelles_after_no_meal("aaabcb", [3])) == [0, 4, 5]
}

test "births are recorded by the mothers' ages across the family, and calves keep to their bands" {
  zebras = Setting {
    families: [
      Family { species: :zebra, places: [17, 18], bands: "abbab", strength: 12, mothers: [1, 3] },
    ],
    turn: 3,
  }.after_a_turn().herd(:zebra)

  births = zebras.entries.filter(entry => entry.turn == 4)
  expect births.map(entry => (Int(entry.id), entry.mother else -1))
    == [(12, 0), (13, 1), (14, 3), (15, 4)]
  expect zebras.bands().map(band => band.adults.map(adult => Int(adult.id)))
    == [[0, 3, 11], [1, 2, 4, 10]]
}
