import ../readings { strengths }

test "those at the back go hungry once the grass is taken" {
  var zebras = Herd(:zebra, 0), grass = Pasture { tall: 14, shoots: 46, moisture: 8 }
  zebras.graze(0, edit grass, 0, false)
  expect strengths(zebras.adults) == [10, 10, 10, 10, 6, 6, 6]
  expect grass == Pasture { tall: 2, stubble: 12, shoots: 46, moisture: 8 }
}

test "green grass does for the others, but a nursing mother needs it lush" {
  var zebras = Herd(:zebra, 0)
  var green = Pasture { tall: 60, moisture: 4 }, lush = Pasture { tall: 60, moisture: 5 }
  zebras.graze(0, edit green, 4, false)
  expect strengths(zebras.adults) == [7, 7, 9, 7, 9, 9, 9]
  zebras.graze(0, edit lush, 7, false)
  expect strengths(zebras.adults) == [8, 8, 11, 8, 11, 11, 11]
  zebras.graze(0, edit green, 8, false)
  expect strengths(zebras.adults) == [9, 9, 12, 9, 12, 12, 12]
}

test "thirst costs more than the best meal gives" {
  var gazelles = Herd(:gazelle, 0), grass = Pasture { shoots: 60, moisture: 8 }
  gazelles.graze(0, edit grass, 0, true)
  expect strengths(gazelles.adults) == [7, 7, 7, 7, 7, 7, 7]
}

// Feeds the first few gazelles well, and the rest not at all.
fn feed(edit gazelles: Herd, mouths: Int, turns: Int) {
  for _ in 0..turns {
    var grass = Pasture { shoots: 2 * mouths, lawn: 60 - 2 * mouths, moisture: 8 }
    gazelles.graze(0, edit grass, 0, false)
  }
}

test "a mother who leaves takes her calf, and the elders stay with theirs" {
  var gazelles = Herd(:gazelle, 0)
  feed(edit gazelles, 0, 3)
  gazelles.see_off_the_weak(0, 2)
  expect gazelles.head_count() == 10

  feed(edit gazelles, 0, 1)
  gazelles.see_off_the_weak(0, 3)
  expect gazelles.head_count() == 9

  for turn in 4..10 { gazelles.see_off_the_weak(0, turn) }
  expect gazelles.head_count() == 5 and gazelles.calf_count() == 2
  expect gazelles.entries.map(entry => Int(entry.id)) == [6, 5, 4, 3, 9]
  expect gazelles.entries[4] == Entry { turn: 6, event: :departure, id: 9, mother: 3 }
}

test "only strong females calve, and last year's calves grow up" {
  var gazelles = Herd(:gazelle, 0)
  feed(edit gazelles, 3, 1)
  gazelles.calve(19)
  expect gazelles.entries == [
    Entry { turn: 19, event: :birth, id: 10, mother: 0 },
    Entry { turn: 19, event: :birth, id: 11, mother: 1 },
  ]
  expect gazelles.adults[7..]
    == [Adult { id: 7, strength: 10 }, Adult { id: 8, strength: 10 }, Adult { id: 9, strength: 6 }]
  expect gazelles.head_count() == 12 and gazelles.calf_count() == 2
}

// Lush grass and thirst together take 1 from every adult's strength.
fn gazelles_at(strength: Int) -> Herd {
  var gazelles = Herd(:gazelle, 0)
  for _ in strength..8 {
    var grass = Pasture { shoots: 60, moisture: 8 }
    gazelles.graze(0, edit grass, 0, true)
  }

  gazelles
}

fn calved_at(strength: Int) -> Herd {
  var gazelles = gazelles_at(strength)
  gazelles.calve(20)
  gazelles
}

test "a female calves at a strength of 7, but not at 6" {
  expect calved_at(7).entries.map(entry => entry.mother)
    == [some(0), some(1), some(3), some(4), some(6)]
  expect calved_at(6).entries == []
}

test "a yearling starts with its mother's strength, but never with less than 4" {
  expect [0, 3, 4, 5].map(strength => strengths(calved_at(strength).adults)[7]) == [4, 4, 4, 5]
}
