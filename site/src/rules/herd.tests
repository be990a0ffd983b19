fn strengths(herd: Herd) -> List<Int> { herd.adults.map(adult => Int(adult.strength)) }

test "those at the back go hungry once the grass is taken" {
  var zebras = Herd(:zebra, 0), grass = Pasture { tall: 14, leafy: 46, moisture: 8 }
  zebras.graze(edit grass, 0, false)
  expect strengths(zebras) == [10, 10, 10, 10, 6, 6, 6]
  expect grass == Pasture { tall: 2, stubble: 12, leafy: 46, moisture: 8 }
}

test "green grass does for the others, but a nursing mother needs it lush" {
  var zebras = Herd(:zebra, 0)
  var green = Pasture { tall: 60, moisture: 4 }, lush = Pasture { tall: 60, moisture: 5 }
  zebras.graze(edit green, 4, false)
  expect strengths(zebras) == [7, 7, 9, 7, 9, 9, 9]
  zebras.graze(edit lush, 7, false)
  expect strengths(zebras) == [8, 8, 11, 8, 11, 11, 11]
  zebras.graze(edit green, 8, false)
  expect strengths(zebras) == [9, 9, 12, 9, 12, 12, 12]
}

test "thirst costs more than the best meal gives" {
  var gazelles = Herd(:gazelle, 0), grass = Pasture { shoots: 60, moisture: 8 }
  gazelles.graze(edit grass, 0, true)
  expect strengths(gazelles) == [7, 7, 7, 7, 7, 7, 7]
}
