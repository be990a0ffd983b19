test "everyone fits in the picture, and no two calves share a mother" {
  adults = each(3, 10, 25, 60)
  calves = adults * 2 / 3
  poses = line_up(Tally { species: :zebra, adults, calves, began: 0, born: 0, left: 0 }, 400)
  expect poses.size == adults
  expect poses.all(pose => 45.0 * pose.size < pose.at.x < 1200.0 - 65.0 * pose.size)
  expect Set.of(calves_among(poses, calves).map(pose => pose.at.x.to_fixed(0))).size == calves
}

// An animal is at most 100 tall for its size, and the caption ends above 135.
test "whatever its share of 250, a family is in the frame and below the caption" {
  for adults in 3..=244 {
    calves = min(adults * 2 / 3, 244 - adults)
    family = Tally { species: :zebra, adults, calves, began: 0, born: 0, left: 0 }
    for row in 0..3 {
      poses = line_up(family, ground_of(row))
      for pose in poses + calves_among(poses, calves) {
        expect 45.0 * pose.size < pose.at.x < 1200.0 - 65.0 * pose.size
        expect 135.0 + 100.0 * pose.size < pose.at.y < 600.0 - 8.0 * pose.size
      }
    }
  }
}
