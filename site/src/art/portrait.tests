test "everyone fits in the picture, and no two calves share a mother" {
  adults = each(3, 10, 25, 60)
  calves = adults * 2 / 3
  poses = line_up(Tally { species: :zebra, adults, calves, began: 0, born: 0, left: 0 }, 400)
  expect poses.size == adults
  expect poses.all(pose => 45.0 * pose.size < pose.at.x < 1200.0 - 65.0 * pose.size)
  expect Set.of(calves_among(poses, calves).map(pose => pose.at.x.to_fixed(0))).size == calves
}
