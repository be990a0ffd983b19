test "a pasture's neighbors are the ones that it touches" {
  expect places.filter(place => is_nearby(18, place)) == [10, 11, 17, 18, 19, 25, 26]
  expect places.filter(place => is_nearby(7, place)) == [0, 7, 8, 15]
  for from in places {
    for to in places {
      expect is_nearby(from, to) == (center_of(from).distance_to(center_of(to)) < 1.01)
    }
  }
}

expect steps_between(7, 14) == 7
expect steps_between(0, 30) == 4
expect steps_between(0, 36) == 8

test "each neighbor has its compass direction" {
  expect [heading(18, 10), heading(18, 17), heading(18, 25)] == ["north-west", "west", "south-west"]
  expect [heading(18, 11), heading(18, 19), heading(18, 26)] == ["north-east", "east", "south-east"]
}

test "going south keeps straight, and going north comes back the same way" {
  expect [3, 11, 18, 26].map(place => Int(next_to(place, :south))) == [11, 18, 26, 33]
  expect [33, 26, 18, 11].map(place => Int(next_to(place, :north))) == [26, 18, 11, 3]
}
