import ../playing { following_the_rain }

test "once they've settled, the animals in the picture are those of the herds" {
  var now = Reserve(1), crowd = Crowd()
  for _ in 0..30 {
    now.advance()
    for _ in 0..20 { crowd.follow(now, 0.25) }
    for family in now.herds {
      drawn = crowd.from_back_to_front().filter(walker => walker.species == family.species)
      expect drawn.size == family.adults.size
      expect drawn.count(walker => walker.has_calf) == family.calf_count()
      for adult in family.adults {
        center = plain.center_of(family.places[adult.band])
        expect drawn.any(walker => walker.id == adult.id and walker.spot.distance_to(center) < 0.8)
      }
    }
  }
}

test "each band's animals settle on that band's own pasture" {
  now = following_the_rain(each(60, 130, 200))
  var crowd = Crowd()
  crowd.follow(now, 0.0)
  for family in now.herds {
    for adult in family.adults {
      spot = crowd.walkers[(family.species, adult.id)].spot
      expect spot.distance_to(plain.center_of(family.places[adult.band])) < 0.5
    }
  }
}

test "an animal whose leaving is undone comes back into view" {
  var now = Reserve(1), crowd = Crowd()
  crowd.follow(now, 0.0)
  for _ in 0..30 { now.advance() }
  crowd.follow(now, 1.0)
  expect crowd.from_back_to_front().any(walker => walker.opacity < 1.0)
  crowd.follow(Reserve(1), seconds_to_vanish)
  expect crowd.from_back_to_front().map(walker => walker.opacity) == List.filled(21, 1.0)
}
