fn obeying(seed: u32, turns: Int) -> Reserve {
  var now = Reserve(seed)
  for _ in 0..turns {
    for _ in 0..3 {
      if advise(now).point() is some(point) { now.toggle(point) }
    }

    now.advance()
  }

  now
}

test "a ranger who only takes the advice has half as many animals again in three years" {
  expect obeying(u32(each(0..20)), 72).head_count() >= 45
}
