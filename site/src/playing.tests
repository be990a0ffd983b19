// The ways in which a test plays the game.
import ./advice
import ./rules/reserve { Reserve }
import ./rules/water { WaterPoint }

pub fn keep_open(edit now: Reserve, point: WaterPoint) {
  if not now.water.open.has(point) { now.toggle(point) }
}

// Closes every pool, and then opens these in their order.
pub fn with_open(take now: Reserve, points: [WaterPoint]) -> Reserve {
  for point in copy now.water.open { now.toggle(point) }
  for point in points { now.toggle(point) }
  now
}

pub fn follow_the_rain(edit now: Reserve) {
  keep_open(edit now, water.nearest_to(now.rain().center))
}

// Takes advice until there's no more, and returns the pools that were clicked. It gives up at ten.
pub fn take_advice(edit now: Reserve) -> List<WaterPoint> {
  var clicked = List<WaterPoint>()
  while clicked.size < 10 {
    point = advice.advise(now).point() else break
    now.toggle(point)
    clicked.push(point)
  }

  clicked
}

// Each of the rest is a new reserve after so many turns of one way to play.
pub fn following_the_rain(turns: Int, seed: u32 = 1) -> Reserve {
  var now = Reserve(seed)
  for _ in 0..turns {
    follow_the_rain(edit now)
    now.advance()
  }

  now
}

pub fn taking_advice(turns: Int, seed: u32 = 1) -> Reserve {
  var now = Reserve(seed)
  for _ in 0..turns {
    _ = take_advice(edit now)
    now.advance()
  }

  now
}

pub fn doing_nothing(turns: Int, seed: u32 = 1) -> Reserve { after_turns(Reserve(seed), turns) }
pub fn without_water(turns: Int) -> Reserve { after_turns(with_open(Reserve(1), []), turns) }

fn after_turns(take now: Reserve, turns: Int) -> Reserve {
  for _ in 0..turns { now.advance() }
  now
}
