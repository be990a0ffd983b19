// The water points, which are all that the ranger controls.
import json { Json }
import ./plain { Place, Spot, Steps }
import ./rulebook

pub const pump_count = 2

// Each lies where three pastures meet. The first eight go clockwise round the plain.
pub table WaterPoint | title: Str   | banks: [Place; 3] {
  baobab             | "Baobab"     | [23, 30, 31]
  fig_tree           | "Fig Tree"   | [7, 8, 15]
  lion_rock          | "Lion Rock"  | [1, 2, 9]
  crane_pool         | "Crane Pool" | [3, 4, 11]
  salt_lick          | "Salt Lick"  | [5, 6, 13]
  red_bank           | "Red Bank"   | [21, 28, 29]
  reed_bed           | "Reed Bed"   | [27, 34, 35]
  hippo_pan          | "Hippo Pan"  | [25, 32, 33]
  old_well           | "Old Well"   | [10, 17, 18]
}

pub WaterPoint is Json

pub fn WaterPoint.spot(self) -> Spot {
  corners = @banks.map(plain.center_of)
  Spot { x: corners.sum(spot => spot.x) / 3.0, y: corners.sum(spot => spot.y) / 3.0 }
}

pub fn nearest_to(spot: Spot) -> WaterPoint {
  WaterPoint.all.min_by(point => point.spot().distance_to(spot)) else panic("there are nine")
}

fn WaterPoint.walk_from(self, place: Place) -> Steps {
  @banks.map(bank => plain.steps_between(place, bank)).min() else panic("it has three banks")
}

// The points that are open, in the order in which they were opened.
pub data Water { open: List<WaterPoint> } where open.size <= pump_count

pub Water is Json

// The point that would have to close for another to open. It's none while a pump is free.
pub fn Water.next_to_close(self) -> WaterPoint? {
  if @open.size == pump_count { @open[0] } else { none }
}

// Opens or closes a point. If no pump is free, the point that's been open longest gives up its own.
pub fn Water.toggled(self, point: WaterPoint) -> Water {
  claim result.open.has(point) != @open.has(point)
  claim every other: WaterPoint {
    is_displaced = not @open.has(point) and @next_to_close() == other
    other == point or is_displaced or result.open.has(other) == @open.has(other)
  }

  claim if not @open.has(point) {
    result.open == (if @open.size == pump_count { @open[1..] } else { @open[..] }) + [point]
  }

  if @open.has(point) { return Water { open: @open.filter(other => other != point) } }
  var open = copy @open
  if open.size == pump_count { _ = open.remove(0) }
  open.push(point)
  Water { open }
}

// The steps to the nearest open water, which are 0 on its banks. It's none if all are closed.
pub fn Water.walk_from(self, place: Place) -> Steps? {
  claim (result is none) == @open.is_empty()
  claim (result else 0) == rulebook.walk(place, self)

  @open.map(point => point.walk_from(place)).min()
}
