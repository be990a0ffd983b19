// Finds room for the marks on the plain, so that no pool, label or other mark hides one.
import math { tau }
import ../rules/plain { Place }
import ../rules/water { WaterPoint }
import ./stage { Point }

// `across` and `down` are measured from the center.
pub data Area { center: Point, across: F64, down: F64 }

pub fn Area.overlaps(self, other: Area) -> Bool {
  (@center.x - other.center.x).abs() < @across + other.across
    and (@center.y - other.center.y).abs() < @down + other.down
}

fn Area.is_in_picture(self) -> Bool {
  @across <= @center.x <= stage.width - @across and @down <= @center.y <= stage.height - @down
}

// These are also in plain_view.css, by the same names. They're in its unit, cqw, which is a
// hundredth of the picture's width.
const ring_across = 3.5
const ring_down = 2.2
const label_drop = 1.3
const label_font_size = 1.25
const label_line_height = 1.5

// In a picture that's narrower than this many pixels, labels and marks stop shrinking with it. It's
// where the labels' font comes down to 8 pixels, and is the width in plain_view.css's @container.
const least_width = 640.0

// A label's size depends on its words and the font, so this is room for the longest, in cqw.
const label_across = 4.5
const label_down = 1.0

fn from_cqw(length: F64) -> F64 { length * stage.width / 100.0 }

fn ring_at(center: Point) -> Area {
  Area { center, across: from_cqw(ring_across), down: from_cqw(ring_down) }
}

fn label_below(pool: Point, zoom: F64) -> Area {
  height = from_cqw(label_font_size * label_line_height) * zoom
  Area {
    center: pool.plus(0, from_cqw(label_drop) + height / 2.0),
    across: from_cqw(label_across) * zoom,
    down: from_cqw(label_down) * zoom,
  }
}

// The oval that has a pasture's number, while meals are mapped.
pub fn mapped_number_on(place: Place) -> Area {
  Area { center: stage.center_of(place), across: 20, down: 16 }
}

// `zoom` is how much larger than usual the labels and marks are, in the stage's units.
pub type Room { pub readonly zoom: F64, taken: List<Area> }

// The pools, their labels and any mapped numbers come first. Labels that have stopped shrinking
// give way to the numbers.
pub fn Room.new(pixels_wide: F64, are_meals_mapped: Bool = false) -> Room {
  zoom = max(least_width / max(pixels_wide, 1.0), 1.0)
  has_labels = pixels_wide >= least_width or not are_meals_mapped
  pools = WaterPoint.all.map(point => stage.project(point.spot()))
  var taken = pools.map(ring_at)
  if has_labels { taken.append(pools.map(pool => label_below(pool, zoom))) }
  if are_meals_mapped { taken.append(plain.places.map(mapped_number_on)) }
  Room { zoom, taken }
}

// Takes the nearest free area of this size, and returns its center. If there's none within reach,
// the mark stays where it was wanted.
pub fn Room.find(edit self, wanted: Area) -> Point {
  for ring in 0..=24 {
    tries = max(4 * ring, 1)
    for step in 0..tries {
      (angle, distance) = (tau * F64(step) / F64(tries), 6.0 * @zoom * F64(ring))
      center = wanted.center.plus(distance * angle.sin(), -distance * angle.cos())
      area = Area { ..wanted, center }
      if area.is_in_picture() and not @taken.any(other => other.overlaps(area)) {
        @taken.push(area)
        return center
      }
    }
  }

  wanted.center
}
