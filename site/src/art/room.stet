// Finds room for the marks on the plain, so that no pool, label or other mark hides one.
import math { tau }
import ../rules/water { WaterPoint }
import ./stage { Point }

// `across` and `down` are measured from the center.
pub data Area { center: Point, across: F64, down: F64 }

pub fn Area.overlaps(self, other: Area) -> Bool {
  (@center.x - other.center.x).abs() < @across + other.across
    and (@center.y - other.center.y).abs() < @down + other.down
}

fn Area.is_in_picture(self) -> Bool {
  @across <= @center.x <= stage.width - @across and @down <= @center.y <= stage.height - @down
}

// In a picture that's narrower than this many pixels, labels and marks stop shrinking with it.
const least_width = 640.0

// `zoom` is how much larger than usual they then are, in the stage's units.
pub type Room { pub readonly zoom: F64, taken: List<Area> }

// The pools and their labels come first. Their sizes are those in plain_view.css.
pub fn Room.new(pixels_wide: F64) -> Room {
  zoom = max(least_width / max(pixels_wide, 1.0), 1.0)
  taken = WaterPoint.all.flat_map(point => {
    center = stage.project(point.spot())
    [
      Area { center, across: 42, down: 26.4 },
      Area { center: center.plus(0, 15.6 + 11.25 * zoom), across: 54.0 * zoom, down: 12.0 * zoom },
    ]
  })

  Room { zoom, taken }
}

pub fn Room.set_aside(edit self, area: Area) { @taken.push(area) }

// Takes the nearest free area of this size, and returns its center. If there's none within reach,
// the mark stays where it was wanted.
pub fn Room.find(edit self, wanted: Area) -> Point {
  for ring in 0..=24 {
    tries = max(4 * ring, 1)
    for step in 0..tries {
      (angle, distance) = (tau * F64(step) / F64(tries), 6.0 * @zoom * F64(ring))
      center = wanted.center.plus(distance * angle.sin(), -distance * angle.cos())
      area = Area { ..wanted, center }
      if area.is_in_picture() and not @taken.any(other => other.overlaps(area)) {
        @set_aside(area)
        return center
      }
    }
  }

  wanted.center
}
