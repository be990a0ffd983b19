// Finds room for the marks on the plain, so that no pool, label or other mark hides one.
import math { tau }
import ../rules/plain
import ../rules/water { WaterPoint }
import ./stage { Point }

// `across` and `down` are measured from the center.
pub data Area { center: Point, across: F64, down: F64 }

pub fn Area.overlaps(self, other: Area) -> Bool {
  (@center.x - other.center.x).abs() < @across + other.across
    and (@center.y - other.center.y).abs() < @down + other.down
}

fn Area.is_in_picture(self) -> Bool {
  @across <= @center.x <= stage.width - @across and @down <= @center.y <= stage.height - @down
}

// In a picture that's narrower than this many pixels, labels and marks stop shrinking with it.
const least_width = 640.0

// `zoom` is how much larger than usual they then are, in the stage's units.
pub type Room { pub readonly zoom: F64, taken: List<Area> }

// The pools, their labels and any mapped meals come first. The labels' sizes are those in
// plain_view.css, where they give way to the meals once they've stopped shrinking.
pub fn Room.new(pixels_wide: F64, are_meals_mapped: Bool = false) -> Room {
  zoom = max(least_width / max(pixels_wide, 1.0), 1.0)
  has_labels = pixels_wide >= least_width or not are_meals_mapped
  var taken = List<Area>()
  for point in WaterPoint.all {
    center = stage.project(point.spot())
    taken.push(Area { center, across: 42, down: 26.4 })
    if has_labels {
      below = center.plus(0, 15.6 + 11.25 * zoom)
      taken.push(Area { center: below, across: 54.0 * zoom, down: 12.0 * zoom })
    }
  }

  if are_meals_mapped {
    for place in plain.places {
      taken.push(Area { center: stage.center_of(place), across: 20, down: 16 })
    }
  }

  Room { zoom, taken }
}

// Takes the nearest free area of this size, and returns its center. If there's none within reach,
// the mark stays where it was wanted.
pub fn Room.find(edit self, wanted: Area) -> Point {
  for ring in 0..=24 {
    tries = max(4 * ring, 1)
    for step in 0..tries {
      (angle, distance) = (tau * F64(step) / F64(tries), 6.0 * @zoom * F64(ring))
      center = wanted.center.plus(distance * angle.sin(), -distance * angle.cos())
      area = Area { ..wanted, center }
      if area.is_in_picture() and not @taken.any(other => other.overlaps(area)) {
        @taken.push(area)
        return center
      }
    }
  }

  wanted.center
}
