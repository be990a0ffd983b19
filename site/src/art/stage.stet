// Where things on the plain appear in the picture. The picture is always 1200 by 800 units,
// whatever its size on the screen, and the far rows are a little smaller than the near ones.
import math { tau }
import ../rules/plain { Place, Spot }

pub const width = 1200.0
pub const height = 800.0
pub const horizon = 186.0

const pasture_width = 144.0
const middle_x = 3.5

pub data Point { x: F64, y: F64 }

pub fn Point.distance_to(self, other: Point) -> F64 { (other.x - @x).hypot(other.y - @y) }
pub fn Point.plus(self, x: F64, y: F64) -> Point { Point { x: @x + x, y: @y + y } }

pub fn Point.toward(self, other: Point, share: F64) -> Point {
  @plus((other.x - @x) * share, (other.y - @y) * share)
}

// This is 0 at the far row and 1 at the near one.
fn nearness(spot: Spot) -> F64 { spot.y / (4.0 * plain.row_spacing) }

pub fn scale_at(spot: Spot) -> F64 { 0.86 + 0.2 * nearness(spot) }

pub fn project(spot: Spot) -> Point {
  near = nearness(spot)
  Point {
    x: width / 2.0 + (spot.x - middle_x) * pasture_width * scale_at(spot),
    y: 264.0 + 400.0 * near + 40.0 * near * near,
  }
}

pub fn center_of(place: Place) -> Point { project(plain.center_of(place)) }

// The pasture at a point of the picture, or none if that's off the plain.
pub fn place_at(point: Point) -> Place? {
  nearest = try plain.places.min_by(place => center_of(place).distance_to(point))
  if center_of(nearest).distance_to(point) < 0.6 * pasture_width { nearest } else { none }
}

// The six corners of a pasture, drawn in toward its middle if `size` is less than 1.
pub fn outline_of(place: Place, size: F64 = 1.0) -> List<Point> {
  center = plain.center_of(place)
  reach = size / 3.0.sqrt()
  List.filled_by(6, corner => {
    angle = tau * F64(corner) / 6.0
    project(Spot { x: center.x + reach * angle.sin(), y: center.y + reach * angle.cos() })
  })
}

// Spreads `count` spots evenly over a disc, in the pattern of a sunflower's seeds.
pub fn spread(center: Spot, radius: F64, index: Int, count: Int) -> Spot {
  golden_angle = 2.39996
  angle = F64(index) * golden_angle
  distance = radius * ((F64(index) + 0.5) / F64(count)).sqrt()
  Spot { x: center.x + distance * angle.cos(), y: center.y + distance * angle.sin() }
}

// A number from 0 to 1 that looks random, but is the same in every frame.
pub fn scatter(index: Int, salt: Int) -> F64 {
  ((F64(index) * 12.9898 + F64(salt) * 78.233).sin() * 43758.5453).floor_mod(1.0)
}
