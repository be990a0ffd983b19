// The plain is a honeycomb of pastures, in five rows of seven and eight by turns.

pub const pasture_count = 37
const row_count = 5

// Columns are half a pasture wide, so each row uses every other one.
const column_count = 15

// A pasture's number, counted along each row from the north-west corner.
pub type Place = Int where 0 <= it < pasture_count

pub type Steps = Int where 0 <= it <= 8

pub const places: List<Place> = List.filled_by(pasture_count, place => place)

fn row_of(place: Place) -> Int { (2 * place + 1) / column_count }
fn column_of(place: Place) -> Int { (2 * place + 1) % column_count }

pub fn steps_between(from: Place, to: Place) -> Steps {
  rows = (row_of(from) - row_of(to)).abs()
  columns = (column_of(from) - column_of(to)).abs()
  rows + max(columns - rows, 0) / 2
}

// Whether a herd can get there in one turn, which includes staying where it is.
pub fn is_nearby(from: Place, to: Place) -> Bool { steps_between(from, to) <= 1 }

// No walk from neighbor to neighbor is shorter than steps_between says, and one is that short.
pub proof fn steps_count_the_shortest_walk(from: Place, to: Place) {
  claim (steps_between(from, to) == 0) == (from == to)
  claim every next: Place {
    if is_nearby(from, next) { steps_between(next, to) >= steps_between(from, to) - 1 }
  }

  claim from == to or any next in 0..pasture_count {
    is_nearby(from, next) and steps_between(next, to) == steps_between(from, to) - 1
  }
}

// The compass direction from a pasture to one of its neighbors.
pub fn heading(from: Place, to: Place) -> Text {
  side = if column_of(to) > column_of(from) { "east" } else { "west" }
  if row_of(to) == row_of(from) { return side }
  if row_of(to) < row_of(from) { "north-{side}" } else { "south-{side}" }
}

pub type Direction = north | south | west | east

// The neighbor in that direction, or the same pasture if it's at that edge of the plain.
pub fn next_to(from: Place, direction: Direction) -> Place {
  claim is_nearby(from, result)
  claim match direction {
    :north => row_of(result) == max(row_of(from) - 1, 0)
    :south => row_of(result) == min(row_of(from) + 1, 4)
    :west => result == from - (if column_of(from) < 2 { 0 } else { 1 })
    :east => result == from + (if column_of(from) > 12 { 0 } else { 1 })
  }

  // The rows are staggered, so going north or south zigzags to keep straight.
  (row, column) = (row_of(from), column_of(from))
  beside = if row % 2 == 0 or column == 0 { column + 1 } else { column - 1 }
  (to_row, to_column) = match direction {
    :north => (row - 1, beside)
    :south => (row + 1, beside)
    :west => (row, column - 2)
    :east => (row, column + 2)
  }

  if not (0 <= to_row < row_count and 0 <= to_column < column_count) { return from }
  (to_row * column_count + to_column) / 2
}

// Any point on the plain, measured east and south in pasture widths.
pub data Spot { x: F64, y: F64 }

pub const row_spacing = 0.866

pub fn center_of(place: Place) -> Spot {
  Spot { x: F64(column_of(place)) / 2.0, y: F64(row_of(place)) * row_spacing }
}

pub fn Spot.distance_to(self, other: Spot) -> F64 { (other.x - @x).hypot(other.y - @y) }

pub fn Spot.toward(self, other: Spot, share: F64) -> Spot {
  Spot { x: @x + (other.x - @x) * share, y: @y + (other.y - @y) * share }
}
