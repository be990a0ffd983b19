// What's drawn over the plain to help the ranger plan.
import browser
import ../names
import ../rules/plain { Place }
import ../rules/reserve { Reserve }
import ../rules/species { Species }
import ./brush { Pen }
import ./patches
import ./room { Area, Room }
import ./stage { Point }

// It points east, from the middle of its length.
const arrow = "M-24-2.5 6-5.5 4-14 26 0 4 14 6 5.5-24 2.5Z"

const badge_radius = 10.0

// Each family's fill and edge.
table colors(species: Species) -> (Str, Str) {
  :zebra      => ("#ffffff", "#23201e")
  :wildebeest => ("#3f4259", "#ffffff")
  :gazelle    => ("#d9620f", "#ffffff")
}

// Bands that share a pasture each have their slice of it marked out, in their family's color.
pub fn draw_patches(pen: Pen, now: Reserve) {
  for patch in patches.on(now) {
    if not patch.is_shared() { continue }
    (fill, _) = colors(patch.band.species)
    brush.ring(pen, patch.outline().map(stage.project), fill, 2.5)
    pen.fill_style = "{fill}48"
    pen.fill()
  }
}

// A band has an arrow unless it's staying, and a letter if its family has split. `heading` is the
// arrow's angle. The mark belongs at `anchor`, and its `area` is the nearest room that there was.
pub data Mark { species: Species, heading: F64?, letter: Text?, anchor: Point, area: Area }

pub fn marks_for(now: Reserve, edit space: Room) -> List<Mark> {
  var marks = List<Mark>()
  all_patches = patches.on(now)
  for species in Species.all {
    plans = now.plans(species)
    for i, patch in all_patches.filter(patch => patch.band.species == species) {
      (from, to) = (stage.center_of(patch.band.place), stage.center_of(plans[i].destination))
      heading: F64? = if from == to { none } else { (to.y - from.y).atan2(to.x - from.x) }
      letter: Text? = if plans.size > 1 { names.letter_at(i) } else { none }
      if heading is none and letter is none { continue }

      // An arrow goes ahead of its band, but not so far that it could be taken for another's.
      anchor = if patch.is_shared() {
        stage.project(patch.middle())
      } else {
        from.toward(to, if letter is none { 0.68 } else { 0.33 })
      }

      wanted = area_for(anchor, heading, space.zoom)
      area = Area { ..wanted, center: space.find(wanted) }
      marks.push(Mark { species, heading, letter, anchor, area })
    }
  }

  marks
}

// How far a letter is from the middle of its arrow, at whose tail it sits.
fn badge_offset(heading: F64?, zoom: F64) -> Point {
  angle = heading else return Point { x: 0, y: 0 }
  Point { x: -14.0 * zoom * angle.cos(), y: -14.0 * zoom * angle.sin() }
}

fn area_for(center: Point, heading: F64?, zoom: F64) -> Area {
  (offset, reach) = (badge_offset(heading, zoom), badge_radius * zoom + 2.0)
  Area { center, across: reach + offset.x.abs(), down: reach + offset.y.abs() }
}

pub fn Mark.draw(self, pen: Pen, zoom: F64) {
  (fill, edge) = colors(@species)
  brush.ring(pen, [@anchor, @area.center], edge, 2.0 * zoom)
  if @heading is some(angle) {
    pen.save()
    pen.translate(@area.center.x, @area.center.y)
    pen.rotate(angle)
    pen.scale(zoom, zoom)

    // Without a shadow, it would be lost among animals of its own color.
    brush.stroke_path(pen, Path2D(arrow), "rgb(30 25 15 / 0.5)", 8)
    brush.stroke_path(pen, Path2D(arrow), edge, 4)
    brush.shape(pen, arrow, fill)
    pen.restore()
  }

  letter = @letter else return
  (offset, radius) = (badge_offset(@heading, zoom), badge_radius * zoom)
  center = @area.center.plus(offset.x, offset.y)
  brush.oval(pen, center, radius + 2.0, radius + 2.0, edge)
  brush.oval(pen, center, radius, radius, fill)
  brush.label(pen, letter, center.plus(0, zoom), 15.0 * zoom, edge)
}

pub fn draw_highlight(pen: Pen, place: Place) {
  brush.ring(pen, stage.outline_of(place, size: 0.97), "rgb(60 45 20 / 0.5)", 6)
  brush.ring(pen, stage.outline_of(place, size: 0.97), "white", 3)
}

// Each pasture gets its number of meals for one family, on white if that would feed its largest
// band.
pub fn draw_meals(pen: Pen, now: Reserve, species: Species) {
  bands = now.herd(species).bands()
  for place in plain.places {
    meals = now.pastures[place].meals_for(species)
    if meals == 0 { continue }
    is_enough = bands.all(band => meals >= band.adults.size)
    Area { center, across, down } = room.mapped_number_on(place)
    brush.oval(pen, center, across, down, if is_enough { "white" } else { "#5c4c33" })
    brush.label(pen, "{meals}", center.plus(0, 1), 18, if is_enough { "#24552c" } else { "white" })
  }
}
