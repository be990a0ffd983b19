// What's drawn over the plain to help the ranger plan.
import browser
import ../rules/plain { Place }
import ../rules/reserve { Reserve }
import ../rules/species { Species }
import ./brush { Pen }
import ./patches
import ./room { Area, Room }
import ./stage

// It points east, from the middle of its length.
const arrow = "M-24-2.5 6-5.5 4-14 26 0 4 14 6 5.5-24 2.5Z"

// Each family's fill and edge.
table colors(species: Species) -> (Str, Str) {
  :zebra      => ("#ffffff", "#23201e")
  :wildebeest => ("#3f4259", "#ffffff")
  :gazelle    => ("#d9620f", "#ffffff")
}

// Bands that share a pasture each have their slice of it marked out, in their family's color.
pub fn draw_patches(pen: Pen, now: Reserve) {
  for patch in patches.on(now) {
    if not patch.is_shared() { continue }
    (fill, _) = colors(patch.band.species)
    brush.ring(pen, patch.outline().map(stage.project), fill, 2.5)
    pen.fill_style = "{fill}48"
    pen.fill()
  }
}

// An arrow shows where each band will go next, unless it's staying.
pub fn draw_intentions(pen: Pen, now: Reserve) {
  for plan in Species.all.flat_map(kind => now.plans(kind)) {
    if plan.destination == plan.band.place { continue }
    (from, to) = (stage.center_of(plan.band.place), stage.center_of(plan.destination))
    middle = from.toward(to, 0.68)
    (fill, edge) = colors(plan.band.species)
    pen.save()
    pen.translate(middle.x, middle.y)
    pen.rotate((to.y - from.y).atan2(to.x - from.x))

    // Each has a lane of its own, in case two go the same way.
    pen.translate(0, 18 * (Int(plan.band.species) - 1))
    brush.stroke_path(pen, Path2D(arrow), edge, 4)
    brush.shape(pen, arrow, fill)
    pen.restore()
  }
}

pub fn draw_highlight(pen: Pen, place: Place) {
  brush.ring(pen, stage.outline_of(place, size: 0.97), "rgb(60 45 20 / 0.5)", 6)
  brush.ring(pen, stage.outline_of(place, size: 0.97), "white", 3)
}

pub fn leave_room_for_meals(edit space: Room) {
  for place in plain.places {
    space.set_aside(Area { center: stage.center_of(place), across: 20, down: 16 })
  }
}

// Each pasture gets its number of meals for one family, on white if that would feed them all.
pub fn draw_meals(pen: Pen, now: Reserve, species: Species) {
  for place in plain.places {
    meals = now.pastures[place].meals_for(species)
    if meals == 0 { continue }
    is_enough = meals >= now.herd(species).adults.size
    center = stage.center_of(place)
    brush.oval(pen, center, 20, 16, if is_enough { "white" } else { "#5c4c33" })
    brush.label(pen, "{meals}", center.plus(0, 1), 18, if is_enough { "#24552c" } else { "white" })
  }
}
