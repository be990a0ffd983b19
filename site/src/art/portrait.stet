// The year's portrait, in which every animal stands in the evening light.
import browser
import ../rules/census { Census, Tally }
import ./brush { Pen }
import ./figures { Figures, Pose }
import ./scenery
import ./stage { Point, scatter }

pub const height = 600.0
const horizon = 280.0
const largest_animal = 1.15

// The years take these skies in turn.
const skies: [[Str; 3]; 3] = [
  ["#4b3f72", "#d9705a", "#fbc97a"],
  ["#27506e", "#b9808a", "#fbd9a0"],
  ["#6e2f45", "#de7a3c", "#fcd672"],
]

pub fn draw(pen: Pen, count: Census) {
  draw_evening(pen, count.year)
  cast = Figures()
  for row, family in count.families {
    ground = ground_of(row)
    poses = line_up(family, ground)
    for pose in poses.sorted_by(pose => pose.at.y) { cast.draw(pen, family.species, pose) }
    for pose in calves_among(poses, family.calves) {
      cast.draw(pen, family.species, pose, is_calf: true)
    }

    draw_grass(pen, ground + 22.0, 30.0 - 8.0 * F64(row))
  }

  draw_caption(pen, count)
}

fn ground_of(row: Int) -> F64 { 364.0 + 100.0 * F64(row) }

// A large family stands in two ranks, and further off, so that all of it fits.
fn line_up(family: Tally, ground: F64) -> List<Pose> {
  spacing = min(1060.0 / F64(max(family.adults, 1)), 125.0)
  List.filled_by(family.adults, index => Pose {
    at: Point {
      x: stage.width / 2.0 + spacing * (F64(index) - F64(family.adults - 1) / 2.0) - 12.0,
      y: ground - 20.0 * F64(index % 2) + 6.0 * scatter(index, Int(family.species)),
    },
    size: min(spacing / 58.0, largest_animal),
    stoop: if index % 5 == 2 { 1.0 } else { 0.16 * scatter(index, 5) },
  })
}

// Each calf stands with an adult of its own, evenly along the line.
fn calves_among(adults: [Pose], calves: Size) -> List<Pose> {
  List.filled_by(calves, calf => adults[calf * adults.size / calves].of_calf())
}

fn draw_evening(pen: Pen, year: Int) {
  brush.wash(pen, 0, horizon + 1.0, skies[(year - 1).floor_mod(skies.size)])
  sun = Point { x: 700, y: horizon - 50.0 }
  brush.glow(pen, sun, 190, 190, "255 226 150", 0.35)
  brush.oval(pen, sun, 72, 72, "#fff0c0")
  pen.save()
  pen.translate(0, horizon)
  brush.shape(pen, scenery.volcano, "#93606e")
  brush.shape(pen, scenery.hills, "#a9705a")
  pen.restore()
  brush.wash(pen, horizon, height, ["#d39a55", "#c2ab60", "#a9b264", "#8aa856"])
  scenery.draw_acacia(pen, Point { x: 1070, y: horizon + 8.0 }, 2.2, "#3d2830", "#3d2830")
  scenery.draw_acacia(pen, Point { x: 560, y: horizon + 2.0 }, 0.8, "#6b4444", "#6b4444")
}

fn draw_grass(pen: Pen, ground: F64, tallest: F64) {
  pen.begin_path()
  for blade in 0..400 {
    (x, y) = (stage.width * scatter(blade, 1), ground + 14.0 * scatter(blade, 2) - 8.0)
    length = tallest * (0.4 + 0.6 * scatter(blade, 3))
    pen.move_to(x, y)
    pen.quadratic_curve_to(x, y - 0.6 * length, x + 12.0 * scatter(blade, 4) - 4.0, y - length)
  }

  brush.stroke(pen, "rgb(110 110 40 / 0.5)", 1.3)
}

pub fn caption(count: Census) -> Text {
  count.families.map(family => "{family.head_count()} {family.species.many}").join(", ")
}

fn draw_caption(pen: Pen, count: Census) {
  pen.fill_style = "#fff6e0"
  pen.font = "italic 54px Georgia, 'Liberation Serif', serif"
  pen.fill_text(count.rank().title, 48, 86)
  pen.font = "24px Georgia, 'Liberation Serif', serif"
  pen.fill_text("Year {count.year}: {caption(count)}", 50, 126)
}
