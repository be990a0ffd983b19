// The cloud, the rain that falls from it, and its forecast.
import browser
import math { tau }
import ../rules/reserve { Reserve }
import ../rules/weather { Rain, forecast_turns }
import ./brush { Pen }
import ./room { Area, Room }
import ./stage { Point, scatter }

const cloud_base = 122.0
const drop_count = 130
const forecast_color = "#47607c"

// Each puff's x, y and radius, in a cloud that reaches from -1 to 1.
const puffs = [
  (-0.86, -0.08, 0.2), (-0.58, -0.18, 0.28), (-0.24, -0.32, 0.34), (0.16, -0.28, 0.3),
  (0.5, -0.18, 0.28), (0.82, -0.08, 0.21), (0.0, -0.1, 0.3),
]

// The cloud darkens the ground beneath it, and a veil of rain joins the two.
pub fn draw_shadow(pen: Pen, rain: Rain) {
  across = half_width(rain)
  ground = stage.project(rain.center)
  veil = Point { x: ground.x, y: (ground.y + cloud_base) / 2.0 }
  brush.glow(pen, veil, across, 0.62 * (ground.y - cloud_base), "90 120 160", 0.2)
  brush.glow(pen, ground, 1.15 * across, across, "25 55 85", 0.2)
}

// A trail shows where the middle of the rain will be in each of the next few turns. Each stop has a
// numbered cloud, which stands aside if something else is there.
pub data Forecast { trail: List<Point>, clouds: List<Point>, zoom: F64 }

pub fn Forecast.new(now: Reserve, edit space: Room) -> Forecast {
  trail =
    List.filled_by(forecast_turns + 1, ahead => stage.project(now.rain(turns_ahead: ahead).center))
  var clouds = List<Point>()
  for stop in trail[1..] { clouds.push(space.find(cloud_at(stop, space.zoom))) }
  Forecast { trail, clouds, zoom: space.zoom }
}

pub fn cloud_at(center: Point, zoom: F64) -> Area {
  Area { center, across: 22.0 * zoom, down: 17.0 * zoom }
}

pub fn Forecast.draw_trail(self, pen: Pen) {
  pen.begin_path()
  for point in @trail { pen.line_to(point.x, point.y) }
  pen.save()
  pen.set_line_dash([1, 9])
  brush.stroke(pen, forecast_color, 3.5)
  pen.restore()

  // A line ties each cloud to its stop.
  for i, cloud in @clouds {
    brush.ring(pen, [cloud, @trail[i + 1]], forecast_color, 2.0 * @zoom)
    brush.oval(pen, @trail[i + 1], 4.0 * @zoom, 4.0 * @zoom, forecast_color)
  }
}

pub fn Forecast.draw_clouds(self, pen: Pen) {
  for i, cloud in @clouds {
    draw_puffs(pen, cloud.plus(0, 8.0 * @zoom), 20.0 * @zoom, 38.0 * @zoom, forecast_color)
    brush.label(pen, "{i + 1}", cloud.plus(0, 1.0 * @zoom), 17.0 * @zoom, "white")
  }
}

// The cloud stays up in the sky, where it hides no pasture, however near the rain comes.
pub fn draw(pen: Pen, rain: Rain, clock: F64) {
  ground = stage.project(rain.center)
  across = half_width(rain)
  base = Point { x: ground.x, y: cloud_base + 2.0 * (0.5 * clock).sin() }
  draw_drops(pen, rain, base.y, clock)
  draw_puffs(pen, base.plus(0, -10), 1.05 * across, 0.85 * across, "#eef1f4")
  draw_puffs(pen, base.plus(8, 0), across, 0.72 * across, "#b4c1d0")
  draw_puffs(pen, base.plus(-4, 12), 1.04 * across, 0.48 * across, "#8496ac")
  draw_puffs(pen, base.plus(4, 22), 0.94 * across, 0.24 * across, "#677b94")
}

fn half_width(rain: Rain) -> F64 { 130.0 * rain.radius * stage.scale_at(rain.center) }

fn draw_puffs(pen: Pen, base: Point, across: F64, up: F64, color: Str) {
  for (x, y, radius) in puffs {
    brush.oval(pen, base.plus(x * across, y * up), radius * across, radius * up, color)
  }
}

// Drops are faint until they're near the ground, so that it's plain where they land.
fn draw_drops(pen: Pen, rain: Rain, top: F64, clock: F64) {
  (high, low) = (Path2D(), Path2D())
  for drop in 0..drop_count {
    landing = stage.project(stage.spread(rain.center, 0.9 * rain.radius, drop, drop_count))
    if landing.y < stage.horizon { continue }
    height = top + (landing.y - top) * (0.6 * clock + scatter(drop, 2)).floor_mod(1.0)
    high.move_to(landing.x, max(height - 46.0, top))
    high.line_to(landing.x, height)
    trace_landing(low, landing, (1.5 * clock + scatter(drop, 1)).floor_mod(1.0))
  }

  brush.stroke_path(pen, high, "rgb(95 130 170 / 0.4)", 1.2)
  brush.stroke_path(pen, low, "rgb(228 244 255 / 0.85)", 1.5)
}

// A drop falls for the first half of its life, and splashes for the second.
fn trace_landing(path: Path2D, landing: Point, age: F64) {
  if age < 0.5 {
    y = landing.y - 120.0 * (0.5 - age)
    path.move_to(landing.x, y - 16.0)
    path.line_to(landing.x, y)
  } else {
    radius = 13.0 * (age - 0.5)
    path.move_to(landing.x + radius, landing.y)
    path.ellipse(landing.x, landing.y, radius, 0.4 * radius, 0, 0, tau)
  }
}
