// The water points, as pools that fill and drain.
import browser
import math { tau }
import ../rules/water { WaterPoint }
import ./brush { Pen }
import ./stage

// `level` goes from 0 for dry mud to 1 for a full pool.
pub fn draw(pen: Pen, point: WaterPoint, level: F64, clock: F64) {
  center = stage.project(point.spot())
  size = 32.0 * stage.scale_at(point.spot())
  brush.oval(pen, center, 1.2 * size, 0.62 * size, "#cfae7c")
  brush.oval(pen, center, size, 0.48 * size, "#8f6c48")
  brush.oval(pen, center.plus(0, 2), 0.9 * size, 0.39 * size, "#a8845a")
  if level <= 0.0 { return }

  reach = size * level
  brush.oval(pen, center, reach, 0.48 * reach, "#2b84b8")
  brush.oval(pen, center.plus(0, 2), 0.9 * reach, 0.39 * reach, "#56b4de")
  for ripple in 0..2 {
    age = (0.4 * clock + 0.5 * F64(ripple)).floor_mod(1.0)
    pen.begin_path()
    pen.ellipse(center.x, center.y + 1.0, 0.85 * reach * age, 0.36 * reach * age, 0, 0, tau)
    brush.stroke(pen, "rgb(255 255 255 / {0.8 * (1.0 - age)})", 1.5)
  }
}
