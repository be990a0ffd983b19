// The sky, the hills and the trees, which never change.
import browser
import ./brush { Pen }
import ./stage { Point }

// These stand on the line y = 0.
pub const volcano =
  "M690 0C790-18 850-52 892-88Q905-96 918-90Q934-97 948-88C1000-44 1070-16 1190 0Z"

pub const hills =
  "M0 1V-34Q70-52 150-30Q210-44 290-22Q380-30 470-12Q620-26 760-9Q900-20 1020-10Q1120-36 1200-24V1Z"

const snow = "M892-88Q905-96 918-90Q934-97 948-88L966-73 946-78 938-68 924-79 908-67 900-78 876-74Z"

const acacia_trunk =
  "M-3 0C0-14-2-24-5-30L-28-50-25-51-3-36-4-54H0L2-35 24-52 27-50 4-28C3-18 3-8 5 0Z"

const acacia_crown =
  "M-54-50Q-48-62-30-62Q-20-73 2-70Q22-74 32-63Q52-62 56-51Q30-45 8-50Q-24-44-54-50Z"

// Each tree's x, y and size. They keep clear of the pastures.
const trees = [
  (70.0, 200.0, 0.45), (330.0, 192.0, 0.3), (366.0, 194.0, 0.38), (742.0, 191.0, 0.28),
  (1086.0, 204.0, 0.5), (88.0, 284.0, 1.0), (1128.0, 290.0, 1.1), (48.0, 500.0, 0.8),
  (1160.0, 496.0, 0.7), (22.0, 778.0, 1.2), (1184.0, 762.0, 1.0),
]

pub fn draw_sky(pen: Pen) {
  brush.wash(pen, 0, stage.horizon, ["#7db4cf", "#bcd8d8", "#f6e7c1"])
  pen.save()
  pen.translate(0, stage.horizon)
  brush.shape(pen, volcano, "#a3afc0")
  brush.shape(pen, snow, "#f3f4f0")
  brush.shape(pen, hills, "#b3b599")
  pen.restore()
}

pub fn draw_trees(pen: Pen) {
  for (x, y, size) in trees {
    brush.oval(pen, Point { x: x + 6.0 * size, y }, 42.0 * size, 7.0 * size, "rgb(90 70 20 / 0.2)")
    draw_acacia(pen, Point { x, y }, size, "#5d452c", "#66783a")
  }
}

pub fn draw_acacia(pen: Pen, foot: Point, size: F64, bark: Str, leaves: Str) {
  pen.save()
  pen.translate(foot.x, foot.y)
  pen.scale(size, size)
  brush.shape(pen, acacia_trunk, bark)
  brush.shape(pen, acacia_crown, leaves)
  pen.restore()
}
