// Draws an animal in any pose.
import browser
import math { pi }
import ../rules/species { Species }
import ./anatomy { Anatomy, Piece }
import ./brush { Pen }
import ./stage { Point }

const calf_size = 0.62

// `facing` is 1 for right and -1 for left. `stoop` goes from 0 to 1 as the head goes down to graze,
// and `pace` as the animal gets into its walk. `stride` is the angle of its legs' cycle.
pub data Pose {
  at: Point,
  size: F64,
  facing: F64 = 1.0,
  stoop: F64 = 0.0,
  pace: F64 = 0.0,
  stride: F64 = 0.0,
}

// A calf keeps at its mother's flank, and takes quicker steps.
pub fn Pose.of_calf(self) -> Pose {
  Pose {
    ..self,
    at: @at.plus(-22.0 * @size * @facing, 12.0 * @size),
    size: @size * calf_size,
    stoop: 0.0,
    stride: 1.4 * @stride,
  }
}

type Stencil { path: Path2D, color: Text, line_width: F64? }
type Figure { build: Anatomy, body: List<Stencil>, neck: List<Stencil>, head: List<Stencil> }

// The browser reads each outline once, here, and not in every frame.
pub type Figures { adults: List<Figure>, calves: List<Figure> }

pub fn Figures.new() -> Figures {
  Figures {
    adults: Species.all.map(species => Figure(anatomy.of(species, false))),
    calves: Species.all.map(species => Figure(anatomy.of(species, true))),
  }
}

fn Figure.new(build: Anatomy) -> Figure {
  Figure { build, body: cut(build.body), neck: cut(build.neck), head: cut(build.head) }
}

fn cut(pieces: [Piece]) -> List<Stencil> {
  pieces.map(piece => Stencil {
    path: Path2D(piece.outline),
    color: piece.color,
    line_width: piece.line_width,
  })
}

pub fn Figures.draw(self, pen: Pen, species: Species, pose: Pose, is_calf: Bool = false) {
  size = pose.size
  brush.oval(pen, pose.at, 42.0 * size, 8.0 * size, "rgb(40 40 10 / 0.24)")
  pen.save()
  pen.translate(pose.at.x, pose.at.y)
  pen.scale(size * pose.facing, size)
  if is_calf {
    @calves[Int(species)].draw(pen, pose)
  } else {
    @adults[Int(species)].draw(pen, pose)
  }

  pen.restore()
}

fn Figure.draw(self, pen: Pen, pose: Pose) {
  draw_legs(pen, @build, pose)
  paint(pen, @body)

  // However high a neck is carried, it ends up at the same slope toward the ground.
  carriage = (@build.poll.y - @build.shoulder.y).atan2(@build.poll.x - @build.shoulder.x)
  bend = (0.75 - carriage) * pose.stoop
  turn_about(pen, @build.shoulder, bend)
  paint(pen, @neck)
  turn_about(pen, @build.poll, -0.7 * bend)
  paint(pen, @head)
}

fn draw_legs(pen: Pen, build: Anatomy, pose: Pose) {
  (thighs, shins, hooves) = (Path2D(), Path2D(), Path2D())
  for leg in 0..4 {
    is_hind = leg < 2
    hip = if is_hind { build.hind_hip } else { build.fore_hip }
    phase = pose.stride + pi * F64(leg) + (if is_hind { 0.0 } else { 2.2 })
    reach = 14.0 * pose.pace * phase.sin() + (if leg % 2 == 0 { 4.0 } else { -4.0 })
    lift = 6.0 * pose.pace * max(phase.cos(), 0.0)
    knee = hip.plus(0.6 * reach + (if is_hind { -4.0 } else { lift }), -0.5 * hip.y)
    foot = Point { x: hip.x + reach, y: -lift }
    trace(thighs, hip, knee)
    trace(shins, knee, foot)
    trace(hooves, foot.plus(0, -2), foot)
  }

  brush.stroke_path(pen, thighs, build.leg_color, 0.85 * build.leg_width)
  brush.stroke_path(pen, shins, build.leg_color, 0.55 * build.leg_width)
  brush.stroke_path(pen, hooves, "#2a2420", 0.6 * build.leg_width)
}

fn trace(path: Path2D, from: Point, to: Point) {
  path.move_to(from.x, from.y)
  path.line_to(to.x, to.y)
}

fn turn_about(pen: Pen, pivot: Point, angle: F64) {
  pen.translate(pivot.x, pivot.y)
  pen.rotate(angle)
  pen.translate(-pivot.x, -pivot.y)
}

fn paint(pen: Pen, stencils: [Stencil]) {
  for stencil in stencils {
    if stencil.line_width is some(width) {
      brush.stroke_path(pen, stencil.path, stencil.color, width)
    } else {
      pen.fill_style = stencil.color
      pen.fill(stencil.path)
    }
  }
}
