// The ground and its grass. Every tuft that the rules count is drawn.
import browser
import ../rules/choice { Pastures }
import ../rules/pasture { Pasture, Richness }
import ../rules/plain { Place }
import ./brush { Pen }
import ./scenery
import ./stage { Point, scatter }

table Tuft | color: Str  | height: F64 | splay: F64 | thickness: F64 {
  tall     | "#cdae58"   | 23.0        | 4.5        | 1.1
  stubble  | "#8a6a38"   | 4.0         | 2.5        | 1.3
  leafy    | "#36752fb8" | 12.0        | 7.0        | 1.9
  lawn     | "#6f7c3c"   | 1.0         | 3.0        | 1.2
  shoots   | "#d6f584"   | 6.5         | 3.5        | 2.0
}

table soil_color(richness: Richness) -> Str {
  :dry   => "234 208 142"
  :green => "190 203 116"
  :lush  => "116 170 88"
}

pub fn draw(pen: Pen, pastures: Pastures) {
  brush.wash(pen, stage.horizon - 1.0, stage.height, ["#ead7a0", "#dfc07c", "#d3a963"])
  for richness in Richness.all {
    for place in plain.places {
      if pastures[place].richness() != richness { continue }
      brush.glow(pen, stage.center_of(place), 112, 92, soil_color(richness), 1.0)
    }
  }

  scenery.draw_sky(pen)
  for place in plain.places {
    brush.ring(pen, stage.outline_of(place), "rgb(255 250 225 / 0.3)", 1.5)
  }

  for place in plain.places { draw_grass(pen, place, pastures[place]) }
  scenery.draw_trees(pen)
}

fn draw_grass(pen: Pen, place: Place, grass: Pasture) {
  counts: [(Tuft, Int); 5] = [
    (:shoots, grass.shoots),
    (:lawn, grass.lawn),
    (:leafy, grass.leafy),
    (:stubble, grass.stubble),
    (:tall, grass.tall),
  ]
  var drawn = 0
  for (tuft, count) in counts {
    pen.begin_path()
    for index in drawn..drawn + count {
      trace_tuft(pen, tuft, root_of(place, index), scatter(index, place + 80))
    }

    brush.stroke(pen, tuft.color, tuft.thickness)
    drawn += count
  }
}

fn root_of(place: Place, index: Int) -> Point {
  // Stepping by 23 visits all sixty spots, and mixes the kinds of tuft together.
  shuffled = (index * 23 + place * 7) % pasture.tufts_in_pasture
  spot = stage.spread(plain.center_of(place), 0.49, shuffled, pasture.tufts_in_pasture)
  stage.project(spot).plus(10.0 * scatter(index, place) - 5.0, 10.0 * scatter(index, place + 40))
}

fn trace_tuft(pen: Pen, tuft: Tuft, root: Point, vigor: F64) {
  for side in [-1.0, 0.0, 1.0] {
    height = tuft.height * (0.7 + 0.5 * vigor - 0.2 * side.abs())
    tip = root.plus(side * tuft.splay + 0.2 * height * vigor, -height)
    pen.move_to(root.x + side, root.y)
    pen.quadratic_curve_to(root.x + side, root.y - 0.7 * height, tip.x, tip.y)
  }
}
