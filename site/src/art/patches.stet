// Each band keeps to a patch of its pasture. Bands that share one have a slice each, with a lane
// between them.
import math { pi, tau }
import ../rules/band { Band }
import ../rules/plain { Spot }
import ../rules/reserve { Reserve }
import ../rules/water { WaterPoint }
import ./stage

// These are in pasture widths. An animal stands `margin` inside its patch's edge, since it's drawn
// on all sides of its spot.
const radius = 0.5
const lane = 0.05
const margin = 0.07

const pool_spots = WaterPoint.all.map(point => point.spot())

// It's slice number `slice` of the pasture's `slices`, counted clockwise from the west.
pub data Patch { band: Band, slice: Int, slices: Int }

pub fn on(now: Reserve) -> List<Patch> {
  bands = now.herds.flat_map(family => family.bands())
  List.filled_by(bands.size, i => Patch {
    band: bands[i],
    slice: bands[..i].count(other => other.place == bands[i].place),
    slices: bands.count(other => other.place == bands[i].place),
  })
}

pub fn Patch.is_shared(self) -> Bool { @slices > 1 }

// A spot in the slice, kept `inset` from its edges. `around` goes from one side at 0 to the other
// at 1, and `outward` from the tip at 0 to the rim at 1.
fn Patch.spot_at(self, around: F64, outward: F64, inset: F64) -> Spot {
  span = tau / F64(@slices)
  middle = pi + span * F64(@slice)

  // Moving the tip out by this much takes both sides in by the inset.
  shift = if @is_shared() { (lane / 2.0 + inset) / (span / 2.0).sin() } else { 0.0 }
  turn = span * (around - 0.5)
  rim = ((radius - inset).pow(2.0) - (shift * turn.sin()).pow(2.0)).sqrt() - shift * turn.cos()
  center = plain.center_of(@band.place)
  Spot {
    x: center.x + shift * middle.cos() + outward * rim * (middle + turn).cos(),
    y: center.y + shift * middle.sin() + outward * rim * (middle + turn).sin(),
  }
}

pub fn Patch.middle(self) -> Spot {
  @spot_at(0.5, if @is_shared() { 0.55 } else { 0.0 }, 0.0)
}

pub fn Patch.outline(self) -> List<Spot> {
  [@spot_at(0.0, 0.0, 0.0)] + List.filled_by(17, step => @spot_at(F64(step) / 16.0, 1.0, 0.0))
}

// Where an adult stands. They're spread like a sunflower's seeds, and keep out of the pools.
pub fn Patch.spot_for(self, index: Int) -> Spot {
  outward = ((F64(index) + 0.5) / F64(@band.adults.size)).sqrt()
  var spot = @spot_at((0.5 + 0.382 * F64(index)).floor_mod(1.0), outward, margin)
  while pool_spots.any(pool => is_in_pool(spot, pool)) {
    spot = spot.toward(plain.center_of(@band.place), 0.1)
  }

  spot
}

fn is_in_pool(spot: Spot, pool: Spot) -> Bool {
  ((spot.x - pool.x) / 0.34).hypot((spot.y - pool.y) / 0.24) < 1.0
}

// A large band, or one that has to share, is drawn smaller so that it keeps to its patch.
pub fn Patch.animal_size(self) -> F64 {
  max(0.47 - 0.006 * F64(@band.adults.size), 0.3) * F64(@slices).pow(-0.35)
}
