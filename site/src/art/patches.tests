import ../rules/species { Species }
import ../staging { Family, Setting }

// So many bands of ten adults on pasture 18, which has Old Well at one corner.
fn crowded(count: Int) -> List<Patch> {
  families = Species.all.map(species => Family {
    species,
    places: List.filled_by(3, tag => if 3 * tag + Int(species) < count { 18 } else { 0 }),
    bands: "abc".repeat(10),
  })

  on(Setting { families }.reserve()).filter(patch => patch.band.place == 18)
}

fn spots(patch: Patch) -> List<Spot> { List.filled_by(10, index => patch.spot_for(index)) }

test "however many bands share a pasture, each keeps to its own slice of it" {
  count = each(1..=9)
  sharers = crowded(count)
  expect sharers.size == count
  for patch in sharers {
    for spot in spots(patch) {
      expect stage.place_at(stage.project(spot)) == 18
      expect sharers.min_by(other => other.middle().distance_to(spot))?.slice == patch.slice
    }
  }
}

test "nobody stands in a pool" {
  pool = stage.project(WaterPoint.old_well.spot())
  for spot in crowded(each(1..=9)).flat_map(spots) {
    at = stage.project(spot)
    expect ((at.x - pool.x) / 38.0).hypot((at.y - pool.y) / 20.0) > 1.0
  }
}
