// Where each animal is in the picture. The rules only say which pasture a band is on, so this gives
// each adult a spot there and walks it over.
import ../rules/animal { Id }
import ../rules/plain { Spot }
import ../rules/reserve { Reserve }
import ../rules/species { Species }
import ./patches
import ./stage { scatter }

// This is in pasture widths a second.
const walking_speed = 0.6
const seconds_to_vanish = 2.5

// A calf has no walker of its own, and is drawn at its mother's side.
pub data Walker {
  species: Species,
  id: Id,
  spot: Spot,
  size: F64,
  has_calf: Bool = false,
  facing: F64 = -1.0,
  pace: F64 = 0.0,
  stride: F64 = 0.0,
  opacity: F64 = 1.0,
}

pub type Crowd { walkers: Map<(Species, Id), Walker> }

pub fn Crowd.new() -> Crowd { Crowd { walkers: Map() } }

pub fn Crowd.from_back_to_front(self) -> List<Walker> {
  @walkers.values().sorted_by(walker => walker.spot.y)
}

pub fn Crowd.follow(edit self, now: Reserve, seconds: F64) {
  for patch in patches.on(now) {
    (band, size) = (patch.band, patch.animal_size())
    for index, adult in band.adults {
      goal = patch.spot_for(index)
      newcomer = Walker { species: band.species, id: adult.id, spot: goal, size }
      edit walker = @walkers.get_or_insert((band.species, adult.id), newcomer)
      walker.has_calf = adult.calf is not none
      walker.size = approach(walker.size, size, 0.1 * seconds)
      walker.opacity = 1.0
      walker.walk_toward(goal, seconds)
    }
  }

  for _, edit walker in @walkers {
    if now.herd(walker.species).adults.any(adult => adult.id == walker.id) { continue }
    walker.wander_off(seconds)
  }

  @walkers.retain((_, walker) => walker.opacity > 0.0)
}

fn Walker.walk_toward(edit self, goal: Spot, seconds: F64) {
  distance = @spot.distance_to(goal)
  @pace = approach(@pace, if distance > 0.01 { 1.0 } else { 0.0 }, 4.0 * seconds)
  if distance <= 0.01 { return }

  // Each has its own gait, and hurries if the turns have got ahead of it.
  speed = walking_speed * (0.8 + 0.5 * scatter(@id, Int(@species))) * max(distance * distance, 1.0)
  if (goal.x - @spot.x).abs() > 0.1 { @facing = (goal.x - @spot.x).sign() }
  @spot = @spot.toward(goal, min(speed * seconds / distance, 1.0))
  @stride += (9.0 + 4.0 * scatter(@id, 7)) * seconds
}

fn Walker.wander_off(edit self, seconds: F64) {
  outward = if stage.project(@spot).x < stage.width / 2.0 { -1.0 } else { 1.0 }
  @walk_toward(Spot { ..@spot, x: @spot.x + outward }, seconds)
  @opacity -= seconds / seconds_to_vanish
}

fn approach(value: F64, goal: F64, step: F64) -> F64 { goal.clamp(value - step, value + step) }
