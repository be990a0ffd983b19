// Puts together each frame of the plain.
import browser
import ../rules/choice { Pastures }
import ../rules/plain { Place }
import ../rules/reserve { Reserve }
import ../rules/species { Species }
import ../rules/water { Water, WaterPoint }
import ../rules/weather { Rain }
import ./brush { Pen }
import ./crowd { Crowd, Walker }
import ./figures { Figures, Pose }
import ./land
import ./markings
import ./pools
import ./restarts { Watch }
import ./room { Room }
import ./stage
import ./storm { Forecast }

const seconds_to_fade = 1.2

// The land has thousands of blades, so it's painted once a turn on a canvas of its own, and fades
// in over the last turn's.
pub type Scene {
  pen: Pen,
  new_land: Pen,
  old_land: Pen,
  watch: Watch,
  painted: Pastures? = none,
  fade: F64 = 1.0,
  figures: Figures,
  is_still: Bool,
  crowd: Crowd = Crowd(),
  pool_levels: List<F64> = List.filled(WaterPoint.all.size, 0.0),
  rain: Rain? = none,
  clock: F64 = 0.0,
}

pub fn Scene.on(canvas: HTMLCanvasElement) -> Scene? {
  (pen, new_land, old_land) = (try brush.pen_for(canvas), try hidden_pen(), try hidden_pen())
  Scene {
    pen,
    new_land,
    old_land,
    watch: Watch([canvas, new_land.canvas, old_land.canvas]),
    figures: Figures(),
    is_still: window.match_media("(prefers-reduced-motion: reduce)").matches,
  }
}

fn hidden_pen() -> Pen? { brush.pen_for(document.create_element("canvas")) }

// `mapped` is the family whose meals are mapped, and `elapsed` is the time since the last frame.
pub fn Scene.draw(edit self, now: Reserve, highlight: Place?, mapped: Species?, elapsed: F64) {
  if restarts.renew(edit @watch) { @painted = none }

  // For someone who has asked for less motion, everything arrives at once and then keeps still.
  seconds = if @is_still { 60.0 } else { elapsed }
  if not @is_still { @clock += seconds }
  @crowd.follow(now, seconds)
  rain = drifted(@rain else now.rain(), now.rain(), seconds)
  @rain = rain

  var space = Room(F64(@pen.canvas.client_width), are_meals_mapped: mapped is not none)
  forecast = Forecast(now, edit space)
  marks = markings.marks_for(now, edit space)

  @draw_land(now.pastures, seconds)
  storm.draw_shadow(@pen, rain)
  if highlight is some(place) { markings.draw_highlight(@pen, place) }
  markings.draw_patches(@pen, now)
  @fill_pools(now.water, seconds)
  @draw_pools(level => level == 0.0)
  for walker in @crowd.from_back_to_front() { @draw_walker(walker) }
  forecast.draw_trail(@pen)

  // Not even a band that's walking past can hide open water.
  @draw_pools(level => level > 0.0)
  storm.draw(@pen, rain, @clock)
  for mark in marks { mark.draw(@pen, space.zoom) }
  forecast.draw_clouds(@pen)
  if mapped is some(kind) { markings.draw_meals(@pen, now, kind) }
}

fn drifted(from: Rain, to: Rain, seconds: F64) -> Rain {
  share = 1.0 - (-1.5 * seconds).exp()
  Rain {
    center: from.center.toward(to.center, share),
    radius: from.radius + (to.radius - from.radius) * share,
  }
}

fn Scene.fill_pools(edit self, supply: Water, seconds: F64) {
  for i, point in WaterPoint.all {
    flow = if supply.open.has(point) { 3.0 } else { -3.0 }
    @pool_levels[i] = (@pool_levels[i] + flow * seconds).clamp(0.0, 1.0)
  }
}

fn Scene.draw_pools(self, is_wanted: fn(F64) -> Bool) {
  for i, point in WaterPoint.all {
    if is_wanted(@pool_levels[i]) { pools.draw(@pen, point, @pool_levels[i], @clock) }
  }
}

fn Scene.draw_walker(self, walker: Walker) {
  // An animal that's standing still grazes, and looks up now and then.
  whim = (0.7 * @clock + 40.0 * stage.scatter(walker.id, Int(walker.species))).sin()
  pose = Pose {
    at: stage.project(walker.spot).plus(0, 12),
    size: walker.size * stage.scale_at(walker.spot),
    facing: walker.facing,
    stoop: (3.0 * whim + 1.0).clamp(0.0, 1.0) * (1.0 - walker.pace),
    pace: walker.pace,
    stride: walker.stride,
  }

  @pen.global_alpha = walker.opacity
  @figures.draw(@pen, walker.species, pose)
  if walker.has_calf {
    @figures.draw(@pen, walker.species, pose.of_calf(), is_calf: true)
  }

  @pen.global_alpha = 1
}

fn Scene.draw_land(edit self, pastures: Pastures, seconds: F64) {
  if @painted != pastures {
    lay(@new_land, @old_land, @fade)
    land.draw(@new_land, pastures)
    @fade = if @painted is none { 1.0 } else { 0.0 }
    @painted = pastures
  }

  @fade = min(@fade + seconds / seconds_to_fade, 1.0)
  if @fade < 1.0 { lay(@old_land, @pen, 1.0) }
  lay(@new_land, @pen, @fade)
}

fn lay(layer: Pen, onto: Pen, opacity: F64) {
  onto.global_alpha = opacity
  onto.draw_image(layer.canvas, 0, 0, stage.width, stage.height)
  onto.global_alpha = 1
}
