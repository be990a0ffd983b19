import test_tabs { TestColor, wait }
import ../helpers { color_at, open_on }
import ../playing { following_the_rain }
import ../scenes { two_bands_on_a_bank }
import ./storm { Forecast }

test "each band has its letter, and an arrow to where its card says, which nothing covers" {
  set_time_limit(120s)
  pixels_wide = each(344.0, 780.0)
  for turn in 200..224 {
    now = following_the_rain(turn)
    var space = Room(pixels_wide)
    _ = Forecast(now, edit space)
    var others = copy space.taken
    marks = marks_for(now, edit space)
    expect marks.map(mark => mark.letter else "").join("") == "ABCABCABC"
    for i, plan in Species.all.flat_map(kind => now.plans(kind)) {
      ahead =
        marks[i].heading.map(angle => (140.0 * angle.cos(), 125.0 * angle.sin())) else (0.0, 0.0)
      expect stage.place_at(stage.center_of(plan.band.place).plus(ahead.0, ahead.1))
        == plan.destination
      expect stage.place_at(marks[i].anchor) == plan.band.place
      expect not others.any(other => other.overlaps(marks[i].area))
      others.push(marks[i].area)
    }
  }
}

test "of two bands on one pasture, just the one that's going has an arrow" with test_tabs {
  now = two_bands_on_a_bank(30).reserve()
  tab = open_on(now)
  wait(1s)
  var space = Room(900)
  _ = Forecast(now, edit space)
  [stayer, goer, ..] = marks_for(now, edit space) else panic("there are two bands")
  white = TestColor { r: 255, g: 255, b: 255, a: 255 }
  expect stayer.heading is none and color_at(tab, stayer.area.center.plus(-7, -3)) == white
  expect color_at(tab, goer.area.center.plus(-12, 0)) == white
}
