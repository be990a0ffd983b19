import test_tabs { css, wait }
import ../helpers { box_of, color_at, open_on }
import ../playing { following_the_rain }
import ../rules/reserve { Reserve }
import ./storm { Forecast }

test "no forecast cloud touches a pool, a label or another cloud, on any screen" {
  set_time_limit(120s)
  (pixels_wide, are_meals_mapped) = (each(344.0, 780.0, 1400.0), each(false, true))
  for seed in 0..8 {
    var now = Reserve(u32(seed))
    for _ in 0..48 {
      var space = Room(pixels_wide, are_meals_mapped)
      var others = copy space.taken
      forecast = Forecast(now, edit space)
      for i, center in forecast.clouds {
        cloud = storm.cloud_at(center, space.zoom)
        expect cloud.is_in_picture() and not others.any(other => other.overlaps(cloud))
        others.push(cloud)

        // With nothing but the pools to avoid, a cloud is within half a pasture of its stop. On a
        // phone, where it and the labels are larger, it may be about a whole one away.
        furthest = if space.zoom == 1.0 { 72.0 } else { 160.0 }
        expect are_meals_mapped or center.distance_to(forecast.trail[i + 1]) < furthest
      }

      now.advance()
    }
  }
}

test "no forecast cloud lies on a mapped number, on any screen" {
  set_time_limit(120s)

  // The first is what's left of a window of 320 that has a scroll bar.
  pixels_wide = each(289.0, 304.0, 344.0, 414.0, 780.0)
  numbers = plain.places.map(place => Area { center: stage.center_of(place), across: 20, down: 16 })
  for seed in 0..8 {
    var now = Reserve(u32(seed))
    for _ in 0..48 {
      var space = Room(pixels_wide, are_meals_mapped: true)
      for center in Forecast(now, edit space).clouds {
        expect not numbers.any(number => number.overlaps(storm.cloud_at(center, space.zoom)))
      }

      now.advance()
    }
  }
}

test "the pools' labels are within the room that's left for them" with test_tabs {
  tab = open_on(Reserve(1))
  tab.resize(each(360, 700, 1280), 720)
  picture = tab.bounding_box(css("#plain"))
  space = Room(picture.width)
  for point in WaterPoint.all {
    area = label_below(stage.project(point.spot()), space.zoom)
    expect space.taken.has(area)
    label = tab.bounding_box(css(".pool span", text: point.title))
    room = box_of(Area { ..area, across: area.across + 1.0, down: area.down + 1.0 }, picture)
    expect room.x < label.x and label.x + label.width < room.x + room.width
    expect room.y < label.y and label.y + label.height < room.y + room.height
  }
}

test "each forecast cloud shows, however many animals are about" with test_tabs {
  set_time_limit(120s)
  now = following_the_rain(200)
  tab = open_on(now)
  tab.resize(each(360, 1280), 720)
  wait(1s)
  var space = Room(tab.bounding_box(css("#plain")).width)
  for cloud in Forecast(now, edit space).clouds {
    // A phone scales the picture down, which blurs a color by a shade.
    color = color_at(tab, cloud.plus(-11.0 * space.zoom, 2.0 * space.zoom))
    expect (Int(color.r) - 71).abs() + (Int(color.g) - 96).abs() + (Int(color.b) - 124).abs() <= 6
  }
}
