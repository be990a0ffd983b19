import test_tabs { BoundingBox, BrowserTab, TestColor, css, wait }
import ../art/room { Area }
import ../helpers {
  box_of, color_at, in_pixels, open_on, open_on_touch_screen, open_points, text_of,
}
import ../playing { doing_nothing }
import ../rules/pasture { Pasture }
import ../rules/plain { Place }
import ../rules/reserve { Reserve }
import ../rules/save
import ../staging { Family, Setting }

with test_tabs

fn full_pools(tab: BrowserTab) -> List<WaterPoint> {
  WaterPoint.all.filter(point => {
    color = color_at(tab, stage.project(point.spot()).plus(0, 6))
    color.b > color.r + 20
  })
}

test "two points can be open, and their pools are the ones with water in them" {
  tab = open_on(Reserve(1))
  tab.click("Salt Lick")
  expect open_points(tab) == "Baobab | Salt Lick"
  tab.click("Red Bank")
  expect open_points(tab) == "Salt Lick | Red Bank"
  wait(2s)
  expect full_pools(tab) == [:salt_lick, :red_bank]
  tab.click("Salt Lick")
  wait(2s)
  expect open_points(tab) == "Red Bank" and full_pools(tab) == [:red_bank]
}

test "an open pool shows even with crowds on all of its banks" {
  families = [
    Family { species: :zebra, places: [10, 17, 18], bands: "abc".repeat(30) },
    Family { species: :gazelle, places: [10, 17, 18], bands: "abc".repeat(30) },
  ]
  tab = open_on(Setting { families }.reserve())
  wait(2s)
  pool = stage.project(WaterPoint.old_well.spot())
  for (x, y) in [(-24.0, 0.0), (0.0, -10.0), (24.0, 0.0), (0.0, 10.0)] {
    color = color_at(tab, pool.plus(x, y))
    expect color.b > color.r + 20
  }
}

test "the wildebeest's arrow swings toward the water that's opened" {
  tab = open_on(Reserve(1))
  slate = TestColor { r: 63, g: 66, b: 89, a: 255 }
  to_the_east = stage.center_of(31).toward(stage.center_of(32), 0.72)
  expect color_at(tab, to_the_east) != slate
  tab.click("Baobab")
  tab.click("Hippo Pan")
  wait(1s)
  expect color_at(tab, to_the_east) == slate
}

test "the forecast marks where the rain then goes, and the ground there turns green" {
  target = stage.project(doing_nothing(4).rain().center)

  tab = open_on(Reserve(1))
  expect color_at(tab, target) == TestColor { r: 71, g: 96, b: 124, a: 255 }
  parched = color_at(tab, target.plus(0, 30))
  for _ in 0..4 { tab.click("Next turn") }
  wait(3s)
  watered = color_at(tab, target.plus(0, 30))
  expect parched.r > parched.g and watered.g > watered.r
}

test "the plain shows that it has the keyboard's focus, and what the keys do there" {
  tab = open_on(Reserve(1))
  expect text_of(tab, ".stage .hint") == ""
  tab.press_in("Next turn", "tab")
  expect tab.is_focused(css("#plain"))
  expect text_of(tab, ".stage .hint") == "The arrow keys read the pastures."
  tab.press("tab")
  expect text_of(tab, ".stage .hint") == ""
}

fn cloud_edge(tab: BrowserTab) -> List<TestColor> {
  wait(600ms)
  List.filled_by(20, step => color_at(tab, Point { x: 360.0 + 8.0 * F64(step), y: 100 }))
}

test "with reduced motion, the cloud moves at once and then keeps still" {
  tab = open_on(Reserve(1))
  tab.set_reduced_motion(true)
  tab.reload()
  before = cloud_edge(tab)
  for _ in 0..3 { tab.press("n") }
  after = cloud_edge(tab)
  expect after != before and cloud_edge(tab) == after
}

fn saved_water(tab: BrowserTab) -> List<WaterPoint> {
  saved = save.read(tab.stored(:local, "reserve") else "") else panic("it can't be read")
  saved.water.open
}

fn tap_middle(tab: BrowserTab, picture: BoundingBox, place: Place) {
  middle = in_pixels(stage.center_of(place), picture)
  tab.finger_down(css(".stage"), middle.x, middle.y)
  tab.finger_up()
}

// The pastures on which a pool's name lies over some of the oval that has the number of meals.
fn under_names(tab: BrowserTab) -> List<Place> {
  if not tab.is_visible(css(".pool span")) { return [] }
  (picture, labels) = (tab.bounding_box(css("#plain")), tab.bounding_boxes(css(".pool span")))
  plain.places.filter(place => {
    oval = box_of(Area { center: stage.center_of(place), across: 20, down: 16 }, picture)
    labels.any(label => label.overlaps(oval))
  })
}

test "on a phone, Hippo Pan doesn't hide its southern banks' meals" {
  tab = open_on_touch_screen(Reserve(1), 360)
  tab.tap(css(".grass.wildebeest"))
  expect under_names(tab).filter(place => place is 32 | 33) == []
}

test "on a phone, a tap on the gazelles' pasture counts its grass, and doesn't open Hippo Pan" {
  tab = open_on_touch_screen(Reserve(1), 360)
  tab.tap(css(".grass.wildebeest"))
  tab.tap("Fig Tree")
  tap_middle(tab, tab.bounding_box(css("#plain")), 32)
  expect saved_water(tab) == [:baobab, :fig_tree]
  expect text_of(tab, ".grass.wildebeest small") == "18 tufts, enough for 9 wildebeest."
}

// Each pasture has as many tufts grazed as its number, and meals for all three families.
fn numbered_pastures() -> Reserve {
  patches = plain.places.map(place => {
    (place, Pasture { tall: 40 - place, leafy: 10, shoots: 10, lawn: place })
  })

  Setting { families: [], patches }.reserve()
}

// At 656 pixels the picture is 640 wide, which is the least at which the names have room.
test "on any screen, a tap on a pasture's middle counts it and leaves the water alone" {
  set_time_limit(120s)
  tab = open_on_touch_screen(numbered_pastures(), each(320, 360, 390, 430, 656))
  if each(false, true) { tab.tap(css(".grass.wildebeest")) }
  picture = tab.bounding_box(css("#plain"))
  for place in plain.places {
    tap_middle(tab, picture, place)
    expect saved_water(tab) == [:old_well]
    expect text_of(tab, "#pasture small").ends_with(" {place} of 60 tufts grazed.")
  }
}

test "on a phone, each pool is 24 pixels each way, and a tap on its middle works it" {
  set_time_limit(120s)
  tab = open_on_touch_screen(Reserve(1), each(320, 360, 390, 430))
  if each(false, true) { tab.tap(css(".grass.wildebeest")) }
  expect tab.bounding_boxes(css(".pool")).all(box => box.width >= 24.0 and box.height >= 24.0)
  for point in WaterPoint.all {
    // Scrolling can put this pool where the last was, and a tap at once would be a double press.
    wait(500ms)
    was_open = saved_water(tab).has(point)
    tab.tap(point.title)
    expect saved_water(tab).has(point) != was_open
  }
}

test "at any width no name covers a mapped number, and names only give way in a narrow picture" {
  set_time_limit(120s)
  tab = open_on(Reserve(1))
  titles: List<Text> = WaterPoint.all.map(point => point.title)
  widths = [320, 360, 390, 430, 500, 600, 655, 656, 800, 961, 1024, 1280, 1920]
  for width in widths {
    tab.resize(width, 740)
    expect tab.texts(css(".pool span")) == titles
  }

  tab.click(css(".grass.zebra"))
  for width in widths {
    tab.resize(width, 740)
    expect under_names(tab) == []
    expect tab.bounding_box(css("#plain")).width < 640.0 or tab.texts(css(".pool span")) == titles
  }
}
