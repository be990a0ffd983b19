import test_tabs { BrowserTab, TestColor, css, wait }
import ../art/stage
import ../helpers { color_at, in_pixels, open_on, text_of }
import ../rules/pasture { Pasture }
import ../rules/plain { Place }
import ../rules/reserve { Reserve }
import ../scenes { two_bands_on_a_bank }
import ../staging { Setting }

with test_tabs

fn point_at(tab: BrowserTab, place: Place) {
  middle = in_pixels(stage.center_of(place), tab.bounding_box(css("#plain")))
  tab.point_at(css("#plain"), middle.x, middle.y)
}

test "pointing at a pasture counts its grass" {
  tab = open_on(Reserve(1))
  point_at(tab, 32)
  expect text_of(tab, "#pasture")
    == "This pasture is lush 1 step from water, with 0 of 60 tufts grazed."
  expect tab.texts(css(".grass small")) == [
    "12 tufts, enough for 4 zebras.",
    "18 tufts, enough for 9 wildebeest.",
    "30 tufts, enough for 15 gazelles.",
  ]
  tab.hover("Play")
  expect text_of(tab, "#pasture strong") == "Read the grass"
}

test "the counts show what the zebras have taken, and what has come back" {
  tab = open_on(Reserve(1))
  point_at(tab, 23)
  tab.press("n")

  // They take 18 of 20 tall tufts and 3 of 24 leaves, and 15 come back leafy. Of the other leaves 3
  // turn tall, and of 16 shoots 2 turn leafy.
  expect text_of(tab, "#pasture small") == "Beside water, with 6 of 60 tufts grazed."
  expect tab.texts(css(".grass small")) == [
    "5 tufts, enough for 1 zebra.",
    "35 tufts, enough for 17 wildebeest.",
    "14 tufts, enough for 7 gazelles.",
  ]
}

test "a finger or the arrow keys can read a pasture too" {
  tab = open_on(Reserve(1))

  // This is pasture 19, just east of the middle.
  tab.finger_down(css("#plain"), 555, 360)
  tab.finger_up()
  expect text_of(tab, "#pasture small") == "4 steps from water, with 0 of 60 tufts grazed."
  tab.press_in(css("#plain"), "right")
  expect text_of(tab, "#pasture small") == "5 steps from water, with 0 of 60 tufts grazed."
}

test "the arrow keys stop at the edges of the plain, and Down goes down" {
  tab = open_on(Reserve(1))

  // Pasture 22 is at the west end of its row, just above Baobab's pasture 30.
  point_at(tab, 22)
  tab.press_in(css("#plain"), "left")
  expect text_of(tab, "#pasture small").starts_with("1 step from water")
  tab.press("up")
  expect text_of(tab, "#pasture small").starts_with("1 step from water")
  for _ in 0..2 { tab.press("down") }
  expect text_of(tab, "#pasture small").starts_with("Beside water")
}

test "the arrow keys start in the middle, and a pool's key changes the walk but takes no turn" {
  tab = open_on(Reserve(1))
  tab.press_in(css("#plain"), "left")
  expect text_of(tab, "#pasture small") == "3 steps from water, with 0 of 60 tufts grazed."
  tab.press("left")
  expect text_of(tab, "#pasture small") == "2 steps from water, with 0 of 60 tufts grazed."
  tab.press("1")
  expect text_of(tab, "#pasture small") == "No water is open, with 0 of 60 tufts grazed."
  expect tab.is_disabled("Undo")
}

test "a grass that's gone is told from one that has too little for a meal" {
  tab = open_on(Setting { families: [], ground: Pasture { leafy: 1, lawn: 59 } }.reserve())
  tab.press_in(css("#plain"), "left")
  expect tab.texts(css(".grass small"))
    == ["None here.", "1 tuft, enough for 0 wildebeest.", "None here."]
}

test "just the last grass that was picked is mapped, through a turn and Undo but not a reload" {
  tab = open_on(Reserve(1))
  tab.click(css(".grass.zebra"))
  for step in [
    css(".grass.wildebeest"),
    css("button", text: "Next turn"),
    css("button", text: "Undo"),
  ] {
    tab.click(step)
    expect tab.count(css(".grass[aria-pressed=true]")) == 1
    expect tab.attribute(css(".grass.wildebeest"), "aria-pressed") == "true"
    expect text_of(tab, "#pasture")
      == "Meals for wildebeest A number on white would feed the whole herd."
  }

  tab.reload()
  expect text_of(tab, "#pasture strong") == "Read the grass"
}

fn white_badges(tab: BrowserTab) -> List<Place> {
  wait(1s)
  white = TestColor { r: 255, g: 255, b: 255, a: 255 }
  plain.places.filter(place => color_at(tab, stage.center_of(place).plus(0, -12)) == white)
}

test "picking a grass marks the pastures that would feed its whole herd" {
  set_time_limit(120s)
  tab = open_on(Reserve(1))
  tab.click(css(".grass.gazelle"))
  expect white_badges(tab) == [23, 25, 30, 31, 32, 33]
  expect text_of(tab, "#pasture strong") == "Meals for gazelles"

  // A turn later, pasture 23 has just the 14 shoots that seven gazelles need.
  tab.press("n")
  expect white_badges(tab).has(23)
  tab.click(css(".grass.gazelle"))
  expect white_badges(tab) == []
}

test "for a family that has split, white marks what would feed its largest band" {
  set_time_limit(120s)

  // The bands have 12 and 10 adults. Pasture 18 has 15 meals, and pasture 17 has 11.
  tab = open_on(two_bands_on_a_bank(33).reserve())
  tab.click(css(".grass.zebra"))
  expect white_badges(tab) == [18]
  expect text_of(tab, "#pasture small") == "A number on white would feed the largest band."
}
