import test_tabs { BoundingBox, BrowserTab, TestColor, css, wait }
import ../art/stage { Point }
import ../helpers { color_at, open_on, open_on_touch_screen, text_of }
import ../playing { following_the_rain, without_water }
import ../scenes { on_new_years_eve }

with test_tabs

test "the year ends with a portrait, and time waits for it" {
  set_time_limit(120s)
  tab = open_on(following_the_rain(23))
  expect tab.is_disabled("Portraits")
  tab.click("Play")
  expect tab.name_of(css("#portrait")) == "Three Families: 15 zebras, 15 wildebeest, 15 gazelles"
  expect text_of(tab, "#verdict") == "45 animals With 10 more, they'd be A Procession."
  expect text_of(tab, "tbody tr") == "Zebras 10 5 0 15 | Wildebeest 10 5 0 15 | Gazelles 10 5 0 15"
  tab.press("n")
  wait(6s)
  tab.click("Back to the plain")
  expect text_of(tab, "#date") == "Early January, year 2" and tab.is_enabled("Portraits")

  tab.click("Undo")
  expect tab.is_disabled("Portraits")
  tab.click("Next turn")
  expect text_of(tab, "[role=tab]") == "Year 1"
}

test "each year keeps its own picture and figures" {
  set_time_limit(120s)

  // With no water, only the three elders of each family stay.
  tab = open_on(without_water(48))
  tab.click("Portraits")
  expect text_of(tab, "tbody tr") == "Zebras 3 0 0 3 | Wildebeest 3 0 0 3 | Gazelles 3 0 0 3"
  second_sky = color_at(tab, Point { x: 900, y: 20 }, canvas: "#portrait")
  tab.click("Year 1")
  expect text_of(tab, "tbody tr") == "Zebras 10 0 7 3 | Wildebeest 10 0 7 3 | Gazelles 10 0 7 3"
  expect text_of(tab, "#verdict") == "9 animals With 21 more, they'd be Three Families."
  expect color_at(tab, Point { x: 900, y: 20 }, canvas: "#portrait") != second_sky

  tab.click("Save the picture")
  expect test_tabs.becomes_true(10s, () => tab.downloads().size == 1)
  expect tab.downloads()[0].name == "three-herds-year-1.png"
  expect tab.downloads()[0].body[1..4] == "PNG".bytes
}

test "the tab of the year that's shown is in view, however many years there are" {
  (width, years) = each((360, 8), (1280, 20))
  tab = open_on(without_water(24 * years - 1))
  tab.resize(width, 740)
  tab.press("n")
  wait(1s)
  (row, shown) = (tab.bounding_box(css("[role=tablist]")), tab.bounding_box("Year {years}"))
  expect row.x <= shown.x and shown.x + shown.width <= row.x + row.width + 1.0
}

test "the first year's portrait has none before it or after it" {
  tab = open_on(following_the_rain(23))
  tab.click("Next turn")
  expect text_of(tab, "[role=tab]") == "Year 1"
  expect tab.is_disabled("Earlier") and tab.is_disabled("Later")
}

test "after 20 years, the album shows that there are earlier portraits" {
  tab = open_on(without_water(24 * 20))
  tab.resize(1280, 720)
  tab.click("Portraits")
  expect text_of(tab, "[aria-selected=true]") == "Year 20"
  expect tab.is_visible("Earlier") and tab.is_enabled("Earlier")
}

fn is_within(part: BoundingBox, whole: BoundingBox) -> Bool {
  whole.x - 1.0 <= part.x <= whole.x + whole.width - part.width + 1.0
    and whole.y - 1.0 <= part.y <= whole.y + whole.height - part.height + 1.0
}

fn shows_year(tab: BrowserTab, year: Int) -> Bool {
  tab.texts(css("[aria-selected=true]")) == ["Year {year}"]
    and is_within(tab.bounding_box("Year {year}"), tab.bounding_box(css("[role=tablist]")))
}

test "clicks or taps on what's in view reach every portrait, and say when there are more" {
  set_time_limit(120s)
  width = each(1280, 360)
  saved = without_water(24 * 20)
  tab = if width == 360 { open_on_touch_screen(saved, width) } else { open_on(saved) }
  tab.resize(width, 720)
  tab.click("Portraits")
  for (button, from, step) in [("Earlier", 20, -1), ("Later", 1, 1)] {
    for count in 0..19 {
      expect shows_year(tab, from + count * step)
      expect is_within(tab.bounding_box(button), tab.bounding_box(css("dialog")))
      if width == 360 { tab.tap(button) } else { tab.click(button) }
    }

    year = from + 19 * step
    expect shows_year(tab, year) and tab.is_disabled(button)
    saves = tab.downloads().size
    tab.click("Save the picture")
    expect test_tabs.becomes_true(10s, () => tab.downloads().size > saves)
    expect tab.downloads()[saves].name == "three-herds-year-{year}.png"
  }
}

test "the keys go along the years too, from wherever a click has left the album" {
  tab = open_on(without_water(24 * 20))
  tab.click("Portraits")
  tab.click("Earlier")
  for (key, year) in [("left", 18), ("home", 1), ("right", 2), ("end", 20)] {
    tab.press(key)
    expect shows_year(tab, year)
  }
}

test "at 1280 by 720, a long album's portrait, figures and buttons fit without scrolling" {
  set_time_limit(120s)
  tab = open_on(following_the_rain(24 * 20))
  tab.resize(1280, 720)
  tab.click("Portraits")
  frame = tab.bounding_box(css("dialog"))
  expect is_within(frame, BoundingBox { x: 0, y: 0, width: 1280, height: 720 })
  expect tab.bounding_boxes(css("dialog > *")).all(part => is_within(part, frame))
}

test "one click or key too many doesn't dismiss the portrait" {
  tab = open_on(without_water(23))
  tab.hover("Next turn")
  for _ in 0..2 {
    tab.pointer_down()
    tab.pointer_up()
    wait(1s)
  }

  tab.press("enter")
  expect tab.is_visible("Back to the plain")
}

test "one Enter too many doesn't turn the album back to year 1" {
  tab = open_on(without_water(47))
  tab.press_in("Next turn", "enter")
  wait(1s)
  tab.press("enter")
  expect text_of(tab, "[aria-selected=true]") == "Year 2" and tab.is_focused("Year 2")
}

test "a portrait of three wildebeest has three in it" {
  tab = open_on(without_water(24))
  tab.click("Portraits")

  // They stand 125 apart about the middle, and these points would be on the haunches of five.
  has_coat = [313.0, 438.0, 563.0, 688.0, 813.0].map(x => {
    color_at(tab, Point { x, y: 407 }, canvas: "#portrait")
      == TestColor { r: 86, g: 88, b: 99, a: 255 }
  })

  expect has_coat == [false, true, true, true, false]
}

test "a portrait of 250 is The Endless Plain, with nothing further to aim for" {
  tab = open_on(on_new_years_eve([51, 69, 68]).after_a_turn())
  tab.click("Portraits")
  expect tab.name_of(css("#portrait")) == "The Endless Plain: 68 zebras, 92 wildebeest, 90 gazelles"
  expect text_of(tab, "#verdict")
    == "250 animals That's about all that one rain can feed. Well done, ranger."
}

test "a portrait of 159 is one short of A River of Hooves" {
  tab = open_on(on_new_years_eve([41, 40, 39]).after_a_turn())
  tab.click("Portraits")
  expect tab.name_of(css("#portrait")).starts_with("The Great Migration: ")
  expect text_of(tab, "#verdict") == "159 animals With 1 more, they'd be A River of Hooves."
}
