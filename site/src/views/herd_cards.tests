import json
import test_tabs { BrowserTab, css, role, wait }
import ../helpers { open_on, text_of }
import ../playing { following_the_rain, without_water }
import ../rules/reserve { Reserve }
import ../scenes {
  bank_with, mixed_grass, old_save_of_34_zebras, one_band_too_far, ten_zebras_on,
  two_bands_on_a_bank, with_the_most_news, with_three_bands_making_do, youngest_zebra_nursing,
}
import ../staging { Family, Setting, sized }

with test_tabs

test "the cards say what each herd will eat, and change with the water" {
  tab = open_on(Reserve(1))

  // The zebras stand on 20 tall tufts, which make 6 meals, and on 24 leafy ones.
  expect text_of(tab, ".zebra .reports")
    == "Staying put: lush tall grass for 6 of 7. 1 makes do with leafy grass. "
      + "5 of 5 females fit to calve in March."
  expect text_of(tab, ".gazelle .reports")
    == "Going west: lush new shoots for all. 5 of 5 females fit to calve in November."
  expect text_of(tab, ".trouble") == "Staying put: lush tall grass for 6 of 7."
  tab.click("Fig Tree")
  expect text_of(tab, ".zebra .reports :first-child")
    == "Going north-west: lush tall grass for all."
  expect text_of(tab, ".trouble") == ""
}

test "each adult has a bar of strength, and the figure is their average" {
  tab = open_on(Reserve(1))
  tab.click("Next turn")

  // Six zebras rise from 8 to 10, and the one who made do to 9.
  expect text_of(tab, ".strength .figure") == "9 of 12 | 10 of 12 | 10 of 12"
  expect tab.count(css(".zebra .gauge span")) == 7
  expect tab.attribute(css(".zebra .gauge :last-child"), "data-tip") == "Asha: strength 9"
  expect tab.attribute(css(".zebra .gauge :first-child"), "data-tip")
    == "Amani, with her calf Tatu: strength 10"
}

test "a lone calf is counted, and its name goes round again once the names run out" {
  families = [Family { species: :zebra, places: [18], bands: sized(18), mothers: [0] }]
  tab = open_on(Setting { families }.reserve())
  expect text_of(tab, ".zebra .ages") == "18 adults, 1 calf"
    and text_of(tab, ".zebra .heads") == "19"
  expect tab.name_of(css(".zebra .gauge :first-child"))
    == "Amani, with her calf Amani 2: strength 8"
}

test "the bar of a zebra who went hungry is the only weak one in its band" {
  tab = open_on(ten_zebras_on(bank_with(18, 9)).after_a_turn())
  expect tab.attribute(css(".zebra .weak"), "data-tip") == "Nuru: strength 6"
}

test "the keyboard can find out each adult's name, calf and strength" {
  tab = open_on(Reserve(1))
  tab.press_in(css(".grass.gazelle"), "tab")
  wait(1s)
  expect text_of(tab, "[role=tooltip]") == "Amani, with her calf Tatu: strength 8"
  tab.press("end")
  wait(1s)
  expect text_of(tab, "[role=tooltip]") == "Asha: strength 8"

  // A herd is one stop for Tab, however large it is.
  tab.press("tab")
  wait(1s)
  expect text_of(tab, "[role=tooltip]") == "Mvua, with her calf Tumaini: strength 8"
}

test "during Play, a bar's tooltip follows its animal or closes" {
  set_time_limit(120s)
  tab = open_on(Reserve(1))
  tab.click("Baobab")
  tab.click("Play")
  is_pointed_at = each(true, false)
  if is_pointed_at {
    tab.hover(css(".zebra .gauge :first-child"))
  } else {
    tab.press_in(css(".grass.gazelle"), "tab")
  }

  wait(1s)
  expect text_of(tab, "[role=tooltip]") == "Amani, with her calf Tatu: strength 7"
  wait(4s)
  expect text_of(tab, "#date") == "Early February, year 1"
  expect text_of(tab, "[role=tooltip]") is "Amani, with her calf Tatu: strength 6" | ""
  expect test_tabs.becomes_true(16s, () => text_of(tab, "#date") == "Late March, year 1")
  expect text_of(tab, "[role=tooltip]") is "Amani: strength 3" | ""

  // The next bar's still opens.
  if is_pointed_at { tab.hover(css(".zebra .gauge :nth-child(2)")) } else { tab.press("right") }
  wait(1s)
  expect text_of(tab, "[role=tooltip]") == "Zuri: strength 3"
}

// A bar's own label is always up to date, and a tooltip belongs to the bar that's pointed at or has
// the focus.
fn is_tooltip_true(tab: BrowserTab) -> Bool {
  tab.texts(role(:tooltip)).all(tip => {
    tab.count(css(".gauge :is(:hover, :focus)[aria-label=\"{tip}\"]")) == 1
  })
}

test "whatever another tab does to the herds, a tooltip that's showing is true" {
  set_time_limit(120s)

  // These are a turn in which the last zebra leaves, an Undo, another game on the same date, and a
  // new reserve.
  next = each(without_water(8), without_water(6), following_the_rain(7), Reserve(2))
  tab = open_on(without_water(7))
  if each(true, false) {
    tab.hover(css(".zebra .gauge :last-child"))
  } else {
    tab.press_in(css(".zebra .gauge :first-child"), "end")
  }

  // The change comes while the tooltip is showing, or just before it would.
  if each(true, false) {
    wait(500ms)
    expect tab.count(role(:tooltip)) == 1
  }

  always(
    () => is_tooltip_true(tab),
    () => {
      tab.store(:local, "reserve", json.encode(next))
      wait(500ms)
    },
  )
}

test "the keys still work when the adult whose bar has the focus leaves" {
  tab = open_on(without_water(7))
  tab.press_in(css(".zebra .gauge :first-child"), "end")
  bars = tab.count(css(".zebra .gauge span"))
  tab.press("n")
  expect tab.count(css(".zebra .gauge span")) == bars - 1
  tab.press("home")
  expect tab.is_focused(css(".zebra .gauge :first-child"))
}

test "a bar is only marked as weak below the strength to calve" {
  // Thirst takes every adult from 8 to 7, and then to 6.
  tab = open_on(without_water(1))
  expect tab.count(css(".zebra .weak")) == 0
  tab.press("n")
  expect tab.count(css(".zebra .weak")) == 7
}

test "the advice follows the rain, and says what opening a third point would close" {
  tab = open_on(Reserve(1))
  expect text_of(tab, "#advice")
    == "The rain is heading for Fig Tree. Click its pool to draw the zebras on."
  expect text_of(tab, ".advised") == "Fig Tree"
  tab.click("Salt Lick")
  expect text_of(tab, "#advice").ends_with("That will close Baobab.")
  tab.click("Fig Tree")
  expect text_of(tab, "#advice").starts_with("The gazelles are about to go thirsty.")
  tab.click("Baobab")
  expect text_of(tab, "#advice").ends_with("then take the next turn.")
}

test "the zebras calve in March, when last year's three calves grow up" {
  tab = open_on(following_the_rain(3))
  expect text_of(tab, ".zebra .ages") == "7 adults, 3 calves"
  tab.click("Next turn")
  expect text_of(tab, ".heads") == "15 | 10 | 10"
  expect text_of(tab, ".zebra .ages") == "10 adults, 5 calves"
  expect text_of(tab, ".zebra .reports :last-child")
    == "5 newborn: mothers need lush grass until May."
}

test "a card tells of thirst, and of each departure as the head count drops" {
  set_time_limit(120s)
  tab = open_on(without_water(0))
  expect text_of(tab, ".gazelle .trouble") == "Too far from water."
  var news = List<Text>()
  for _ in 0..14 {
    tab.press("n")
    line = text_of(tab, ".gazelle .reports :last-child")
    if line.contains("left") { news.push("{text_of(tab, ".gazelle .heads")}: {line}") }
  }

  expect news == [
    "9: One has just left the reserve.",
    "8: One has just left the reserve.",
    "7: One has just left the reserve.",
    "5: A mother and her calf have just left.",
  ]
}

test "a card warns when nursing mothers are being drawn off the lush grass" {
  set_time_limit(120s)
  tab = open_on(following_the_rain(4))
  expect text_of(tab, ".zebra .trouble") == ""
  tab.click("Reed Bed")
  tab.click("Hippo Pan")
  for _ in 0..2 { tab.press("n") }
  expect text_of(tab, ".zebra .trouble").ends_with("mothers need lush grass until May.")
}

test "each band's line counts only the grass that earlier bands will leave" {
  (green_tufts, second) = each(
    (30, "Going west: green tall grass for all."),
    (9, "Staying put: lush tall grass for 3 of 10."),
  )
  tab = open_on(two_bands_on_a_bank(green_tufts).reserve())
  expect tab.texts(css(".zebra .bands strong")) == ["Amani's band.", "Dalila's band."]
  expect tab.texts(css(".zebra .bands span")) == ["Staying put: lush tall grass for all.", second]
  expect text_of(tab, ".zebra .reports") == "15 of 15 females fit to calve in March."
  expect tab.count(css(".gazelle .bands, .gazelle .letter")) == 0
}

test "a band's line tells of making do, and only its meal is in the warning color" {
  tab = open_on(youngest_zebra_nursing(9).reserve())
  expect tab.texts(css(".zebra li:last-child span"))
    == ["Staying put: lush tall grass for 3 of 4.", "1 makes do with leafy grass."]
  expect tab.texts(css(".zebra .trouble"))
    == ["Staying put: lush tall grass for 3 of 4.", "1 newborn: mothers need lush grass until May."]
}

test "a line tells of a whole band of ten that makes do, and all ten end on 9" {
  tab = open_on(ten_zebras_on(bank_with(0, 30)).reserve())
  expect tab.texts(css(".zebra .reports span"))[..2]
    == ["Staying put: no tall grass to eat.", "10 make do with leafy grass."]
  tab.click("Next turn")
  expect tab.count(css(".zebra .gauge [aria-label$=': strength 9']")) == 10
}

test "only the line of the band that's too far from water warns of it" {
  tab = open_on(one_band_too_far.reserve())
  expect text_of(tab, ".zebra li:first-child .trouble") == ""
  expect text_of(tab, ".zebra li:last-child .trouble") == "Too far from water."
  expect not text_of(tab, "#advice").contains("take the next turn")
}

// The number of bars after each band's letter.
fn bar_groups(tab: BrowserTab, family: Str) -> List<Int> {
  from_each = List.filled_by(
    tab.count(css("{family} .gauge b")) + 1,
    i => Int(tab.count(css("{family} .gauge b:nth-of-type({i + 1}) ~ span"))),
  )
  List.filled_by(from_each.size - 1, i => from_each[i] - from_each[i + 1])
}

test "an old save's zebras split twice, and Undo and a reload keep track of their bands" {
  set_time_limit(120s)
  tab = open_on(Reserve(1))
  tab.store(:local, "reserve", old_save_of_34_zebras())
  tab.reload()
  expect tab.count(css(".zebra .gauge span")) == 34 and bar_groups(tab, ".zebra") == []
  tab.press("n")
  expect bar_groups(tab, ".zebra") == [17, 17]
  tab.press("n")
  expect bar_groups(tab, ".zebra") == [9, 17, 8]
  expect text_of(tab, ".zebra .bands strong") == "Amani's band. | Zuri's band. | Jabari's band."
  expect text_of(tab, ".zebra .reports :last-child") == "Jabari's band has just split from Amani's."
  tab.press("n")
  expect bar_groups(tab, ".zebra") == [9, 17, 8] and not tab.has_text(css(".zebra.herd"), "split")
  for _ in 0..2 { tab.press("u") }
  expect bar_groups(tab, ".zebra") == [17, 17]
  tab.reload()
  expect bar_groups(tab, ".zebra") == [17, 17]
  expect text_of(tab, ".zebra .reports :last-child") == "Zuri's band has just split from Amani's."
}

test "a card tells of a join, and Undo takes it back" {
  families = [Family { species: :wildebeest, places: [18, 18], bands: sized(7, b: 5) }]
  tab = open_on(Setting { families, open: [] }.reserve())
  tab.press("n")
  expect text_of(tab, ".wildebeest .reports :last-child")
    == "Tumaini's band has just joined Mvua's."
  expect tab.count(css(".bands")) == 0
  tab.press("u")
  expect bar_groups(tab, ".wildebeest") == [7, 5] and not tab.has_text(css("aside"), "joined")
}

test "the arrow keys go along the bars band by band, from wherever a split has put the focus" {
  families = [Family { species: :zebra, places: [18], bands: sized(16) }]
  tab = open_on(Setting { families, ground: mixed_grass }.reserve())
  tab.press_in(css(".zebra .gauge :first-child"), "right")
  tab.press("n")
  expect tab.name_of(css(":focus")) == "Zuri: strength 10"
  tab.press("right")
  expect tab.name_of(css(":focus")) == "Neema: strength 10"
  for _ in 0..2 { tab.press("left") }
  expect tab.name_of(css(":focus")) == "Faraji: strength 6"
}

test "at 1280 by 720, and on a larger screen, nine bands' lines fit without scrolling" {
  set_time_limit(120s)

  // The longest line is that of a band that both makes do and is thirsty.
  (now, longest_lines) =
    each((following_the_rain(200), 0), (with_the_most_news(), 0), (with_three_bands_making_do(), 3))
  tab = open_on(now)
  (width, height) = each((1280, 720), (1920, 970))
  tab.resize(width, height)
  lines = tab.texts(css(".bands li"))
  expect lines.count(line => line.ends_with("do with leafy grass. Too far from water."))
    == longest_lines
  expect lines.size == 9 and not tab.overflows_horizontally(css("html"))
  page = tab.bounding_box(css("main"))
  expect page.y + page.height <= F64(height)
}

test "on a narrow card, a line with both making do and thirst stays inside it" {
  set_time_limit(120s)
  tab = open_on(with_three_bands_making_do())
  tab.resize(each(320, 780), 800)
  expect not tab.overflows_horizontally(css(".zebra .bands"))
}
