import test_tabs { css, wait }
import ../helpers { following_the_rain, open_on, text_of, without_water }
import ../rules/reserve { Reserve }

with test_tabs

test "the cards say what each herd will eat, and change with the water" {
  tab = open_on(Reserve(1))

  // The zebras stand on 20 tall tufts, which make 6 meals.
  expect text_of(tab, ".zebra .reports")
    == "Staying put: lush tall grass for 6 of 7. 5 of 5 females fit to calve in March."
  expect text_of(tab, ".gazelle .reports")
    == "Going west: lush new shoots for all. 5 of 5 females fit to calve in November."
  expect text_of(tab, ".trouble") == "Staying put: lush tall grass for 6 of 7."
  tab.click("Fig Tree")
  expect text_of(tab, ".zebra .reports :first-child")
    == "Going north-west: lush tall grass for all."
  expect text_of(tab, ".trouble") == ""
}

test "each adult has a bar of strength, and the figure is their average" {
  tab = open_on(Reserve(1))
  tab.click("Next turn")

  // Six zebras rise from 8 to 10, and the one who went hungry falls to 6.
  expect text_of(tab, ".strength .figure") == "9 of 12 | 10 of 12 | 10 of 12"
  expect tab.count(css(".zebra .gauge span")) == 7
  expect tab.attribute(css(".weak"), "data-tip") == "Asha: strength 6"
  expect tab.attribute(css(".zebra .gauge :first-child"), "data-tip")
    == "Amani, with her calf Tatu: strength 10"
}

test "the keyboard can find out each adult's name, calf and strength" {
  tab = open_on(Reserve(1))
  tab.press_in(css(".grass.gazelle"), "tab")
  wait(1s)
  expect text_of(tab, "[role=tooltip]") == "Amani, with her calf Tatu: strength 8"
  tab.press("end")
  wait(1s)
  expect text_of(tab, "[role=tooltip]") == "Asha: strength 8"

  // A herd is one stop for Tab, however large it is.
  tab.press("tab")
  wait(1s)
  expect text_of(tab, "[role=tooltip]") == "Mvua, with her calf Tumaini: strength 8"
}

test "the keys still work when the adult whose bar has the focus leaves" {
  tab = open_on(without_water(7))
  tab.press_in(css(".zebra .gauge :first-child"), "end")
  bars = tab.count(css(".zebra .gauge span"))
  tab.press("n")
  expect tab.count(css(".zebra .gauge span")) == bars - 1
  tab.press("home")
  expect tab.is_focused(css(".zebra .gauge :first-child"))
}

test "a bar is only marked as weak below the strength to calve" {
  // Thirst takes every adult from 8 to 7, and then to 6.
  tab = open_on(without_water(1))
  expect tab.count(css(".zebra .weak")) == 0
  tab.press("n")
  expect tab.count(css(".zebra .weak")) == 7
}

test "the advice follows the rain, and says what opening a third point would close" {
  tab = open_on(Reserve(1))
  expect text_of(tab, "#advice")
    == "The rain is heading for Fig Tree. Click its pool to draw the zebras on."
  expect text_of(tab, ".advised") == "Fig Tree"
  tab.click("Salt Lick")
  expect text_of(tab, "#advice").ends_with("That will close Baobab.")
  tab.click("Fig Tree")
  expect text_of(tab, "#advice").starts_with("The gazelles are about to go thirsty.")
  tab.click("Baobab")
  expect text_of(tab, "#advice").ends_with("then take the next turn.")
}

test "the zebras calve in March, when last year's three calves grow up" {
  tab = open_on(following_the_rain(3))
  expect text_of(tab, ".zebra .ages") == "7 adults, 3 calves"
  tab.click("Next turn")
  expect text_of(tab, ".heads") == "15 | 10 | 10"
  expect text_of(tab, ".zebra .ages") == "10 adults, 5 calves"
  expect text_of(tab, ".zebra .reports :last-child")
    == "5 newborn: mothers need lush grass until May."
}

test "a card tells of thirst, and of each departure as the head count drops" {
  set_time_limit(120s)
  tab = open_on(without_water(0))
  expect text_of(tab, ".gazelle .trouble") == "Too far from water."
  var news = List<Text>()
  for _ in 0..14 {
    tab.press("n")
    line = text_of(tab, ".gazelle .reports :last-child")
    if line.contains("left") { news.push("{text_of(tab, ".gazelle .heads")}: {line}") }
  }

  expect news == [
    "9: One has just left the reserve.",
    "8: One has just left the reserve.",
    "7: One has just left the reserve.",
    "5: A mother and her calf have just left.",
  ]
}

test "a card warns when nursing mothers are being drawn off the lush grass" {
  set_time_limit(120s)
  tab = open_on(following_the_rain(4))
  expect text_of(tab, ".zebra .trouble") == ""
  tab.click("Reed Bed")
  tab.click("Hippo Pan")
  for _ in 0..2 { tab.press("n") }
  expect text_of(tab, ".zebra .trouble").ends_with("mothers need lush grass until May.")
}
