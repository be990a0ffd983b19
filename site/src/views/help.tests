import test_tabs { css, wait }
import ../helpers { open_on, open_points, text_of }
import ../rules/reserve { Reserve }

with test_tabs

test "the help stops the clock, and gives what each meal is worth" {
  tab = open_on(Reserve(1))
  tab.click("Play")
  tab.click("How to play")
  expect tab.has_text(css(".topics"), "strength: lush +2, green +1, dry −1, nothing −2.")
  expect tab.has_text(css(".topics"), "needs more: lush +1, green −1, dry −2, nothing −3.")
  expect tab.has_text(css(".topics"), "costs 3. A female calves at 7 or more. At 0, all but the 3 ")
  wait(6s)
  tab.click("Close")
  expect text_of(tab, "#date") == "Late January, year 1"
}

test "the help explains bands and the aim" {
  tab = open_on(Reserve(1))
  tab.click("How to play")
  expect tab.has_text(css(".aim"), "until thirty animals are 220")
  expect tab.has_text(css(".topics"), "up to 3. Its largest splits in two at 16 adults, and two on")
  expect tab.has_text(css(".topics"), "join if they have 12 or fewer between them")
  expect tab.has_text(css(".topics"), "160 are A River of Hooves, and 220 are The Endless Plain.")
}

test "the help explains making do" {
  tab = open_on(Reserve(1))
  tab.click("How to play")
  expect tab.has_text(css(".topics"), "A zebra who gets no tall grass eats 3 tufts of leafy grass")
  expect tab.has_text(css(".topics"), "lush pasture it counts as green, and on any other as dry.")
}

test "the help lists the keys, which do nothing while it's open" {
  tab = open_on(Reserve(1))
  tab.click("How to play")
  tab.click(css("summary", text: "Keys"))
  expect tab.texts(css("details dt")) == [
    "Next turn", "Play or pause", "Undo a turn", "Baobab", "Fig Tree", "Lion Rock", "Crane Pool",
    "Salt Lick", "Red Bank", "Reed Bed", "Hippo Pan", "Old Well",
  ]
  expect tab.texts(css("details dd")).join(" ") == "N P U 1 2 3 4 5 6 7 8 9"
  tab.press("2")
  tab.click("Close")
  expect open_points(tab) == "Baobab"
}
