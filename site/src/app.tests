import json
import test_tabs { css }
import ./helpers { following_the_rain, open_on, text_of }
import ./rules/reserve { Reserve }

with test_tabs

test "a turn is half a month, and is still there after a reload" {
  tab = open_on(Reserve(1))
  expect text_of(tab, "#date") == "Early January, year 1"
  tab.click("Next turn")
  tab.reload()
  expect text_of(tab, "#date") == "Late January, year 1"
}

test "a save whose head count doesn't match its register isn't used" {
  var saved = Reserve(1)
  saved.advance()
  tab = open_on(saved)
  expect text_of(tab, "#date") == "Late January, year 1"
  tab.store(:local, "reserve", json.encode(saved).replace(`,"calf":7`, ""))
  tab.reload()
  expect text_of(tab, "#date") == "Early January, year 1"
}

test "a save in which two mothers have swapped calves isn't used" {
  var saved = Reserve(1)
  saved.advance()
  tab = open_on(saved)
  swapped = json.encode(saved)
    .replace(`"calf":7`, "?")
    .replace(`"calf":8`, `"calf":7`)
    .replace("?", `"calf":8`)
  tab.store(:local, "reserve", swapped)
  tab.reload()
  expect text_of(tab, "#date") == "Early January, year 1"
}

test "the page fits a phone" {
  tab = open_on(following_the_rain(240))
  tab.resize(360, 740)
  expect not tab.overflows_horizontally(css("html"))
  tab.click("Portraits")
  expect not tab.overflows_horizontally(css("dialog"))
}

test "random clicks and keys break nothing" {
  set_time_limit(120s)
  open_on(following_the_rain(22)).run_random_steps(40)
}
