import json
import test_tabs { css, wait }
import ./helpers { open_on, text_of }
import ./playing { following_the_rain }
import ./rules/reserve { Reserve }

with test_tabs

test "a turn is half a month, and is still there after a reload" {
  tab = open_on(Reserve(1))
  expect text_of(tab, "#date") == "Early January, year 1"
  tab.click("Next turn")
  tab.reload()
  expect text_of(tab, "#date") == "Late January, year 1"
}

test "a save whose head count doesn't match its register isn't used" {
  var saved = Reserve(1)
  saved.advance()
  tab = open_on(saved)
  expect text_of(tab, "#date") == "Late January, year 1"
  tab.store(:local, "reserve", json.encode(saved).replace(`,"calf":7`, ""))
  tab.reload()
  expect text_of(tab, "#date") == "Early January, year 1"
}

test "a save in which two mothers have swapped calves isn't used" {
  var saved = Reserve(1)
  saved.advance()
  tab = open_on(saved)
  swapped = json.encode(saved)
    .replace(`"calf":7`, "?")
    .replace(`"calf":8`, `"calf":7`)
    .replace("?", `"calf":8`)
  tab.store(:local, "reserve", swapped)
  tab.reload()
  expect text_of(tab, "#date") == "Early January, year 1"
}

test "a save with twin animals, an impossible portrait or an impossible date isn't used" {
  (from, to) = each(
    (`"id":5,"strength"`, `"id":4,"strength"`),
    (`"adults":10`, `"adults":0`),
    (`"turn":24,"pastures"`, `"turn":9223372036854775807,"pastures"`),
  )
  tab = open_on(following_the_rain(24))
  expect text_of(tab, "#date") == "Early January, year 2"
  tab.store(:local, "reserve", json.encode(following_the_rain(24)).replace(from, to))
  tab.reload()
  expect text_of(tab, "#date") == "Early January, year 1" and tab.is_visible(css("#unreadable"))
}

test "the ranger is told of a save that can't be read, and the next move keeps a copy of it" {
  whole = json.encode(following_the_rain(50))
  damaged = each(whole.first_bytes(whole.size / 2), "\{}", whole.replace(`"turn":50`, `"turn":-1`))
  tab = open_on(following_the_rain(50))
  expect text_of(tab, "#unreadable") == ""
  tab.store(:local, "reserve", damaged)
  tab.reload()
  expect text_of(tab, "#unreadable").starts_with("The saved reserve can't be read.")
  expect tab.stored(:local, "reserve") == damaged
  tab.press("n")
  expect text_of(tab, "#unreadable") == "" and tab.stored(:local, "reserve.unread") == damaged
}

test "Tab and the right arrow reach every tooltip on the page" {
  set_time_limit(120s)
  tab = open_on(following_the_rain(4))
  var seen = Set<Text>()
  for _ in 0..tab.count(css("button, [tabindex='0']")) {
    tab.press("tab")
    while tab.count(css("[data-tip]:focus")) == 1 {
      wait(400ms)
      tip = text_of(tab, "[role=tooltip]")
      if tip.is_empty() or seen.has(tip) { break }
      seen.add(tip)
      tab.press("right")
    }
  }

  expect seen.size == tab.count(css("[data-tip]"))
}

test "the page fits a phone" {
  tab = open_on(following_the_rain(240))
  tab.resize(360, 740)
  expect not tab.overflows_horizontally(css("html"))
  tab.click("Portraits")
  expect not tab.overflows_horizontally(css("dialog"))
}

test "on a phone, the turn buttons and the cards come before the grass guide" {
  tab = open_on(Reserve(1))
  tab.resize(390, 800)
  boxes = [".field", ".time", "aside", ".guide"].map(part => tab.bounding_box(css(part)))
  for i in 1..4 { expect boxes[i - 1].y + boxes[i - 1].height <= boxes[i].y }
}

test "random clicks and keys break nothing" {
  set_time_limit(120s)
  open_on(following_the_rain(22)).run_random_steps(40)
}

// With seed 1005, the advice has no pool to suggest.
test "the first turn in README.md runs as shown, whatever the weather" {
  tab = open_on(Reserve(each(1, 1005, 999_999)))
  expect text_of(tab, ".zebra .reports")
    .starts_with("Staying put: lush tall grass for 6 of 7. 1 makes do with leafy grass.")
  tab.click("Fig Tree")
  expect text_of(tab, ".zebra .reports")
    .starts_with("Going north-west: lush tall grass for all. 5 of")
  expect text_of(tab, ".strength .figure") == "8 of 12 | 8 of 12 | 8 of 12"
  tab.click("Next turn")
  expect text_of(tab, "#date") == "Late January, year 1"
  expect text_of(tab, ".strength .figure") == "10 of 12 | 10 of 12 | 10 of 12"
}
