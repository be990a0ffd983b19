import json
import test_tabs { BrowserTab, css, open_tab, wait }
import ../helpers { open_on, open_points, text_of }
import ../playing { following_the_rain }
import ../rules/reserve { Reserve }

with test_tabs

test "Play takes a turn at once and then every four seconds, until Pause" {
  tab = open_on(Reserve(1))
  tab.click("Play")
  wait(10s)
  expect text_of(tab, "#date") == "Late February, year 1"
  tab.click("Pause")
  wait(6s)
  expect text_of(tab, "#date") == "Late February, year 1"
}

fn hold(tab: BrowserTab, key: Str, repeats: Int) {
  tab.key_down(key)
  for _ in 0..repeats { tab.key_repeat(key) }
  tab.key_up(key)
}

test "holding P starts Play once, and doesn't race through the turns" {
  tab = open_on(Reserve(1))
  hold(tab, "p", 9)
  expect text_of(tab, "#date") == "Late January, year 1" and tab.is_visible("Pause")
}

// How things stand after a key, with two pools open and three turns to undo.
fn after_key(tab: BrowserTab, use_key: fn()) -> Text {
  tab.store(:local, "reserve", json.encode(Reserve(1)))
  for key in ["3", "n", "n", "n"] { tab.press(key) }
  use_key()
  "{text_of(tab, "#date")}: {open_points(tab)}: {text_of(tab, ".time")}"
}

test "a held key repeats a step through time, but throws a switch just once" {
  set_time_limit(120s)
  command = commands[each(0..commands.size)]
  presses = match command.id {
    :next_turn | :undo => 2
    :play_or_pause | :toggle(_) => 1
  }

  tab = open_on(Reserve(1))
  held = after_key(tab, () => hold(tab, command.keys, 1))
  expect held == after_key(tab, () => for _ in 0..presses { tab.press(command.keys) })
}

test "time stands still in a hidden tab" {
  tab = open_on(Reserve(1))
  tab.press("p")
  tab.hide()
  wait(1m)
  expect text_of(tab, "#date") == "Late January, year 1"
}

test "Undo goes back a turn, with the water as it was" {
  tab = open_on(Reserve(1))
  expect tab.is_disabled("Undo")
  for key in ["u", "2", "n", "9"] { tab.press(key) }
  expect open_points(tab) == "Fig Tree | Old Well"
  tab.click("Undo")
  expect text_of(tab, "#date") == "Early January, year 1"
  expect open_points(tab) == "Baobab | Fig Tree" and tab.is_disabled("Undo")
}

test "Undo goes back a whole year, and no further" {
  set_time_limit(120s)
  tab = open_on(Reserve(1))
  for _ in 0..24 { tab.press("n") }
  tab.click("Back to the plain")
  for _ in 0..2 { tab.press("n") }
  expect text_of(tab, "#date") == "Early February, year 2"
  for _ in 0..25 { tab.press("u") }
  expect text_of(tab, "#date") == "Early February, year 1" and tab.is_disabled("Undo")
}

test "Undo stops Play and is saved, and a reload forgets what else could be undone" {
  tab = open_on(Reserve(1))
  for key in ["n", "n", "p", "u"] { tab.press(key) }
  expect tab.is_visible("Play") and tab.is_enabled("Undo")
  tab.reload()
  expect text_of(tab, "#date") == "Early February, year 1" and tab.is_disabled("Undo")
}

test "two tabs share one reserve, and neither loses the other's moves" {
  set_time_limit(120s)
  first = open_on(Reserve(1))
  second = open_tab("/")
  second.set_frame_rate(2)
  first.press("2")
  second.press("n")
  first.press("n")
  second.press("9")
  wait(1s)
  for tab in [first, second] {
    expect text_of(tab, "#date") == "Early February, year 1"
    expect open_points(tab) == "Fig Tree | Old Well"
  }
}

test "a tab stops playing, and can't undo, once another has taken over" {
  set_time_limit(120s)
  first = open_on(Reserve(1))
  second = open_tab("/")
  second.set_frame_rate(2)
  first.click("Play")
  second.click("Play")
  wait(5s)
  expect first.is_visible("Play") and first.is_disabled("Undo")
  expect text_of(first, "#date") == "Late February, year 1"
}

// A tab that's frozen, or that Back has brought back, can miss what another has saved.
test "Undo doesn't erase two years that its tab never heard of" {
  tab = open_on(Reserve(1))
  tab.press("n")
  tab.store(:local, "reserve", json.encode(following_the_rain(50)), is_heard: false)
  tab.click("Undo")
  expect text_of(tab, "#date") == "Early February, year 3" and tab.is_disabled("Undo")
  tab.reload()
  expect text_of(tab, "#date") == "Early February, year 3"
}

test "in a tab that's out of date, each key acts on the newest reserve" {
  set_time_limit(120s)
  tab = open_on(Reserve(1))
  newest = following_the_rain(50)
  for command in commands {
    tab.store(:local, "reserve", json.encode(Reserve(1)))
    tab.press("n")
    tab.store(:local, "reserve", json.encode(newest), is_heard: false)
    tab.press(command.keys)

    var expected = copy newest
    match command.id {
      :toggle(point) => expected.toggle(point)
      :next_turn | :play_or_pause => expected.advance()
      :undo => {}
    }

    saved = json.decode<Reserve>(tab.stored(:local, "reserve") else "")
    expect (command.label, saved.turn) == (command.label, expected.turn) and saved == expected
  }
}

test "a tab closes its portraits when another takes their year back" {
  set_time_limit(120s)
  first = open_on(following_the_rain(23))
  second = open_tab("/")
  second.set_frame_rate(2)
  first.press("n")
  second.click("Portraits")
  first.click("Back to the plain")
  first.click("Undo")
  wait(1s)
  expect second.count(css("#portrait, [role=tablist]")) == 0 and second.is_disabled("Portraits")
}

test "a new reserve has to be confirmed" {
  tab = open_on(Reserve(1))
  tab.click("Play")
  tab.click("New reserve")
  tab.press("n")
  wait(5s)
  tab.click("Cancel")
  expect text_of(tab, "#date") == "Late January, year 1"
  tab.click("New reserve")
  tab.click("Start over")
  expect text_of(tab, "#date") == "Early January, year 1" and tab.is_disabled("Undo")

  // The rain takes a new course.
  expect json.decode<Reserve>(tab.stored(:local, "reserve") else "").seed != 1
}

test "the game goes on when the browser can't save it" {
  tab = open_on(Reserve(1))
  tab.set_storage_full(true)
  for _ in 0..5 { tab.press("n") }
  expect text_of(tab, "#date") == "Late March, year 1"
  for _ in 0..2 { tab.press("u") }
  expect text_of(tab, "#date") == "Late February, year 1"
}
