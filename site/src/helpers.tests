// Opens the page in a test, and reads it back.
import json
import test_tabs { BrowserTab, TestColor, css, open_blank_tab }
import ./art/stage { Point }
import ./rules/reserve { Reserve }

// Opens the page on a saved reserve. Frames are slow to draw in a test, so there are few of them.
pub fn open_on(saved: Reserve) -> BrowserTab { open_in(open_blank_tab(), saved) }

pub fn open_on_touch_screen(saved: Reserve, width: Int) -> BrowserTab {
  tab = open_blank_tab()
  tab.add_touch_screen()
  tab.resize(width, 740)
  open_in(tab, saved)
}

fn open_in(tab: BrowserTab, saved: Reserve) -> BrowserTab {
  tab.store(:local, "reserve", json.encode(saved))
  tab.set_frame_rate(2)
  tab.visit("/")
  tab
}

pub fn text_of(tab: BrowserTab, selector: Str) -> Text { tab.texts(css(selector)).join(" | ") }

pub fn open_points(tab: BrowserTab) -> Text { text_of(tab, ".pool[aria-pressed=true]") }

// This takes a point in the stage's units.
pub fn color_at(tab: BrowserTab, point: Point, canvas: Str = "#plain") -> TestColor {
  scale = tab.bounding_box(css(canvas)).width / 1200.0
  tab.color_at(css(canvas), point.x * scale, point.y * scale)
}
