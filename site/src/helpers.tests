import json
import test_tabs { BrowserTab, css, open_blank_tab }
import ./rules/reserve { Reserve }

// Opens the page on a saved reserve. Frames are slow to draw in a test, so there are few of them.
pub fn open_on(saved: Reserve) -> BrowserTab {
  tab = open_blank_tab()
  tab.store(:local, "reserve", json.encode(saved))
  tab.set_frame_rate(2)
  tab.visit("/")
  tab
}

pub fn text_of(tab: BrowserTab, selector: Str) -> Text { tab.texts(css(selector)).join(" | ") }
