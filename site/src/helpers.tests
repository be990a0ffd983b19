// Opens the page in a test, and reads it back.
import json
import test_tabs { BoundingBox, BrowserTab, TestColor, css, open_blank_tab }
import ./art/room { Area }
import ./art/stage { Point }
import ./rules/reserve { Reserve }

// Opens the page on a saved reserve. Frames are slow to draw in a test, so there are few of them.
pub fn open_on(saved: Reserve) -> BrowserTab { open_in(open_blank_tab(), saved) }

pub fn open_on_touch_screen(saved: Reserve, width: Int) -> BrowserTab {
  tab = open_blank_tab()
  tab.add_touch_screen()
  tab.resize(width, 740)
  open_in(tab, saved)
}

fn open_in(tab: BrowserTab, saved: Reserve) -> BrowserTab {
  tab.store(:local, "reserve", json.encode(saved))
  tab.set_frame_rate(2)
  tab.visit("/")
  tab
}

pub fn text_of(tab: BrowserTab, selector: Str) -> Text { tab.texts(css(selector)).join(" | ") }

pub fn open_points(tab: BrowserTab) -> Text { text_of(tab, ".pool[aria-pressed=true]") }

// How many pixels a point of the stage is from the top left corner of a picture on the screen.
pub fn in_pixels(point: Point, picture: BoundingBox) -> Point {
  scale = picture.width / 1200.0
  Point { x: point.x * scale, y: point.y * scale }
}

// This takes a point in the stage's units.
pub fn color_at(tab: BrowserTab, point: Point, canvas: Str = "#plain") -> TestColor {
  at = in_pixels(point, tab.bounding_box(css(canvas)))
  tab.color_at(css(canvas), at.x, at.y)
}

// The part of the window that shows an area of the stage.
pub fn box_of(area: Area, picture: BoundingBox) -> BoundingBox {
  corner = in_pixels(area.center.plus(-area.across, -area.down), picture)
  size = in_pixels(Point { x: 2.0 * area.across, y: 2.0 * area.down }, picture)
  BoundingBox { x: picture.x + corner.x, y: picture.y + corner.y, width: size.x, height: size.y }
}
