import test_tabs { BrowserTab, css }
import ../helpers { open_on }
import ../playing { following_the_rain }

fn months_over(tab: BrowserTab, selector: Str) -> Text {
  mark = tab.bounding_box(css(selector))
  tab.texts(css(".month"))
    .filter(name => {
      month = tab.bounding_box(css(".month", text: name))
      month.x + 1.0 < mark.x + mark.width and mark.x + 1.0 < month.x + month.width
    })
    .join(" ")
}

test "today and each season are marked under their own months" with test_tabs {
  tab = open_on(following_the_rain(24 + 11))
  expect months_over(tab, ".today") == "Jun"
  expect months_over(tab, ".season.zebra") == "Mar Apr"
  expect months_over(tab, ".season.wildebeest") == "May Jun"
  expect months_over(tab, ".season.dry") == "Jul Aug Sep"
  expect months_over(tab, ".season.gazelle") == "Nov Dec"
}
