#!/usr/bin/env python3
"""Restarts Chromium's GPU process under the built page, which a page test has no way to do."""
import base64
import os
import pathlib
import sys

sys.dont_write_bytecode = True
import chromium
from chromium import wait_until

# A picture is compared by the mean color of each cell of a grid, since a GPU and a CPU shade edges
# a little differently.
GRID = """async (png, box) => {
  const bytes = Uint8Array.from(atob(png), letter => letter.charCodeAt(0))
  const whole = await createImageBitmap(new Blob([bytes]))
  const pen = new OffscreenCanvas(whole.width, whole.height).getContext('2d', {willReadFrequently: true})
  pen.drawImage(whole, 0, 0)
  const {data, width, height} = pen.getImageData(...(box ?? [0, 0, whole.width, whole.height]))
  const sums = Array(12 * 8 * 4).fill(0), counts = [...sums]
  for (let y = 0; y < height; y++) for (let x = 0; x < width; x++) {
    const cell = Math.floor(8 * y / height) * 12 + Math.floor(12 * x / width)
    for (let part = 0; part < 4; part++) {
      sums[4 * cell + part] += data[4 * (y * width + x) + part]
      counts[4 * cell + part] += 1
    }
  }
  return sums.map((sum, i) => sum / counts[i])
}"""


def are_alike(one, other):
    return all(abs(a - b) < 3 for a, b in zip(one, other, strict=True))


def pictures(tab, selector):
    """What the screen shows of each canvas. Reading a canvas itself could move it off the GPU."""
    # The animals arrive in one frame, and stand still in the next.
    tab.draw_frame()
    tab.draw_frame()
    screen = tab.ask("Page.captureScreenshot", optimizeForSpeed=True)["data"]
    return tab.run(f"""Promise.all([...document.querySelectorAll({selector!r})].map(canvas => {{
      const box = canvas.getBoundingClientRect()
      return ({GRID})({screen!r}, [box.x, box.y, box.width, box.height])
    }}))""")


def saved_picture(tab, downloads):
    file = pathlib.Path(downloads, "three-herds-year-1.png")
    wait_until(file.exists, "no picture was saved")
    png = base64.b64encode(file.read_bytes()).decode()
    file.unlink()
    return tab.run(f"({GRID})({png!r})")


def restart_graphics(tab):
    tab.run("""window.isBack = false
      document.addEventListener('contextrestored', () => isBack = true, {capture: true, once: true})""")
    tab.ask_browser("Browser.crashGpuProcess")
    wait_until(lambda: tab.run("drawFrame().then(() => isBack)"), "the browser restored no canvas")


def expect_back(tab, selector, before):
    def are_back():
        return all(are_alike(*pair) for pair in zip(pictures(tab, selector), before, strict=True))

    wait_until(are_back, f"not every {selector} looks as it did")


def take_turns(tab, count):
    for _ in range(count):
        tab.click("Next turn")


def date(tab):
    return tab.run("document.querySelector('#date').innerText")


def every_picture_comes_back(tab, downloads):
    take_turns(tab, 24)
    tab.click("Back to the plain")
    on_the_page = pictures(tab, "canvas")
    tab.click("Portraits")
    in_the_album = pictures(tab, "dialog canvas")
    assert (len(on_the_page), len(in_the_album)) == (4, 1)
    tab.click("Save the picture")
    portrait = saved_picture(tab, downloads)
    assert are_alike(portrait, in_the_album[0]), "what was saved isn't what's shown"

    restart_graphics(tab)
    expect_back(tab, "dialog canvas", in_the_album)
    tab.click("Save the picture")
    assert are_alike(saved_picture(tab, downloads), portrait), "what was saved isn't the portrait"
    tab.click("Back to the plain")
    expect_back(tab, "canvas", on_the_page)
    tab.click("Undo")
    assert date(tab) == "Late December, year 1"

    # The second restart is in the middle of a year, and the land is painted anew after it. Animals
    # face the way that they last walked, so they come to Late June from Early July both times.
    for _ in range(11):
        tab.click("Undo")
    tab.draw_frame()
    tab.click("Undo")
    earlier = pictures(tab, "canvas")
    take_turns(tab, 1)
    on_the_page = pictures(tab, "canvas")
    restart_graphics(tab)
    expect_back(tab, "canvas", on_the_page)
    tab.click("Undo")
    assert date(tab) == "Late June, year 1"
    expect_back(tab, "canvas", earlier)


def no_blank_portrait_is_saved(tab, downloads):
    take_turns(tab, 24)
    tab.click("Save the picture")
    portrait = saved_picture(tab, downloads)

    # This click comes while the portrait is lost, and the next before the page can have heard.
    tab.run("""document.querySelector('#portrait').addEventListener('contextlost',
      () => document.querySelector('dialog footer button').click(), {once: true})""")
    restart_graphics(tab)
    assert are_alike(saved_picture(tab, downloads), portrait), "a lost portrait was saved"
    tab.ask_browser("Browser.crashGpuProcess")
    tab.click("Save the picture")
    assert are_alike(saved_picture(tab, downloads), portrait), "a portrait was lost as it was saved"


if not chromium.find():
    pathlib.Path(os.environ["SKIP_FILE"]).write_text("There's no Chromium.")
    sys.exit()

with chromium.open_page(1920, 1080) as page:
    every_picture_comes_back(*page)

with chromium.open_page(800, 600) as page:
    no_blank_portrait_is_saved(*page)
