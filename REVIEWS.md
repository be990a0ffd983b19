# Reviews

## 2027-01-08, at 83fba15

One bug, on phones. I found none in the rules, the saves or Undo.

### Bug: on a phone, the pools cover some pastures' meals and take their taps

**Input.** Open a new reserve in a touch window 360 pixels wide. Any seed will do. Pick "Leafy grass"
to map its meals. Then tap Fig Tree, as the advice says, and tap the middle of the pasture that the
gazelles stand on, which is Hippo Pan's south-west bank (pasture 32).

**The right answer.** That bank and the one east of it each show a 9. The tap counts the pasture's
grass, and leaves the water alone. README.md says "Point at a pasture to count its grass" and "Pick a
grass to map its meals", and both work there at 1280 pixels. A pool's banks are just the pastures that
a player has to read before opening it.

**What it did.**
- The label "Hippo Pan" hides both 9s. Red Bank's and Reed Bed's labels each hide a number too, and
  others are cut in half, such as the 12 east of "Baobab". At 390 pixels, Red Bank's still hides one,
  and Hippo Pan's and Reed Bed's cut into theirs.
- The tap counts nothing. It opens Hippo Pan, which closes Baobab, where the zebras and wildebeest
  are drinking. Undo stays disabled. A tap on the very middle of a pasture works a pool on 9
  of the 37 at 360 pixels (1, 6, 7, 17, 18, 28, 32, 33 and 34), and on 4 at 390 (28, 32, 33 and 34).

### For the owner to decide

These are gaps that README.md or the claims leave open. You've already accepted the first two in part.

- **Taking the advice can make a family thirsty.** In ten games of ten years, it left a family short
  of water that wouldn't have been on 332 of 2,400 turns. On 286 it closed a pool that the forecast had
  rain for, by opening another. It names the pool that will close, but not who will go thirsty for it.
- **A killed browser loses turns.** I played ten turns in 20 seconds and killed it, and seven were
  gone, with no notice.
- **A save that can't be read is replaced by one key press.** The page warns first, but doesn't ask.
  The old text is kept in the browser's storage, and the page has no way to get it back.

### What I tried

- Three 20-year games on the built page in Chromium, by the advice and at random, against a model
  written for this review. All 1,440 turns agreed on moves, ties, grass, strengths, the register and
  every band's line, with 857 lines that made do, 30 splits and 17 joins. The model took the rain from
  the page. No turn overflowed 1280 by 720.
- 400 games of 12 years without the page, saved and read back on every seventh turn. I also looked for
  "No calves this year." in a year that had some, and couldn't reach it in play.
- Held keys, hurried clicks at a year's end, keys under each dialog, Play and Pause, and Undo after
  starting over. Two tabs, a tab that had missed ten years, a save cut short twice, and full storage.
- A save from before bands opens with its herds. A tab left on that old page can't overwrite the new
  save, and says that its own moves weren't saved.
- Portraits and their downloads, the register's search, dark mode, and widths from 320 to 1920.
- A made-up save of 200 years (1.2 MB) opens in under a second, and takes a turn in under 0.2 s.

## 2027-01-08, second review, at 9d4314b

Three bugs, all in what the page shows. None loses a save or changes a turn. The code is the same as
at the review above, so its bug on phones still stands.

### Bug 1: after the browser's graphics restart, the plain is garbled until a reload

**Input.** Play in Chromium at 1920 by 1080, with the GPU drawing the canvas, until year 1's portrait
opens. Restart the GPU process, as a graphics driver's reset does. Then click "Save the picture" and
"Back to the plain", and take three turns. I sent DevTools' `Browser.crashGpuProcess` to a headless
Chromium with `--enable-gpu --ignore-gpu-blocklist --enable-gpu-rasterization --use-angle=swiftshader
--enable-unsafe-swiftshader`. The browser restored the canvases by itself, and the page kept running.

**The right answer.** The pictures come back as they were, and the download is the portrait. The game
is played by reading the plain, and README.md promises "a portrait that you can save".

**What it did.**
- The portrait went blank, and three-herds-year-1.png was saved with every pixel transparent. There
  was no warning.
- Four fifths of the plain was empty. The land was shrunk into the top left corner, and the pools and
  animals were drawn at another scale, so the herds stood off the land and smeared as they walked. The
  pools' labels stayed put, far from their pools. The cards' three pictures were blank.
- Further turns didn't mend it. A reload did, and kept the reserve, but a reload forgets Undo. It also
  happened in the middle of a year, at 1440 by 800 on a screen of double density.

### Bug 2: during Play, an animal's tooltip keeps its old strength and calf

**Input.** In a new reserve, click Baobab to close it, and click Play. Rest the pointer on the zebras'
first bar for 17 seconds, until Late March.

**The right answer.** The tooltip says "Amani: strength 3", as the bar's own label for screen readers
does, or else it closes, as it does when N takes the turn. README.md says to point "at a herd's bar
to meet that animal", and that's the only place to see an animal's exact strength.

**What it did.** It still said "Amani, with her calf Tatu: strength 7", beside a card that said
"0 calves" and "3 of 12". So it showed her as fit to calve while she fell to 6, 5, 4 and 3. Moving
the pointer a pixel within the bar didn't refresh it.

### Bug 3: in a long game, clicks and the wheel can't reach the early portraits

**Input.** Play 20 years at 1280 by 720, and open Portraits. Try to see year 1 by clicking, or with a
mouse's ordinary wheel.

**The right answer.** Every year's portrait can be reached, and the album shows that there are more.
Comparing the first portrait with the last is how a player sees the spec's "growing herds".

**What it did.** The tabs read "Year 11" to "Year 20", with no scroll bar, arrow or cut-off tab, so
the first ten look lost. The wheel does nothing, and clicking the leftmost tab brings no more into
view. After 12 years, year 1 is already out of reach. At 1920 by 950, years 1 to 5 of 20 are. The
keyboard and sideways scrolling do reach them, but nothing says so.

### For the owner to decide

- **A finger can't meet an animal.** On a touch screen, neither a tap nor a long press on a bar shows
  its name, calf or strength. README.md only promises that for pointing and the keys.
- **In a high-contrast theme, the strength bars vanish.** With forced colors, each card's row of bars
  is empty, and the warning color is lost too. The words and the plain are still there.
- **A pool that's offered for thirst doesn't always help.** In four games of ten years, opening it
  left just as many of that family's bands thirsty on 4 of 148 offers.

### What I tried

All of it was on the built page, in Chromium.

- The ticket's eight cases and their variants as made-up saves, and zebras sharing leaves with
  wildebeest. Every line and strength was right.
- Every page of a 12-year register, before and after sorting by name. Each of its 973 entries was
  there once.
- Pointing at the middle and near the six corners of every pasture. All 232 points that weren't under
  a pool counted the right one.
- Holding Enter on Play, a pool and New reserve. Keys with Caps Lock, Ctrl, Shift, the number pad and
  a Russian layout, and after Undo disables itself under the focus.
- Leaving the page and coming Back, during Play and after another tab had played on. Storage that's
  denied, and storage that another tab clears.
- A portrait on a phone held sideways, and opening each of three dialogs 30 times in a 20-year game,
  which left no elements behind.
