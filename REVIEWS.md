# Reviews

## 2027-01-08, at 83fba15

One bug, on phones. I found none in the rules, the saves or Undo.

### Bug: on a phone, the pools cover some pastures' meals and take their taps

**Input.** Open a new reserve in a touch window 360 pixels wide. Any seed will do. Pick "Leafy grass"
to map its meals. Then tap Fig Tree, as the advice says, and tap the middle of the pasture that the
gazelles stand on, which is Hippo Pan's south-west bank (pasture 32).

**The right answer.** That bank and the one east of it each show a 9. The tap counts the pasture's
grass, and leaves the water alone. README.md says "Point at a pasture to count its grass" and "Pick a
grass to map its meals", and both work there at 1280 pixels. A pool's banks are just the pastures that
a player has to read before opening it.

**What it did.**
- The label "Hippo Pan" hides both 9s. Red Bank's and Reed Bed's labels each hide a number too, and
  others are cut in half, such as the 12 east of "Baobab". At 390 pixels, Red Bank's still hides one,
  and Hippo Pan's and Reed Bed's cut into theirs.
- The tap counts nothing. It opens Hippo Pan, which closes Baobab, where the zebras and wildebeest
  are drinking. Undo stays disabled. A tap on the very middle of a pasture works a pool on 9
  of the 37 at 360 pixels (1, 6, 7, 17, 18, 28, 32, 33 and 34), and on 4 at 390 (28, 32, 33 and 34).

### For the owner to decide

These are gaps that README.md or the claims leave open. You've already accepted the first two in part.

- **Taking the advice can make a family thirsty.** In ten games of ten years, it left a family short
  of water that wouldn't have been on 332 of 2,400 turns. On 286 it closed a pool that the forecast had
  rain for, by opening another. It names the pool that will close, but not who will go thirsty for it.
- **A killed browser loses turns.** I played ten turns in 20 seconds and killed it, and seven were
  gone, with no notice.
- **A save that can't be read is replaced by one key press.** The page warns first, but doesn't ask.
  The old text is kept in the browser's storage, and the page has no way to get it back.

### What I tried

- Three 20-year games on the built page in Chromium, by the advice and at random, against a model
  written for this review. All 1,440 turns agreed on moves, ties, grass, strengths, the register and
  every band's line, with 857 lines that made do, 30 splits and 17 joins. The model took the rain from
  the page. No turn overflowed 1280 by 720.
- 400 games of 12 years without the page, saved and read back on every seventh turn. I also looked for
  "No calves this year." in a year that had some, and couldn't reach it in play.
- Held keys, hurried clicks at a year's end, keys under each dialog, Play and Pause, and Undo after
  starting over. Two tabs, a tab that had missed ten years, a save cut short twice, and full storage.
- A save from before bands opens with its herds. A tab left on that old page can't overwrite the new
  save, and says that its own moves weren't saved.
- Portraits and their downloads, the register's search, dark mode, and widths from 320 to 1920.
- A made-up save of 200 years (1.2 MB) opens in under a second, and takes a turn in under 0.2 s.
