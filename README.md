# Three Herds, One Rain

This is a small game for the browser. One rain circles a plain each year, and you lead three
families after it by opening water. Zebras crop tall grass, which comes back as leaves for
wildebeest, whose mowing brings up shoots for gazelles. You begin with 30 animals, and try to make
the herds grow.

## Starting

The game is written in Stet. This command serves it and prints the address to open. It needs Node
22.15 or later.

    stet run --watch

Each new reserve has its own weather, but this first turn always goes the same way.

1. The zebras' card says "Staying put: lush tall grass for 6 of 7. 1 makes do with leafy grass."
2. Click the pool called **Fig Tree**. The card now says "Going north-west: lush tall grass for all."
3. Click **Next turn**. It's now Late January, and each family's strength has risen from 8 to 10.

Point at a pasture to count its grass, or at a bar on a card to meet that animal. Tab and the arrow
keys do both too. Pick a grass below the plain to map its meals. **How to play** has the figures and
the keys.

## The rules

**Water and time.** Click a pool to open or close it. Two can be open at once, so a third closes the
one that has been open longest. **Next turn** passes half a month, **Play** lets time run, and
**Undo** takes a turn back, for up to a year. Holding a key repeats Next turn and Undo, but not Play
or a pool.

**Bands.** A family lives in one to three bands, and begins as one. Its bands are ordered by their
eldest adults, and named after them. Each grazes one pasture a turn, which is what limits a family's
size. The arrows and the cards show at once where each band will go and what it will eat.

**Choosing a pasture.** A family's bands choose in their order. Each takes the best of its own
pasture and the neighboring ones, and counts only the meals of its own grass that earlier bands will
leave. Feeding all its adults scores 50 on dry ground, 75 on green and 100 on lush, and feeding some
of them scores that share. Each step to open water costs 40, so a bare bank can beat a little food
further off.

**Meals and strength.** Bands eat in the same order, and a band's eldest eat first. No animal eats
grass that another has taken. An adult has a strength from 0 to 12, which only its meal and its
band's thirst can change. For all but nursing mothers, a lush meal adds 2 and a green one adds 1,
while a dry one costs 1 and going hungry costs 2. A band is thirsty unless its own pasture is within
a step of open water, and that costs each adult 3 more.

**Making do.** A zebra who gets no tall grass makes do with 3 tufts of leafy grass, if its pasture
has that many once the wildebeest have eaten. The hungry go in the usual order, so an earlier band's
youngest comes before a later band's eldest. Making do counts as a green meal on a lush pasture, and
as a dry one elsewhere, even for a nursing mother. Thirst costs the same. A zebra has one meal at
most, which is never part tall and part leafy. Leaves never draw zebras to a pasture, they never eat
shoots, and no other family makes do.

**Growth.** Whatever zebras eat becomes stubble, which grows back leafy. Whatever the others eat
becomes lawn, which grows back as shoots. Left alone, shoots turn leafy and leaves turn tall. How
much changes in a turn depends on how wet the rain has left the ground.

**Calves.** Each family calves in a month of its own, when every grown female with a strength of 7
or more has a calf. She nurses it for two months, and loses strength meanwhile, if she has any,
unless she eats her own kind of grass on a lush pasture. The calf stays with her until the next
calving, and then joins the adults of her band. The register records births in the mothers' order of
age, across the family.

**Leaving.** Nobody dies. In each turn, each band's youngest adult with no strength leaves the
reserve, along with any calf, and the register records both on that turn. An empty band is gone. A
family's three eldest never leave, so it can always recover.

**Joining and splitting.** Last in a turn, two of a family's bands on one pasture join if they have
12 adults or fewer between them. The first is tried with the second, then with the third, and then
the second with the third. Next, if the family has fewer than three bands, its largest splits if it
has 16 adults or more, and a tie goes to the earlier band. By age, the 1st, 3rd, 5th and so on stay,
and the rest form a new band on the same pasture. A family has at most one join and one split in a
turn.

**The year's end.** Each year ends with a count and a portrait that you can save. With 105 animals
it's The Great Migration, with 160 A River of Hooves, and with 220 The Endless Plain. There's no
last year. In **Portraits**, **Earlier** and **Later** step through the years.

### What the page tells you

- The advice keeps one of the two open pools for the rain, and would sooner have stragglers thirsty
  than left behind. It offers a thirsty band's nearest pool if that would help, and otherwise passes
  the band over. If it has nothing to offer, it warns of the thirst. It says "some of" a family if
  only some bands will go thirsty, and the card says which.
- A band's line says how many will make do, after its meal and before any thirst. That sentence
  isn't in the warning color, since the meal's own sentence already is.
- For zebras, the grass guide and the map of meals count only tall grass. On the map, white marks
  what would feed a family's largest band.
- A split family's bands are lettered A, B and C in their order, on its card and on the plain. Bands
  that share a pasture each have a slice of it. A forecast cloud or an arrow stands aside for a
  pool, a label or another mark, with a line back to where it belongs.
- A pool's button never reaches the middle of a pasture, and is at least 24 pixels each way. Where
  the plain is under 640 pixels wide, a tap on a pool's name goes to whatever is beneath it, and the
  names are hidden while meals are mapped.
- A tooltip closes whenever any animal changes or leaves, even by a turn in another tab.
- If the browser's graphics restart, every picture is painted again. A portrait can be saved even
  before they're back.

### Saving

The reserve is saved in your browser, and starting over has to be confirmed. Two tabs share one
reserve, and a move in one pauses the other. Undo never takes back another tab's turns. A save from
before there were bands opens with one band to a family.

A save is checked whenever it's read, and is refused if its head counts, its animals, their order,
its calves' mothers or its portraits disagree with its register. If it can't be read, the page says
so and offers a new reserve.

## What's proved, and what's only tested

    stet prove --thorough
    stet test --thorough --scripts    # needs Chromium, and Python 3.10 for the script in test/

The proofs cover the game, and not how it's shown. Those of who is in a family, and of their order
of age, are for a reserve that came from play.

- **Every turn that finishes is proved to follow the rules** from "Choosing a pasture" to "Joining
  and splitting", and each band keeps to the plan that its line and its arrow come from. Which
  pastures are neighbors, where the pools lie, which pasture wins a tie and where the rain falls are
  only tested.
- **Every adult is in exactly one band** of three at most, and every calf is with the mother who
  bore it. Joining and splitting move nobody to another pasture, and change no strength, calf, head
  count, birth or departure.
- **Making do is never better than tall grass** on the same pasture, and never worse than going
  hungry, even for a zebra who is nursing or thirsty. No wildebeest loses a meal to a zebra on that
  turn.
- **A family is always its first ten animals, plus its recorded births, less its recorded
  departures,** animal for animal. No turn loses an entry. Each year ends with a true count of the
  herds, and of that year's births and departures. That it begins where the last one ended is only
  tested.
- **The advice asks for three clicks at most** before the next turn, and none closes the pool that
  the rain is heading for. It never just says to carry on while a band is about to go thirsty, and
  never calls a pool left behind if the four-turn forecast has rain for its banks.
- **A pool that's offered for a family's thirst leaves fewer of its adults thirsty** on that turn,
  counting whatever the click closes. The advice only warns if no thirsty band's nearest pool would
  do that, apart from one that's left behind or whose opening would close the rain's pool.
- **An arrow key moves to the next pasture in its direction,** and stops at the plain's edge. That
  it doesn't slide along the top or bottom edge, and which key gives which direction, are only
  tested.
- **No button or key starts over without a yes.** This proof rests on Stet's experimental model of a
  page. That nothing else replaces your reserve is only tested.

All the rest is only tested. In the advice, that includes the forecast, which pool the rain is
heading for, which pool is nearest, how far counts as left behind, which band comes first, which
families a warning names, and whether it does any good in the long run. It also includes everything
that the page shows, how a reserve begins, that order and spacing matter, the ranks, Undo, two tabs,
saving, old saves, and the checks of a save's animals, their order and its portraits.

The tests compare the turn with a slow model, ties included. Wherever nobody makes do, they compare
it with a turn that has no making do, which replays five games from before there were bands, up to
their first split. A script restarts Chromium's graphics, and compares every picture before and
after. Drawings are checked at sample pixels, and otherwise by eye, as is that a pool's ring stays
off the mapped numbers.

## Known limits

- Stet's pages are experimental, and this one has only been tried in Chromium.
- A finger can't meet an animal, since a bar only gives its name and strength to a pointer, the keys
  or a screen reader. High-contrast themes lose the bars.
- Following the advice can still leave a band thirsty, cost another family its water, or close a
  pool that has rain due by opening another.
- A reload forgets what could be undone, and a browser that's killed can lose its last minute of
  turns.
- Your first move replaces a save that can't be read, and keeps its text in the browser's storage as
  "reserve.unread".
- The page from before bands can't read a save that this one has written. A tab that's still open on
  it says so, and should be reloaded before any move.

## The code

The code is in site/src, and each file's tests are beside it.

- rules/ has the game and its claims, with no vars or views. Start at `Reserve.advance` in
  reserve.stet, which is a turn. plan.stet works out what the bands will do, for both the cards and
  the turn. herd.stet is a family, which keeps its adults in one list in order of age, each with its
  band's tag.
- rules/rulebook.stet says what a turn has to do. It has its own copy of each figure, so a change of
  balance has to be made in both places, and the last test in reserve.tests says what else to do.
  The rulebook is only for the proofs, as are roll_call.stet, plan/proofs.stet and the two files
  called promises.stet.
- advice.stet chooses the advice, and reports.stet words it and the cards' lines.
- game.stet holds the state, art/ draws on the canvases, and views/ has the markup.
- The tests share staging.tests to set up a reserve, scenes.tests for particular ones, playing.tests
  to play, readings.tests to read a herd and helpers.tests to work the page. At the project's top,
  test/ has the script that restarts the graphics.

The page uses Stet's look, icons, dialogs, tabs, tooltips, shortcuts, list keys, data table and
undo. It leaves out toasts, since news belongs on its herd's card, where Undo takes it back too. It
leaves out extra/zoomable, since play depends on seeing the rain and all the bands at once.
