# Three Herds, One Rain

A small game about a grazing succession, drawn on a canvas. Zebras crop tall grass, which comes back
as leaves for wildebeest, whose mowing brings up shoots for gazelles. One rain circles the plain
each year, and all that you can do is open water.

- **Click a pool** to open or close it. Two can be open at once. The arrows and the cards show at
  once where each band will go and what it will eat.
- **Next turn** passes half a month, **Play** lets time run, and **Undo** takes a turn back.
- Point at a pasture to count its grass, or at a herd's bar to meet that animal. Tab and the arrow
  keys do both too. Pick a grass to map its meals.
- Each year ends with a portrait that you can save. You begin with 30 animals. 105 are The Great
  Migration, 160 are A River of Hooves, and 220 are The Endless Plain. In **Portraits**,
  **Earlier** and **Later** step through the years. **How to play** has the figures and the keys.

The reserve is saved in your browser. It's written in Stet, whose pages are experimental, and it has
only been tried in Chromium. A finger can't meet an animal, since a bar only gives its name and
strength to a pointer, the keys or a screen reader. High-contrast themes lose the bars.

    stet run --watch                  # serves the page, and needs Node 22.15 or later
    stet prove --thorough
    stet test --thorough --scripts    # needs Chromium, and Python 3.10 for the script in test/

## Making do

- A zebra who gets no meal of tall grass eats 3 tufts of leafy grass on its band's pasture, if there
  are 3 left once the wildebeest there have eaten. It has one meal at most, which is never part tall
  and part leafy. The tufts become stubble, as cropped tall grass does.
- The eldest of a band's hungry go first. Zebra bands that share a pasture make do in their usual
  order, so an earlier band's youngest comes before a later band's eldest.
- It's a poorer meal, for nursing mothers too. On a lush pasture it does what a green meal does, and
  on a green or a dry one what a dry meal does. Thirst costs the same.
- The band's line says how many will make do, after its meal and before any thirst. That sentence
  isn't in the warning color, since the meal's own sentence already is.
- Zebras choose a pasture by its tall grass and the walk to water alone, and the grass guide and the
  map of meals count only tall grass for them. They never eat shoots, and no other family makes do.

## Bands

- A family lives in one to three bands, each with a pasture. They're ordered by their eldest adults,
  and named after them. A new reserve, or one that was saved before there were bands, has one band to
  a family.
- A family's bands choose and eat in that order. Each goes by its own adults and its own nearby
  pastures, and counts only the grass that earlier bands will leave. Within a band the eldest eat
  first, and thirst goes by the band's own pasture.
- Each band can lose one adult a turn. Only the family's three eldest never leave, and an empty band
  is gone.
- A calf is in its mother's band, and stays there as a yearling. Births are recorded in the mothers'
  order of age, across the family.
- Last in a turn, two bands on one pasture join if they have 12 adults or fewer between them. The
  first is tried with the second, then with the third, and then the second with the third.
- Then, if the family has fewer than three bands, its largest splits if it has 16 adults or more. On
  a tie it's the earlier one. By age, the 1st, 3rd, 5th and so on stay, and the rest form a new band
  on the same pasture. A family has at most one join and one split in a turn.
- A split family's bands are lettered A, B and C in their order, on its card and on the plain. Bands
  that share a pasture each have a slice of it. A forecast cloud or an arrow stands aside for a pool,
  a label or another mark, with a line back to where it belongs.

## The rules, and what's proved

rules/rulebook.stet says what a turn has to do, with its own copy of each figure, so a change of
balance has to be made in both places. Every turn that finishes (`Reserve.advance`) is proved to do
just that.

The rules below are proved, except where they say otherwise. **The proofs cover the game, and not how
it's shown.** That the cards, arrows, advice, register and portraits show it truly is only tested.

- **Bands choose among nearby pastures by their own food and the walk to water.** In the order of
  their eldest adults, each takes the best of its own pasture and the neighboring ones, counting only
  the meals that its family's earlier bands leave. Feeding the whole band scores 50 on dry ground, 75
  on green and 100 on lush, and feeding part of it scores that share. Each step to open water costs
  40. Leaves never draw zebras. Which pastures are neighbors, where the pools lie, and which pasture
  wins a tie are only tested.
- **A turn goes as planned.** Each band's line and arrow come from a plan that's made before the turn.
  The band goes where that said, and just as many eat or make do.
- **No animal eats grass that another has taken.** In a turn, each pasture loses just the meals that
  were eaten there, even if bands or families share it. A band's eldest eat first, and an adult only
  gets the good of a meal that was there for it.
- **A zebra has one meal a turn at most, and makes do only when no meal of tall grass is left for
  it.** It always does then, if the wildebeest and the zebras before it leave 3 leafy tufts. Nobody
  else makes do, and no wildebeest loses a meal to a zebra on that turn.
- **Making do is never better than tall grass on the same pasture, and never worse than going
  hungry.** That's by the zebra's strength after the meal, even if it's nursing or thirsty.
- **Every adult is in exactly one of its family's bands,** and there are three at most. A calf is in
  its mother's band, and starts there as a yearling.
- **Bands join and split as "Bands" says above.** That moves no animal to another pasture, and changes
  no strength, calf, head count, birth or departure.
- **Grazing changes what grows next.** What's left grows back and ages by exactly the rulebook's
  shares, which depend on how wet the ground is. Where the rain falls is only tested.
- **Mothers need the richest forage.** Only its meal and its band's thirst change an adult's strength.
  For the two months after calving, a mother loses strength, if she has any, unless she eats her own
  kind of grass on a lush pasture.
- **Calves stay with their mothers.** Every calf is with the mother who bore it until the next
  calving, when it joins the adults, and each grown female with a strength of 7 or more has a new one.
  If a mother leaves, her calf goes too, and both are recorded on that turn.
- **Only the weakest leave.** In each band, the youngest adult with no strength leaves, unless it's
  one of the family's three eldest. Nobody else does, apart from her calf.
- **Head counts match recorded births and departures.** A family is always its first ten animals, plus
  those recorded as born, less those recorded as leaving, animal for animal. No turn loses an entry.
  Each year ends with a true count of the herds, and of that year's births and departures. That a
  year's count begins where the last one ended is only tested.
- **The advice comes to an end.** If you follow it, it asks for three clicks at most before the next
  turn, and none of them closes the pool that the rain is heading for. Which pool that is, and that the
  advice does the herds any good in the long run, are only tested.
- **A pool that's offered for a family's thirst leaves fewer of its adults thirsty** on that turn,
  counting whatever the click closes. It may cost another family its water. The advice only warns of
  thirst if no thirsty band's nearest pool would help in that way, apart from a pool that's left behind
  or would take the rain's pump. Which pool is nearest, how far from the rain counts as left behind,
  and which band comes first are only tested.
- **The advice never just says to carry on while a band is about to go thirsty,** and never calls a
  pool left behind if the four-turn forecast has rain for its banks. Following it can still leave a
  band thirsty, or close such a pool by opening another. The forecast itself, and which families a
  warning names, are only tested.
- **An arrow key moves to the next pasture in its direction, and stops at the plain's edge.** That it
  doesn't slide along the top or bottom edge, and which key gives which direction, are only tested.
- **Starting over has to be confirmed.** No button or key reaches "Start over" without a yes. This
  proof rests on Stet's experimental model of a page. That nothing else replaces your reserve is only
  tested, and a save that can't be read is replaced by your next move.

The proofs of who is in a family, and of their order of age, are for a reserve that came from play. A
save could have been edited, so it's checked whenever it's read. It isn't used if its head counts, its
animals, their order, its calves' mothers or its portraits disagree with its register. The checks of the
animals, their order and the portraits are only tested.

All the rest is only tested: how a reserve begins, that order and spacing matter, the weather, the
ranks, saving, opening a save from before bands, Undo, two tabs, the layout, taps on a phone, and that
tooltips stay true. A script restarts Chromium's graphics, and compares every picture before and after.
The turn is also compared with a slow model, ties included. Wherever nobody makes do, it's compared
with a turn that has no making do, and that one replays five games from the last version without bands,
up to their first split. Drawings are checked at sample pixels, and otherwise by eye, as is that a
pool's ring stays off the mapped numbers.

## Where the brief was silent

- Nobody dies. An adult with no strength leaves the reserve, at most one from a band in a turn. A
  family's three eldest never leave, so it can always recover, and the game has no last year.
- A band grazes one pasture a turn, and a family has three bands at most. That's what limits its size.
- A band may choose a bare bank over a pasture with a little food that's further from water.
- Each family calves in a different month, so that each has its turn at needing the lush grass.
- The advice keeps one pump for the rain, and would sooner have stragglers thirsty than left behind.
  It passes over a thirsty band whose nearest pool wouldn't help, and warns if it has nothing to offer.
- If only some of a family's bands will go thirsty, the advice says "some of", and the card says which.
- On the map of a split family's meals, white marks what would feed its largest band.
- A pool's button never reaches the middle of a pasture, and is at least 24 pixels each way. Where the
  plain is under 640 pixels wide, a tap on a pool's name goes to whatever is beneath it, and the names
  are hidden while meals are mapped.
- A tooltip closes whenever any animal changes or leaves, even by a turn in another tab.
- Holding a key repeats Next turn and Undo, but not Play or a pool.
- If a save can't be read, the page says so and offers a new reserve. The first move replaces the
  save, and keeps its text in the browser's storage as "reserve.unread".
- The page from before bands can't read a save that this one has written. A tab that's still open on
  it says so, and should be reloaded before any move.
- If the browser's graphics restart, every picture is painted again. A portrait can be saved even
  before they're back.
- A browser that's killed can lose its last minute of turns.
- Undo goes back up to a year, and is forgotten at a reload. Two tabs share one reserve, and a move
  in one pauses the other. Undo never takes back another tab's turns.

## The code

In site/src, rules/ has the game and its claims, with no vars or views. There, rulebook.stet,
promises.stet and roll_call.stet are only for the proofs. A family keeps its adults in one list, in
order of age, and each wears its band's tag. plan.stet works out what the bands will do, for both the
cards and the turn. game.stet holds the state, art/ draws on the canvases, and views/ has the markup.
staging.tests sets up a reserve for a test. At the project's top, test/ has the script that restarts
the graphics.

The page uses Stet's look, icons, dialogs, tabs, tooltips, shortcuts, list keys, data table and undo.
It leaves out toasts, since news belongs on its herd's card, where Undo takes it back too. It leaves
out extra/zoomable, since play depends on seeing the rain and all the bands at once.
