# Three Herds, One Rain

A small game about a grazing succession, drawn on a canvas. Zebras crop tall grass, which comes back
as leaves for wildebeest, whose mowing brings up shoots for gazelles. One rain circles the plain
each year, and all that you can do is open water.

- **Click a pool** to open or close it. Two can be open at once. The arrows and the cards show at
  once where each herd will go and what it will eat.
- **Next turn** passes half a month, **Play** lets time run, and **Undo** takes a turn back.
- Point at a pasture to count its grass, or pick a grass to map its meals.
- Each year ends with a portrait that you can save. You begin with 30 animals, and 105 are The Great
  Migration. **How to play** has the figures and the keys.

The reserve is saved in your browser. It's written in Stet, whose pages are experimental, and it has
only been tried in Chromium.

    stet run --watch                  # serves the page, and needs Node 22.15 or later
    stet prove --thorough
    stet test --thorough --scripts    # the page tests need Chromium

## The rules, and what's proved

These are proved for every call that returns.

- **Herds choose among nearby pastures by their own food and the walk to water.** A herd ends each
  turn on its own pasture or a neighbor, and none of those had more appeal to it. Grass that it can't
  eat makes no difference. Other things being equal, it prefers a shorter walk, and more of its own
  food. Which pastures are neighbors, how long a walk is, and how much food a step is worth are only
  tested.
- **No animal eats grass that another has taken.** In a turn's grazing, each pasture loses just the
  meals that were eaten there, even if families share it. An adult only gets the good of a meal that
  was there for it. How grass grows back is only tested.
- **Calves stay with their mothers.** Every calf is with the mother who bore it. If a mother
  leaves, her calf goes too, and both are recorded on the same turn. That a calf joins the adults at
  the next year's calving, and no sooner, is only tested.
- **Head counts match recorded births and departures.** A herd always numbers its first ten, plus its
  births, less its departures, and each year's census adds up in the same way. That the register
  names exactly the animals who are there is only tested.
- **Mothers need the richest forage.** Only a lush meal keeps up a nursing mother's strength. The two
  months for which she nurses are only tested.

All the rest is only tested: that order and spacing matter, the weather, the advice, saving, Undo,
two tabs, and what the page says. Drawings are checked at sample pixels, and otherwise by eye.

## Where the brief was silent

- Nobody dies. An adult with no strength leaves the reserve, at most one from a herd in a turn. The
  three eldest never leave, so a herd can always recover, and the game has no last year.
- The eldest eat first, and a herd grazes one pasture a turn. That's what limits a herd's size.
- Each family calves in a different month, so that each has its turn at needing the lush grass.
- Undo goes back up to a year, and is forgotten at a reload. Two tabs share one reserve, and a move
  in one pauses the other.

## The code

In site/src, rules/ has the game and its claims, with no vars or views. game.stet holds the state,
art/ draws on the canvases, and views/ has the markup.

The page uses Stet's look, icons, dialogs, tabs, tooltips, shortcuts, data table and undo. It leaves
out toasts, since news belongs on its herd's card, where Undo takes it back too. It leaves out
extra/zoomable, since play depends on seeing the rain and all three herds at once.
