// How to play. Its figures come from the rules themselves.
import widgets/dialog
import widgets/shortcuts
import ../rules/animal
import ../rules/band
import ../rules/census { Rank }
import ../rules/pasture { Richness }
import ../rules/species { Species }
import ./controls

fn effects_of_meals(is_nursing: Bool) -> Text {
  meals: List<Richness?> = [Richness.lush, Richness.green, Richness.dry, none]
  meals
    .map(meal => {
      change = animal.nourishment(meal, is_nursing)
      "{meal?.name else "nothing"} {if change > 0 { "+" } else { "−" }}{change.abs()}"
    })
    .join(", ")
}

pub view Help(on.close) {
  <dialog.Dialog class="large" aria-label="How to play" on.close={on.close()}>
    <header><h2>"How to play"</h2><button on.click={on.close()}>"Close"</button></header>
    <p class="aim">
      "You can't drive the herds. You can only open water. Lead them after the rain, year by "
      "year, until thirty animals are {Rank.endless_plain.least}, spread in bands across the plain."
    </p>
    <div class="topics">
      <Topic title="Water">
        "Click a pool to open or close it. There are two pumps, so opening a third closes the "
        "one that's been open longest. Each turn a band stays or walks one pasture, weighing "
        "the food it can use against the walk to water. Its arrow shows what it has in mind."
      </Topic>
      <Topic title="Rain">
        "The rain goes clockwise round the plain, but sometimes cuts a corner. The small "
        "numbered clouds show its next four turns. Ground goes from dry to green to lush "
        "beneath it, and grazed grass hardly grows back once it's dry again."
      </Topic>
      <Topic title="Order and spacing">
        "Zebras turn tall grass into leaves for wildebeest, who turn leaves into shoots for "
        "gazelles. A herd that comes too soon finds nothing ready, and one that comes too late "
        "finds it tall again. Open water ahead for the zebras, and keep some behind for the "
        "gazelles."
      </Topic>
      <Topic title="Strength and calves">
        "A band's eldest eat first, so the young go hungry if a pasture runs out. "
        "A meal changes an animal's strength: {effects_of_meals(false)}. For two months after "
        "calving, a mother needs more: {effects_of_meals(true)}. Grazing two or more steps from "
        "water costs {animal.cost_of_thirst}. A female calves at {animal.strength_to_calve} or "
        "more. At 0, all but the {animal.elder_count} eldest of a family leave, one a turn from "
        "each band, and take their calves."
      </Topic>
      <Topic title="Making do">
        "A zebra who gets no tall grass eats {Species.zebra.appetite} tufts of leafy grass instead, if "
        "the wildebeest leave that much, and the eldest go first. It's a poorer meal: on a lush "
        "pasture it counts as {pasture.make_do_richness(:lush).name}, and on any other as "
        "{pasture.make_do_richness(:green).name}. Zebras still choose a pasture by its tall grass, and no "
        "other family makes do."
      </Topic>
      <Topic title="Bands">
        "A family begins as one band, and can have up to {band.most_bands}. Its largest splits in "
        "two at {band.least_to_split} adults, and two on one pasture join if they have "
        "{band.most_to_join} or fewer between them. Each is named after its eldest, and lettered in "
        "their order of age. A chooses and eats first, and B and C count only the grass that will "
        "be left for them."
      </Topic>
      <Topic title="The aim">
        "Each year ends with a portrait. {Rank.great_migration.least} animals are "
        "{Rank.great_migration.title}, {Rank.river_of_hooves.least} are "
        "{Rank.river_of_hooves.title}, and {Rank.endless_plain.least} are "
        "{Rank.endless_plain.title}. One pasture can't feed a big family, so keep water open "
        "where its bands can spread out."
      </Topic>
    </div>
    <details>
      <summary>"Keys"</summary>
      <p>"Tab to the plain or to a herd's bars, and the arrow keys read them one by one."</p>
      <shortcuts.Sheet commands={controls.commands}/>
    </details>
  </dialog.Dialog>
}

view Topic(title: Str, children: view()) {
  <section><h3>{title}</h3><p>children()</p></section>
}
