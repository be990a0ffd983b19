// A word of advice, and a card for each family.
import browser
import widgets/list_keys
import ../art/figures { Figures, Pose }
import ../art/restarts
import ../art/stage { Point }
import ../game
import ../names
import ../reports { Report }
import ../rules/animal { Adult, Id }
import ../rules/herd { Herd }
import ../rules/species { Species }

pub view HerdCards() {
  <aside aria-label="The herds">
    <p id="advice" role="status">{reports.word_of_advice(game.now)}</p>
    for family in game.now.herds key family.species { <HerdCard family={family}/> }
  </aside>
}

fn draw_likeness(canvas: HTMLCanvasElement, kind: Species) {
  pen = canvas.get_context("2d") else return
  pen.line_cap = :round
  Figures().draw(pen, kind, Pose { at: Point { x: 64, y: 132 }, size: 1.32 })
}

fn introduction(kind: Species, adult: Adult) -> Text {
  company = adult.calf.map(calf => ", with her calf {names.of(kind, calf)}") else ""
  "{names.of(kind, adult.id)}{company}: strength {adult.strength}"
}

view HerdCard(family: Herd) {
  live plans = game.now.plans(family.species)
  kind = family.species

  <section class="herd {kind.name}" class.banded={@plans.size > 1} aria-label={kind.title}>
    <canvas
      width="150"
      height="144"
      aria-hidden="true"
      on.mount={await restarts.keep_painted(element, () => draw_likeness(element, kind))}
    ></canvas>
    <hgroup>
      <h2>{kind.title}</h2>
      <p class="ages">
        "{family.adults.size} adults, {family.calf_count().with_noun("calf", "calves")}"
      </p>
    </hgroup>
    <strong class="heads">{family.head_count()}</strong>
    <p class="strength">
      "Strength"
      <Gauge family={family}/>
      <span class="figure">"{family.strength()} of {animal.full_strength}"</span>
    </p>
    if @plans.size > 1 {
      <ol class="bands">
        for i, plan in @plans key i {
          <li>
            <Letter position={i}/>
            <strong>"{names.of_band(plan.band)}. "</strong>
            <Sentences lines={reports.on_band(plan)}/>
          </li>
        }
      </ol>
    }
    <p class="reports"><Sentences lines={reports.on_herd(game.now, family)}/></p>
  </section>
}

view Sentences(lines: List<Report>) {
  for i, line in lines key i {
    <span class.trouble={line.is_trouble}>"{line.text} "</span>
  }
}

view Letter(position: Int) {
  <b class="letter" aria-hidden="true">{names.letter_at(position)}</b>
}

// Tab stops at one bar of each herd, and the arrow keys go along the rest, band after band.
view Gauge(family: Herd) {
  var visited: Id = 0
  live bands = family.bands()
  live adults = @bands.flat_map(band => band.adults)

  // A split or a join moves the bars, so this follows the animal, for as long as it's there.
  live current: Size = @adults.find_where(adult => adult.id == @visited) else 0

  fn go_along(key: KeyEvent) {
    move = list_keys.move_for(key.key, :row) else return
    next = list_keys.item_after(move, @current, @adults.size, :stop, _ => true) else return
    key.prevent_default()
    Window.focus_match(".{family.species.name} .gauge span", next)
  }

  <span class="gauge" on.keydown={go_along(event)}>
    for i, adult in @adults key adult.id {
      words = introduction(family.species, adult)
      if @bands.size > 1
          and @bands.find_where(band => band.leader() == adult.id) is some(position) {
        <Letter position={position}/>
      }
      <span
        role="img"
        aria-label={words}
        data-tip={words}
        tabindex={if i == @current { 0 } else { -1 }}
        class.weak={adult.strength < animal.strength_to_calve}
        style.--strength="{100 * adult.strength / animal.full_strength}%"
        on.focus={@visited = adult.id}
      ></span>
    }
  </span>
}
