// A key to the three grasses, which also counts them on the pasture that's pointed at.
import ../game
import ../gaze
import ../rules/choice { Prospect }
import ../rules/pasture { Pasture }
import ../rules/species { Species }

table lesson(kind: Species) -> Str {
  :zebra      => "Zebras crop it, and it comes back leafy."
  :wildebeest => "Wildebeest mow it, and shoots spring up."
  :gazelle    => "Gazelles nibble them, before they grow up."
}

// Each grass's blades, color and thickness.
table blades(kind: Species) -> (Literal, Literal, Int) {
  :zebra      => ("M14 36Q14 18 8 7M16 36Q16 16 18 3M18 36Q19 20 26 9", "#b08d36", 2)
  :wildebeest => ("M14 36Q14 25 4 22M16 36Q16 24 17 16M18 36Q18 25 28 21", "#36752f", 3)
  :gazelle    => ("M14 36Q14 31 10 29M16 36V26M18 36Q18 31 22 29", "#8fc230", 3)
}

fn walk_to_water(prospect: Prospect) -> Text {
  steps = prospect.walk else return "No water is open"
  if steps == 0 { "Beside water" } else { "{steps.with_noun("step", "steps")} from water" }
}

fn stock(grass: Pasture, kind: Species) -> Text {
  if grass.food_for(kind) == 0 { return "None here." }
  mouths = grass.meals_for(kind).with_noun(kind.one, kind.many)
  "{grass.food_for(kind).with_noun("tuft", "tufts")}, enough for {mouths}."
}

pub view GrassGuide() {
  live prospect = gaze.place.map(place => game.now.prospect_at(place))

  <div class="guide">
    <p id="pasture" aria-live="polite">
      if @prospect is some(prospect) {
        <strong>"This pasture is {prospect.grass.richness().name}"</strong>
        <small>
          "{walk_to_water(prospect)}, with {prospect.grass.grazed()} of {pasture.tufts_in_pasture} tufts grazed."
        </small>
      } else if gaze.mapped is some(kind) {
        <strong>"Meals for {kind.many}"</strong>
        whom = if game.now.herd(kind).bands().size > 1 {
          "the largest band"
        } else {
          "the whole herd"
        }
        <small>"A number on white would feed {whom}."</small>
      } else {
        <strong>"Read the grass"</strong>
        <small>"Point at a pasture, or pick a grass to map its meals."</small>
      }
    </p>
    for kind in Species.all { <GrassButton kind={kind} prospect={@prospect}/> }
  </div>
}

view GrassButton(kind: Species, prospect: Prospect?) {
  (outline, color, thickness) = blades(kind)

  <button
    class="plain grass {kind.name}"
    aria-pressed={gaze.mapped == kind}
    on.click={gaze.toggle_map(kind)}
  >
    <svg viewBox="0 0 32 40" aria-hidden="true">
      <path d={outline} stroke={color} stroke-width={thickness} stroke-linecap="round" fill="none"/>
    </svg>
    <span>
      <strong>{kind.food}</strong>
      <small>
        if prospect is some(seen) { {stock(seen.grass, kind)} } else { {lesson(kind)} }
      </small>
    </span>
  </button>
}
