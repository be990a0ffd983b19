// Sets up a reserve as a test wants it, by writing a save. The reserves that several tests share
// are in scenes.tests.
import json
import ./rules/animal { Adult, Strength }
import ./rules/band { Regrouping }
import ./rules/pasture { Pasture }
import ./rules/plain { Place }
import ./rules/register { Entry }
import ./rules/reserve { Reserve }
import ./rules/save
import ./rules/species { Species }
import ./rules/water { WaterPoint }

// `bands` has a letter for each adult, eldest first: a, b or c for the band on the first, second or
// third of `places`. The adults are numbered from 0. Each has `strength`, unless it has its own in
// `own_strengths` or is in `weak`, and so has none. Those in `mothers` have a calf.
pub data Family {
  species: Species,
  places: List<Place>,
  bands: Text,
  strength: Strength = 8,
  own_strengths: List<(Int, Strength)> = [],
  weak: List<Int> = [],
  mothers: List<Int> = [],
}

// The letters for bands of these sizes, where each band is older than the next.
pub fn sized(a: Int, b: Int = 0, c: Int = 0) -> Text {
  "a".repeat(a) + "b".repeat(b) + "c".repeat(c)
}

fn Family.as_saved(self) -> Text {
  var adults = List<Adult>(), entries = List<Entry>()
  for id in @bands.size..10 { entries.push(Entry { turn: 0, event: :departure, id }) }
  for id in 10..@bands.size {
    entries.push(Entry { turn: 0, event: :birth, id, mother: 0 })
  }

  for id, letter in @bands.bytes {
    calf = @mothers.find(id).map(position => max(@bands.size, 10) + position)
    if calf is some(born) {
      entries.push(Entry { turn: 0, event: :birth, id: born, mother: id })
    }

    own = @own_strengths.first_where(it => it.0 == id)
    strength = if @weak.has(id) { 0 } else { own?.1 else @strength }
    adults.push(Adult { id, strength, calf, band: letter - 'a' })
  }

  places = List.filled_by(3, tag => @places.get(tag) else 0)
  json.fill(
    `{"stet_version":2,"species":?,"places":?,"adults":?,"entries":?}`,
    @species,
    places,
    adults,
    entries,
  )
}

// A family that isn't given is three adults in the north-east corner. At turn 12 nobody is nursing,
// and no calves are due for seven turns. Old Well's banks are pastures 10, 17 and 18.
pub data Setting {
  families: List<Family>,
  turn: Int = 12,
  open: List<WaterPoint> = [:old_well],
  ground: Pasture = Pasture { lawn: 60 },
  patches: List<(Place, Pasture)> = [],
}

fn Setting.as_saved(self) -> Text {
  var pastures = List.filled(plain.pasture_count, @ground)
  for (place, grass) in @patches { pastures[place] = grass }
  herds = Species.all.map(species => {
    family = @families.first_where(it => it.species == species)
    (family else Family { species, places: [6], bands: "aaa" }).as_saved()
  })

  plain_text =
    `"pastures":` + json.encode(pastures) + `,"water":{"open":` + json.encode(@open) + "}"
  "\{\"seed\":1,\"turn\":{@turn},{plain_text},\"herds\":[{herds.join(",")}],\"album\":[]}"
}

// A family had one pasture then, so this suits a setting in which each has one band.
pub fn Setting.as_saved_before_bands(self) -> Text {
  @as_saved()
    .replace(`"stet_version":2,`, "")
    .replace(`"places":[`, `"place":`)
    .replace(`,0,0],"adults"`, `,"adults"`)
    .replace(`,"band":0`, "")
}

pub fn Setting.reserve(self) -> Reserve { save.read(@as_saved()) else panic("it isn't in order") }

pub fn Setting.after_a_turn(self) -> Reserve {
  var now = @reserve()
  now.advance()
  now
}

// Gives this news to each family whose bands haven't just changed.
pub fn with_regroupings(now: Reserve, news: List<Regrouping>) -> Reserve {
  text = json.encode(now).replace(`"regroupings":[]`, `"regroupings":` + json.encode(news))
  save.read(text) else panic("it isn't in order")
}
