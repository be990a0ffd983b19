// Every animal has a name, which follows from its number in its herd.
import ./rules/animal { Id }
import ./rules/band { Band }
import ./rules/species { Species }

table names_for(kind: Species) -> Str {
  :zebra      => "Amani Zuri Jabari Neema Imani Baraka Asha Tatu Kito Nuru Zawadi Jelani Dalila Hasina Faraji Malaika Subira Hodari"
  :wildebeest => "Mvua Rehema Radi Bahati Pendo Jasiri Sauda Tumaini Upepo Furaha Eshe Sefu Wema Lulu Daudi Siti Halima Zuberi"
  :gazelle    => "Nyota Kioni Mosi Waridi Almasi Juma Asali Pili Rafiki Johari Nia Tamu Hawa Shani Enzi Adia Marini Badru"
}

// Once the names run out they go round again, as in "Amani 2".
pub fn of(kind: Species, id: Id) -> Text {
  names = names_for(kind).words().list()
  (name, round) = (names[id % names.size], id / names.size + 1)
  if round == 1 { name } else { "{name} {round}" }
}

pub fn of_band(band: Band) -> Text { "{of(band.species, band.leader())}'s band" }

// A letter ties a band's line on its card to its bars, and to its badge on the plain.
pub fn letter_at(position: Int) -> Text { ["A", "B", "C"][position] }

test "no two animals have the same name" {
  everyone = Species.all.flat_map(kind => List.filled_by(100, id => of(kind, id)))
  expect Set.of(everyone).size == 300
}
