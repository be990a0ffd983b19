import ../readings { strengths }
import ../scenes { bank_with, seven_on, ten_zebras_on, youngest_zebra_nursing, zebras_among_shoots }
import ../staging { Family, Setting, sized }
import ./animal { Adult }
import ./choice { Pastures }
import ./herd { Herd }
import ./pasture { Pasture }
import ./plan
import ./register { Entry }
import ./species { Species }

// A family's adults once the turn is over.
fn adults_after(setting: Setting, kind: Species = :zebra) -> List<Adult> {
  setting.after_a_turn().herd(kind).adults
}

// Pasture 18 once this family has eaten, and before anything grows back.
fn bank_after(setting: Setting, kind: Species = :zebra) -> Pasture {
  now = setting.reserve()
  var family = copy now.herd(kind), pastures: Pastures = copy now.pastures
  plan.carry_out(now.plans(kind), edit family, edit pastures, now.turn)
  pastures[18]
}

test "zebras who get no tall grass make do with leaves, and crop them to stubble" {
  setting = ten_zebras_on(bank_with(18, 12))
  expect strengths(adults_after(setting)) == [10, 10, 10, 10, 10, 10, 9, 9, 9, 9]
  expect bank_after(setting) == Pasture { stubble: 30, lawn: 30, moisture: 8 }
}

test "the eldest of the hungry go first, and no meal is part tall and part leafy" {
  setting = ten_zebras_on(bank_with(20, 8))
  expect strengths(adults_after(setting)) == [10, 10, 10, 10, 10, 10, 9, 9, 6, 6]
  expect bank_after(setting) == Pasture { tall: 2, leafy: 2, stubble: 24, lawn: 32, moisture: 8 }
}

test "a zebra who has had tall grass leaves the leaves alone" {
  expect bank_after(ten_zebras_on(bank_with(30, 30)))
    == Pasture { leafy: 30, stubble: 30, moisture: 8 }
}

test "on a green or a dry pasture, making do does what a dry meal does" {
  expect strengths(adults_after(ten_zebras_on(bank_with(18, 12, moisture: 4))))
    == [9, 9, 9, 9, 9, 9, 7, 7, 7, 7]
  expect strengths(adults_after(ten_zebras_on(bank_with(18, 12, moisture: 0))))
    == List.filled(10, 7)
}

test "thirst costs a zebra who makes do the same as any other" {
  setting = Setting { ..ten_zebras_on(bank_with(18, 12)), open: [] }
  expect strengths(adults_after(setting)) == [7, 7, 7, 7, 7, 7, 6, 6, 6, 6]
}

test "a nursing mother who makes do on a lush pasture is weakened, as by a green meal" {
  (tall, strength) = each((9, 7), (12, 9))
  expect strengths(adults_after(youngest_zebra_nursing(tall))) == List.filled(13, 10) + [strength]
}

test "leaves don't draw zebras to another pasture, and they never eat shoots" {
  expect strengths(adults_after(zebras_among_shoots)) == [9, 9, 6, 6, 6, 6, 6, 6, 6, 6]
  expect bank_after(zebras_among_shoots)
    == Pasture { stubble: 6, lawn: 14, shoots: 40, moisture: 8 }
}

fn zebras_after_youngest_at_one(moisture: Int) -> Herd {
  var setting = ten_zebras_on(bank_with(18, 12, moisture: moisture))
  setting.families[0].own_strengths = [(9, 1)]
  setting.after_a_turn().herd(:zebra)
}

test "making do keeps the weakest zebra on a lush pasture, but not on a green one" {
  (lush, green) = (zebras_after_youngest_at_one(8), zebras_after_youngest_at_one(4))
  expect strengths(lush.adults)[9] == 2 and lush.entries == []
  expect green.adults.size == 9
  expect green.entries == [Entry { turn: 12, event: :departure, id: 9 }]
}

test "wildebeest and gazelles never make do" {
  (kind, grass) = each(
    (Species.wildebeest, Pasture { tall: 30, shoots: 30, moisture: 8 }),
    (Species.gazelle, bank_with(30, 30)),
  )
  setting = seven_on(grass, kind)
  expect strengths(adults_after(setting, kind: kind)) == List.filled(7, 6)
  expect bank_after(setting, kind: kind) == grass
}

test "zebras make do with only the leaves that wildebeest leave" {
  // The seven wildebeest walk over from the next bank, and want 14 tufts.
  (leafy, youngest_four) = each((14, [6, 6, 6, 6]), (19, [9, 6, 6, 6]), (26, [9, 9, 9, 9]))
  var setting = ten_zebras_on(bank_with(18, leafy))
  setting.families.push(Family { species: :wildebeest, places: [17], bands: sized(7) })
  expect setting.reserve().plans(:zebra)[0].make_do_meals == youngest_four.count(it => it == 9)
  expect strengths(adults_after(setting))[6..] == youngest_four
  expect strengths(adults_after(setting, kind: :wildebeest)) == List.filled(7, 10)
}

test "bands that share a pasture make do in their order" {
  families = [Family { species: :zebra, places: [18, 18], bands: "abbbaa" }]
  setting = Setting { families, patches: [(18, bank_with(3, 9))] }
  expect setting.reserve().plans(:zebra).map(it => (Int(it.meals), Int(it.make_do_meals)))
    == [(1, 2), (0, 1)]
  expect strengths(adults_after(setting)) == [10, 9, 6, 6, 9, 9]
}
