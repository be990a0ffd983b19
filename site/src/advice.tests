import test_tabs
import ./helpers { open_on, text_of }
import ./playing { doing_nothing, following_the_rain, take_advice, taking_advice, with_open }
import ./reports { word_of_advice }
import ./scenes { mixed_grass, one_band_too_far }
import ./staging { Family, Setting }

test "a ranger who only takes the advice has half as many animals again in three years" {
  expect taking_advice(72, seed: u32(each(0..20))).head_count() >= 45
}

// In Late July of year 2, it once asked for Reed Bed, Crane Pool and Old Well in an endless round.
test "the advice comes to an end on each turn of seed 73" {
  var now = Reserve(73)
  for _ in 0..48 {
    expect take_advice(edit now).size <= 3
    now.advance()
  }
}

test "thirst is only mended with a pump that the rain doesn't need" {
  // The rain is heading for Fig Tree, and the gazelles are down by Baobab.
  expect advise(with_open(Reserve(1), [:fig_tree])) == :open_for_thirst(:baobab, :gazelle)
  expect advise(with_open(Reserve(1), [:salt_lick, :fig_tree]))
    == :open_for_thirst(:baobab, :gazelle)
  expect advise(with_open(Reserve(1), [:fig_tree, :salt_lick])) == :warn_of_thirst([:gazelle])
}

test "water that the rain has left is to be closed, once there's some open ahead" {
  var now = doing_nothing(5)
  expect advise(now) == :open_ahead(:lion_rock)
  now.toggle(:lion_rock)
  expect advise(now) == :close_behind(:baobab)
  expect word_of_advice(now).starts_with("The rain has left Baobab behind. Close it")
}

test "a pool is left behind once it's more than 2.2 pastures from the rain" {
  // Old Well is 2.18 away at first, and Crane Pool is 2.25 away in October. Neither has rain due.
  expect not is_left_behind(:old_well, Reserve(1))
  expect is_left_behind(:crane_pool, following_the_rain(19))
}

test "a pool that the rain has yet to reach isn't said to be left behind" {
  // The rain is on its way to Red Bank, and will be over Reed Bed in three turns.
  now = with_open(following_the_rain(36), [:reed_bed, :red_bank])
  expect WaterPoint.reed_bed.banks.any(bank => now.rain(turns_ahead: 3).falls_on(bank))
  expect advise(now) != :close_behind(:reed_bed)
}

test "the advice tells of a thirsty herd, even when it has no pump to offer" {
  expect word_of_advice(with_open(Reserve(1), [:fig_tree, :salt_lick]))
    == "There's water open for the rain, but the gazelles are about to go thirsty."
}

test "the advice heeds a later band's thirst, and doesn't say that the whole family has it" {
  // The rain is heading for Red Bank, and the second band can get no nearer than Reed Bed.
  zebras = Family { species: :zebra, places: [21, 33], bands: "aaabbb" }
  setting = Setting { families: [zebras], open: [:red_bank], ground: mixed_grass }
  expect word_of_advice(setting.reserve())
    == "Some of the zebras are about to go thirsty. You could open Reed Bed."
  expect word_of_advice(Setting { ..setting, open: [:red_bank, :lion_rock] }.reserve())
    == "There's water open for the rain, but some of the zebras are about to go thirsty."
}

test "with one band a step from water and another two steps, the advice doesn't say to carry on" {
  var now = Setting { ..one_band_too_far, turn: each(0..24) }.reserve()
  expect advise(now) != :carry_on and take_advice(edit now).size <= 3
}

test "a pool is closed on a later band that the rain has left behind" {
  zebras = Family { species: :zebra, places: [21, 23], bands: "aaabbb" }
  now = Setting { families: [zebras], open: [:red_bank, :baobab], ground: mixed_grass }.reserve()
  expect advise(now) == :close_behind(:baobab)
}

test "a ranger who only takes the advice has A River of Hooves within ten years" {
  set_time_limit(120s)
  expect taking_advice(240, seed: u32(each(0..5))).album
    .any(page => page.rank() == :river_of_hooves)
}

// The reserve after so many turns of taking the advice, and then this pool, which it asks for
// first.
fn after_opening(seed: u32, turns: Int, point: WaterPoint) -> Reserve {
  var now = taking_advice(turns, seed: seed)
  expect advise(now) == :open_ahead(point)
  now.toggle(point)
  now
}

fn thirsty_after(take now: Reserve, clicks: [WaterPoint], kind: Species) -> Int {
  for point in clicks { now.toggle(point) }
  var count = 0
  for plan in now.plans(kind) {
    if plan.is_thirsty { count += plan.band.adults.size }
  }

  count
}

test "a pool that leaves as many zebras thirsty is passed over, for one that helps the wildebeest" {
  now = after_opening(9, 108, :red_bank)
  expect thirsty_after(now, [], :zebra) == 7 and thirsty_after(now, [], :wildebeest) == 9
  expect thirsty_after(now, [:reed_bed], :zebra) == 7
  expect word_of_advice(now)
    == "Some of the wildebeest are about to go thirsty. You could open Crane Pool. "
      + "That will close Salt Lick."
}

test "the advice only warns, if its pool would leave more zebras thirsty" with test_tabs {
  now = after_opening(26, 120, :fig_tree)
  expect thirsty_after(now, [], :zebra) == 7 and thirsty_after(now, [:old_well], :zebra) == 12
  tab = open_on(taking_advice(120, seed: 26))
  expect text_of(tab, ".advised") == "Fig Tree"
  tab.click("Fig Tree")
  expect text_of(tab, "#advice")
    == "There's water open for the rain, but some of the zebras are about to go thirsty."
  expect text_of(tab, ".advised") == ""
}

test "a pool that leaves fewer adults thirsty is offered, though a band is thirsty either way" {
  now = after_opening(77, 81, :salt_lick)
  expect thirsty_after(now, [], :wildebeest) == 16
  expect thirsty_after(now, [:old_well], :wildebeest) == 8
  expect advise(now) == :open_for_thirst(:old_well, :wildebeest)
}

test "a warning names each thirsty family, and says of each whether it's only some" {
  (turns, who) = each((14, "the wildebeest"), (64, "some of the wildebeest"))
  var now = taking_advice(turns)
  _ = take_advice(edit now)
  expect word_of_advice(now)
    == "There's water open for the rain, but {who} and the gazelles are about to go thirsty."
}
