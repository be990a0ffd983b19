import codec
import sha256
import ../playing { doing_nothing, follow_the_rain, following_the_rain, without_water }
import ./save

type Move = toggle(WaterPoint) | wait | follow_rain

fn Reserve.play(edit self, move: Move) {
  match move {
    :toggle(point) => @toggle(point)
    :wait => {}
    :follow_rain => follow_the_rain(edit self)
  }
}

// Each move lasts three turns. Once they run out, the ranger follows the rain into a third year.
fn check_each_turn(seed: u32, moves: [Move], check: fn(Reserve, Reserve)) {
  var reserve = Reserve(seed)
  for step in 0..max(moves.size, 18) {
    reserve.play(moves.get(step) else :follow_rain)
    for _ in 0..3 {
      before = copy reserve
      reserve.advance()
      check(before, reserve)
    }
  }
}

fn roll_call(family: Herd) -> List<Int> {
  (
    family.adults.map(adult => Int(adult.id))
      + family.adults.filter_map(adult => adult.calf.map(id => Int(id)))
  ).sorted()
}

test "the register names just the animals who are there" (seed: u32, moves: List<Move>) {
  check_each_turn(seed, moves, (_, after) => {
    for family in after.herds {
      var expected = List.filled_by(10, id => Int(id))
      for entry in family.entries {
        expect expected.has(entry.id) == (entry.event == :departure)
        if entry.event == :birth {
          expected.push(entry.id)
        } else {
          expected.retain(id => id != entry.id)
        }
      }

      expect roll_call(family) == expected
    }
  })
}

test "bands go where they were bound, and their meals are gone from there" (
  seed: u32,
  moves: List<Move>,
) {
  check_each_turn(seed, moves, (before, after) => {
    var expected = copy before.pastures
    for family in before.herds {
      for it in before.plans(family.species) {
        for adult in after.herd(family.species).adults {
          if not it.band.adults.any(was => was.id == adult.id) { continue }
          expect after.herd(family.species).places[adult.band] == it.destination
        }

        var meals = 0
        for _ in it.band.adults {
          if expected[it.destination].serve(family.species) { meals += 1 }
        }

        expect meals == it.meals
      }
    }

    for it in before.plans(:zebra) {
      hungry = it.band.adults.size - it.meals
      var make_do_meals = 0
      for _ in 0..hungry {
        if expected[it.destination].serve_make_do(:zebra) { make_do_meals += 1 }
      }

      expect make_do_meals == it.make_do_meals
    }

    for place in plain.places { expected[place].grow(after.rain().falls_on(place)) }
    expect after.pastures == expected
  })
}

test "a calf stays with its mother until the next calving" (seed: u32, moves: List<Move>) {
  check_each_turn(seed, moves, (before, after) => {
    for family in after.herds {
      if after.turn % 24 == family.species.calving { continue }
      for adult in family.adults {
        expect before.herd(family.species).adults
          .any(was => was.id == adult.id and was.calf == adult.calf)
      }
    }
  })
}

test "whatever play leads to can be saved and read back" (seed: u32, moves: List<Move>) {
  set_time_limit(120s)
  check_each_turn(seed, moves, (_, after) => { expect save.read(json.encode(after)) == after })
}

test "with every point closed, the herds weaken on the best of grass" {
  expect without_water(1).herds.all(family => family.adults.all(adult => adult.strength == 7))
}

test "the herds grow for a ranger who follows the rain, and dwindle for one who doesn't" {
  seed = u32(each(0..10))
  expect following_the_rain(72, seed: seed).head_count() > 45
  expect doing_nothing(72, seed: seed).head_count() < 25
}

test "each year's census adds up, and begins where the last one ended" (
  seed: u32,
  moves: List<Move>,
) {
  check_each_turn(seed, moves, (_, after) => {
    expect after.album.size == after.turn / 24
    var heads: List<Int> = [10, 10, 10]
    for page in after.album {
      expect page.families.map(family => family.began) == heads
      heads = page.families.map(family => family.head_count())
      expect page.families.map(family => family.began + family.born - family.left) == heads
    }
  })
}

test "the highest rank can be reached" {
  reserve = following_the_rain(12 * 24, seed: 5)
  expect reserve.album.any(page => page.rank() == :endless_plain and page.next_rank() is none)
}

test "a herd that ends its walk two steps from water goes thirsty, but not at one step" {
  var reserve = Reserve(1)
  reserve.toggle(:baobab)
  reserve.toggle(:fig_tree)
  destinations = Species.all.map(kind => reserve.plans(kind)[0].destination)
  expect destinations.map(place => reserve.prospect_at(place).walk else 8) == [0, 1, 2]
  reserve.advance()
  expect reserve.herds.map(family => Int(family.adults[0].strength)) == [10, 10, 7]
}

// The turns in two years on which a mother in this family fares worse than the eldest male, though
// the two begin with the same strength and have the same meal.
fn turns_spent_nursing(kind: Species) -> List<Int> {
  var turns = List<Int>()
  for turn in 0..48 {
    // The founders have yet to eat, and every pasture has green grass for all of them.
    grass = Pasture { tall: 24, leafy: 18, shoots: 18, moisture: 4 }
    var reserve = Reserve {
      ..Reserve(1),
      turn,
      pastures: List.filled(plain.pasture_count, grass),
      water: Water { open: [:baobab, :hippo_pan] },
    }

    reserve.advance()
    (mother, male) = (reserve.herd(kind).adults[0], reserve.herd(kind).adults[2])
    expect male.strength == 9 and mother.strength is 7 | 9
    if mother.strength == 7 { turns.push(turn) }
  }

  turns
}

test "in a real turn, green grass weakens a mother for just the two months after calving" {
  expect turns_spent_nursing(:zebra) == [4, 5, 6, 7, 28, 29, 30, 31]
  expect turns_spent_nursing(:wildebeest) == [8, 9, 10, 11, 32, 33, 34, 35]
  expect turns_spent_nursing(:gazelle) == [20, 21, 22, 23, 44, 45, 46, 47]
}

// The last two tests hold today's game to five games that were recorded before there were bands or
// making do. Today's turn can't replay those, since zebras now make do. So the first test ties it
// to a turn in which nobody does, and the second replays the recordings with that turn. They're in
// this file because that turn is built from Reserve's private steps.

// There's no switch for making do, so a band of zebras has its pasture's leaves counted as lawn
// while it eats, and they're put back afterward.
fn graze_without_making_do(edit family: Herd, it: Plan, edit grass: Pasture, turn: Turn) {
  hidden = if family.species == :zebra { Int(grass.leafy) } else { 0 }
  grass = Pasture { ..grass, leafy: grass.leafy - hidden, lawn: grass.lawn + hidden }
  family.graze(it.band.tag, edit grass, turn, it.is_thirsty)
  grass = Pasture { ..grass, leafy: grass.leafy + hidden, lawn: grass.lawn - hidden }
}

fn Reserve.advance_without_making_do(edit self) {
  for edit family in @herds {
    for it in plan.make(family, @pastures, @water) {
      family.walk_to(it.band.tag, it.destination)
      graze_without_making_do(edit family, it, edit @pastures[it.destination], @turn)
    }
  }

  @see_off_the_weak()
  @turn += 1
  if @turn % 24 == 0 { @album.push(census.take_census(@herds, @turn / 24)) }
  @grow_grass()
  @welcome_calves()
  @regroup()
}

test "making do changes nothing in a turn but the zebras who do it, and their pastures" (
  seed: u32,
  moves: List<Move>,
) {
  set_time_limit(120s)
  check_each_turn(seed, moves, (before, after) => {
    var without = copy before
    without.advance_without_making_do()
    places = before.plans(:zebra).filter(it => it.make_do_meals > 0).map(it => it.destination)
    if places.is_empty() { expect after == without }
    expect after.herds[1..] == without.herds[1..]
    for place in plain.places {
      expect places.has(place) or after.pastures[place] == without.pastures[place]
    }
  })
}

data Recording { turns: Int, digest: Text }

// Plays a game in which the ranger follows the rain on every so many turns. It ends after four
// years, or once a family has 16 adults, since that's when bands began to make a difference. The
// digest is of the grass, the album, the register and every animal, after each turn.
fn replay(seed: u32, turns_between_moves: Int) -> Recording {
  var now = Reserve(seed), told = ""
  for turn in 0..96 {
    now.play(if turn % turns_between_moves == 0 { :follow_rain } else { :wait })
    now.advance_without_making_do()
    told.add(json.encode(now.pastures) + json.encode(now.album))
    for family in now.herds {
      told.add("{family.bands()[0].place} {json.encode(family.entries)}")
      for adult in family.adults {
        told.add(" {adult.id}:{adult.strength}:{adult.calf else -1}")
      }
    }

    if now.herds.any(family => family.adults.size >= 16) { break }
  }

  Recording { turns: now.turn, digest: codec.hex(sha256.sha256(told)[..6]) }
}

// If this fails after a change that wasn't meant to alter any turn, the change has a bug.
//
// A change of balance, or of the weather or a new reserve, is bound to fail it. First make that
// change in rulebook.stet and model.tests too, and get `stet prove` and every other test to pass.
// Then replace each recording with the one that the failure prints, and say why in the commit. From
// then on they're recordings of that version, so reword the title and the comment above to match.
test "but for making do, the game plays as it did before there were bands, until a family splits" {
  expect replay(1, 1) == Recording { turns: 52, digest: "d218b6628136" }
  expect replay(2, 1) == Recording { turns: 52, digest: "07efb473fb35" }
  expect replay(3, 5) == Recording { turns: 52, digest: "02abf80daf25" }
  expect replay(4, 9) == Recording { turns: 96, digest: "b02d3e93e301" }
  expect replay(5, 14) == Recording { turns: 96, digest: "636dff2bb30c" }
}
