// A band walks to its pasture and eats.
part of herd

pub fn Herd.walk_to(edit self, tag: Tag, place: Place) {
  require plain.is_nearby(@places[tag], place)

  @places[tag] = place
}

// A band's adults eat one at a time, each from what the ones before it have left.
pub fn Herd.graze(edit self, tag: Tag, edit grass: Pasture, turn: Turn, is_thirsty: Bool) {
  spec species = old @species
  spec meals = rulebook.meals(old grass, species, rulebook.band_size(old @adults, tag))
  spec hungry = rulebook.band_size(old @adults, tag) - meals
  spec make_do_meals = min(hungry, rulebook.make_do_meals_in(old grass, species))
  claim rulebook.has_lost_meals(old grass, grass, species, meals, make_do_meals)

  // Those whose meals were taken from the pasture are the only ones to get the good of one.
  claim identical(self, Herd { ..old self, adults: @adults }) and @adults.size == old @adults.size
  claim every i, adult in old @adults {
    elders = rulebook.elders_in_band(old @adults, i)
    meal = rulebook.meal_after(elders, meals, make_do_meals, (old grass).richness())
    after = adult.after_meal(meal, species.is_nursing(turn), is_thirsty)
    @adults[i] == if adult.band == tag { after } else { adult }
  }

  for edit adult in @adults {
    if adult.band != tag { continue }
    meal = grass.feed(@species)
    adult = adult.after_meal(meal, @species.is_nursing(turn), is_thirsty)
  }
}
