fn rank_of(adults: Size, calves: Size) -> Rank {
  zebras = Tally { species: :zebra, adults, calves, began: adults, born: calves, left: 0 }
  Census { year: 1, families: [zebras] }.rank()
}

test "a rank is won on reaching its number, and calves count" {
  expect [rank_of(20, 9), rank_of(20, 10)] == [:survivors, :families]
  expect [rank_of(40, 14), rank_of(40, 15)] == [:families, :procession]
  expect [rank_of(60, 19), rank_of(60, 20)] == [:procession, :migration]
  expect [rank_of(70, 34), rank_of(70, 35)] == [:migration, :great_migration]
  expect [rank_of(100, 59), rank_of(100, 60)] == [:great_migration, :river_of_hooves]
  expect [rank_of(150, 69), rank_of(150, 70)] == [:river_of_hooves, :endless_plain]
}
