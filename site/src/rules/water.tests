test "a water point's three banks touch one another" {
  for point in WaterPoint.all {
    for bank in point.banks {
      expect point.banks.map(other => plain.steps_between(bank, other)).sorted() == [0, 1, 1]
    }
  }
}

test "a third point takes its pump from the one that's been open longest" {
  water = Water { open: [:baobab] }.toggled(:fig_tree)
  expect water.open == [:baobab, :fig_tree]
  expect water.toggled(:old_well).open == [:fig_tree, :old_well]
  expect water.toggled(:fig_tree).open == [:baobab]
}

test "the walk is to the nearest point that's open" {
  expect Water { open: [:baobab] }.walk_from(30) == 0
  expect Water { open: [:baobab] }.walk_from(36) == 5
  expect Water { open: [:baobab, :reed_bed] }.walk_from(36) == 1
  expect Water { open: [] }.walk_from(30) is none
}
