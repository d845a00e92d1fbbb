import ./sun { Sun }

test "a fruit and a tuber are traced to the leaves that fed them" {
  var plant = Plant(1)
  for _ in 0..20 * 60 { plant.tick(Sun { clock: 15 }.beam()) }
  for organ in [plant.vine.all(:fruit)[0], plant.vine.all(:tuber)[0]] {
    leaves = leaves_for(:organ(organ), plant)
    expect not leaves.is_empty() and source_for(:organ(organ), plant) is none
    for leaf in leaves { expect plant.conditions[leaf].is_lit() }
  }

  expect leaves_for(:air, plant).is_empty()
}

test "a tuber is traced to just the leaves in its own store, and a leaf to itself" {
  var plant = Plant(1)
  tuber = plant.vine.all(:tuber)[0]
  for _ in 0..20 * 60 { plant.tick(Sun { clock: 15 }.beam()) }
  morning_leaves = plant.vine.all(:leaf).filter(leaf => plant.conditions[leaf].is_lit())

  // The evening's leaves fill the other tubers.
  plant.toggle_pinch(plant.vine.stalk(tuber))
  for _ in 0..20 * 60 { plant.tick(Sun { clock: 65 }.beam()) }
  expect leaves_for(:organ(tuber), plant).all(leaf => morning_leaves.has(leaf))
  expect not leaves_for(:organ(plant.vine.all(:tuber)[3]), plant)
    .all(leaf => morning_leaves.has(leaf))

  for leaf in morning_leaves {
    expect leaves_for(:organ(leaf), plant) == Set.of([leaf])
      and source_for(:organ(leaf), plant) == leaf
  }
}
