import ./sun { Sun }

test "a fruit and a tuber are traced to the leaves that fed them" {
  var plant = Plant(1)
  for _ in 0..20 * 60 { plant.tick(Sun { clock: 15 }.beam()) }
  for organ in [plant.vine.all(:fruit)[0], plant.vine.all(:tuber)[0]] {
    leaves = leaves_for(:organ(organ), plant)
    expect not leaves.is_empty() and source_for(:organ(organ), plant) is none
    for leaf in leaves { expect plant.conditions[leaf].is_lit() }
  }

  expect leaves_for(:air, plant).is_empty()
}
