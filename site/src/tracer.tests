import ./sun { Sun }
import ./testing/plants { afternoon, bask, forenoon }

test "a fruit and a tuber are traced to the leaves that fed them" {
  var plant = Plant(1)
  bask(edit plant, forenoon, 20)
  for organ in [plant.vine.all(:fruit)[0], plant.vine.all(:tuber)[0]] {
    leaves = leaves_for(:organ(organ), plant)
    expect not leaves.is_empty() and source_for(:organ(organ), plant) is none
    for leaf, _ in leaves { expect plant.conditions[leaf].is_lit() }
  }

  expect leaves_for(:air, plant).is_empty()
}

test "a tuber is traced to just the leaves in its own store, and a leaf to itself" {
  var plant = Plant(1)
  tuber = plant.vine.all(:tuber)[0]
  bask(edit plant, forenoon, 20)
  morning_leaves = plant.vine.all(:leaf).filter(leaf => plant.conditions[leaf].is_lit())

  // The evening's leaves fill the other tubers.
  plant.toggle_pinch(plant.vine.stalk(tuber))
  bask(edit plant, afternoon, 20)
  expect leaves_for(:organ(tuber), plant).all((leaf, _) => morning_leaves.has(leaf))
  expect not leaves_for(:organ(plant.vine.all(:tuber)[3]), plant)
    .all((leaf, _) => morning_leaves.has(leaf))

  for leaf in morning_leaves {
    expect leaves_for(:organ(leaf), plant) == Map.of([leaf], id => (id, F32(1)))
      and source_for(:organ(leaf), plant) == leaf
  }
}

test "a tuber's leaves are picked out by their shares of its store, and a fruit's all alike" {
  var plant = Plant(1)
  for tick in 0..60 * 60 { plant.tick(Sun { clock: F32(tick) / 60 }.beam()) }
  tuber = plant.vine.all(:tuber)[1]
  stored = plant.sap.grains.filter(grain => grain.place == :stored(tuber)).map(grain => grain.leaf)
  most = stored.map(leaf => stored.count(other => other == leaf)).max() else panic("it's empty")
  traced = leaves_for(:organ(tuber), plant)
  expect Set.of(traced.keys()) == Set.of(stored) and traced.any((_, strength) => strength < 0.2)
  for leaf, strength in traced {
    expect (strength * F32(most) - F32(stored.count(other => other == leaf))).abs() < 0.001
  }

  fed = leaves_for(:organ(plant.vine.all(:fruit)[3]), plant)
  expect fed.size > 1 and fed.all((_, strength) => strength == 1)
}
