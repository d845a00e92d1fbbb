import ./fixtures { chain }

fn run(edit sap: Sap, edit network: Network, ticks: Size) {
  var dice = Dice(1)
  for _ in 0..ticks {
    network.settle(sap.census(network.nodes.size).resting)
    sap.flow(network, edit dice)
  }
}

fn use_all_in(edit sap: Sap, node: NodeId) {
  while sap.grains.find_where(grain => grain.place == :resting(node)) is some(index) {
    sap.use(index)
  }
}

test "the ledger counts what's made and what's used" {
  var sap = Sap()
  expect sap.ledger() == Ledger {}

  for leaf in [0, 0, 0, 2, 2] { sap.make(leaf) }
  expect sap.census(3).resting == [3, 0, 2]

  use_all_in(edit sap, 2)
  expect sap.ledger() == Ledger { made: 5, moving: 3, stored: 0, used: 2 }
}

test "a tuber banks a leaf's surplus, and gives it back to a hungry fruit" {
  var sap = Sap(), network = chain([:leaf, :tuber, :fruit])
  network.toggle_pinch(1)
  for _ in 0..200 { sap.make(0) }
  run(edit sap, edit network, 2000)
  banked = sap.ledger().stored
  expect banked > 140 and sap.census(3).stored == [0, banked, 0]

  network.toggle_pinch(1)
  for _ in 0..10 {
    run(edit sap, edit network, 500)
    use_all_in(edit sap, 2)
  }

  expect sap.ledger().stored < banked - 30
}

test "a tuber fills to its capacity and no further" {
  var sap = Sap(), network = chain([:leaf, :tuber])
  for _ in 0..1200 { sap.make(0) }
  run(edit sap, edit network, 2000)
  expect sap.ledger() == Ledger { made: 1200, moving: 400, stored: 800, used: 0 }
}
