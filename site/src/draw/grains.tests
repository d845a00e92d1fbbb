import ../rules/moves { Place }
import ../testing/plants { bask, noon }

fn spark_at(place: Place, plant: Plant) -> Spark {
  spark_for(Grain { serial: 7, leaf: 0, place }, plant) else panic("it isn't drawn")
}

test "a grain is drawn at the end of the vein that the rules have it at" {
  plant = Plant(1)
  for id, vein in plant.vine.network.veins {
    expect (spark_at(:flowing(id, 0), plant).at - plant.vine.sites[vein.from].at).length() < 1
    expect (spark_at(:flowing(id, vein.length), plant).at - plant.vine.sites[vein.to].at).length()
      < 1
  }

  for id, site in plant.vine.sites {
    expect (spark_at(:resting(id), plant).at - site.at).length() < site.size
  }
}

test "a grain's tail points back toward the higher pressure" {
  var plant = Plant(1)
  bask(edit plant, noon, 5)
  (sites, nodes) = (plant.vine.sites, plant.vine.network.nodes)
  for id, vein in plant.vine.network.veins {
    forward = sites[vein.to].at - sites[vein.from].at
    tail = spark_at(:flowing(id, vein.length / 2), plant).tail
    expect (tail.dot(forward) > 0) == (nodes[vein.to].pressure > nodes[vein.from].pressure)
  }
}

test "as many grains are drawn loose as the ledger calls moving" {
  var plant = Plant(1)
  bask(edit plant, noon, 20)
  ledger = plant.sap.ledger()
  expect ledger.stored > 0
  expect plant.sap.grains.count(grain => spark_for(grain, plant) is not none) == ledger.moving
}
