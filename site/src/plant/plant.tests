import ../sun { Sun }
import ./plan { Tint }

const noon = Sun { clock: 40 }
const evening = Sun { clock: 72 }
const midnight = Sun { clock: 94 }

fn Plant.bask(edit self, sun: Sun, seconds: Size) {
  for _ in 0..seconds * ticks_per_second { @tick(sun.beam()) }
}

// The current in an organ's stalk, which is positive if it runs into the organ.
fn Plant.intake(self, organ: NodeId) -> Int { @vine.network.current(@vine.stalk(organ)) }

fn Plant.middle_leaf(self) -> NodeId {
  blue = @vine.all(:leaf).filter(leaf => @vine.sites[leaf].tint == :blue)
  blue.first() else panic("there are no blue leaves")
}

test "only lit leaves make sugar" {
  var plant = Plant(1)
  plant.bask(midnight, 2)
  expect plant.sap.ledger().made == 0

  plant.bask(noon, 2)
  expect plant.sap.ledger().made > 100
  for grain in plant.sap.grains {
    expect plant.vine.organ(grain.leaf) == :leaf
    expect plant.vine.sites[grain.leaf].center().x.abs() < 16
  }
}

test "the beam can reach every leaf" {
  vine = growth.grow()
  for leaf in vine.all(:leaf) {
    at = vine.sites[leaf].center()
    expect Sun.shining_on(at).beam().light_at(at) > 0.9
  }
}

test "a leaf turns from a feeder into a dependent when the beam moves on" {
  var plant = Plant(1)
  leaf = plant.middle_leaf()
  plant.bask(noon, 8)
  expect plant.conditions[leaf].is_lit() and plant.intake(leaf) < 0

  plant.bask(evening, 12)
  expect not plant.conditions[leaf].is_lit() and plant.intake(leaf) > 0
}

test "tubers bank sugar by day, and keep the vine fed at night" {
  var plant = Plant(1)
  plant.bask(noon, 50)
  plant.bask(midnight, 12)
  late = plant.sap.ledger()
  expect late.stored > 500

  plant.bask(midnight, 10)
  later = plant.sap.ledger()
  expect later.made == late.made
  expect later.stored < late.stored - 200 and later.used > late.used + 200
}

test "in endless dark, the vine wilts" {
  var plant = Plant(1)
  plant.bask(midnight, 31)
  expect plant.conditions.all(condition => condition.vigor == 0)
}

test "fruit takes on the tints of the leaves that were lit, and no others" {
  var plant = Plant(1)
  plant.bask(evening, 40)
  for _, fruit in plant.orchard.hanging {
    expect fruit.grains() > 0
    for leaf in fruit.feeders { expect plant.conditions[leaf].is_lit() }
    for tint in Tint.all {
      is_fed_by_it = plant.vine.all(:leaf)
        .any(leaf => fruit.feeders.has(leaf) and plant.vine.sites[leaf].tint == tint)
      expect (fruit.diet[Int(tint)] > 0) == is_fed_by_it
    }
  }
}
