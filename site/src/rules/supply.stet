// What drives the sap at each node. That's the sugar of all the organs that open veins join it to.
import ./network { Network, Organ, Pressure, max_pressure }
import ./parts { Part }
import ./stillness

// The lowest and the highest pressure that the sugar in those organs makes. The users are the
// leaves, roots and fruit, and they're fed if any of them has a grain. The defaults are for bare
// stems.
pub data Supply {
  lowest: Pressure = max_pressure,
  highest: Pressure = 0,
  has_users: Bool = false,
  is_fed: Bool = false,
}

fn Supply.new(organ: Organ, sugar: Size) -> Supply {
  if organ == :joint { return Supply {} }
  (own, is_user) = (organ.osmotic(sugar), organ != :tuber)
  Supply { lowest: own, highest: own, has_users: is_user, is_fed: is_user and sugar > 0 }
}

fn Supply.joined(self, other: Supply) -> Supply {
  Supply {
    lowest: min(@lowest, other.lowest),
    highest: max(@highest, other.highest),
    has_users: @has_users or other.has_users,
    is_fed: @is_fed or other.is_fed,
  }
}

// Whether some organs are richer than others, so that sap has somewhere to go.
pub fn Supply.is_driving(self) -> Bool { @highest > @lowest }

pub fn Supply.is_starved(self) -> Bool { @has_users and not @is_fed }

// `sugar` has the grains that are resting in each node.
pub fn at_each_node(network: Network, sugar: [Size]) -> List<Supply> {
  require sugar.size == network.nodes.size
  claim result.size == sugar.size
  claim every part: Part {
    if stillness.is_bare(network, part) {
      every id, supply in result { not part.has(id) or supply.highest == 0 }
    }
  }

  var supplies = List.filled_by(sugar.size, id => Supply(network.nodes[id].organ, sugar[id]))
  count = network.veins.size

  // The veins are in the order that they grew, so a sweep in and a sweep out reach everywhere,
  // unless the only way is by a graft.
  for sweep in 0..sugar.size {
    var has_spread = false
    for k in 0..count {
      vein = network.veins[if sweep % 2 == 0 { count - 1 - k } else { k }]
      if vein.is_pinched or supplies[vein.from] == supplies[vein.to] { continue }
      supplies[vein.from] = supplies[vein.from].joined(supplies[vein.to])
      supplies[vein.to] = supplies[vein.from]
      has_spread = true
    }

    if not has_spread { break }
  }

  supplies
}
