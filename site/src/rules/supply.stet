// What drives the sap in each part of the vine. A part is all that's joined by open veins.
import ./network { Network, Organ, Pressure, max_pressure }
import ./rest

// The lowest and the highest pressure that the sugar in a part's organs makes. The defaults are for
// bare stems.
pub data Supply { lowest: Pressure = max_pressure, highest: Pressure = 0 }

fn Supply.new(organ: Organ, sugar: Size) -> Supply {
  if organ == :joint { return Supply {} }
  own = organ.osmotic(sugar)
  Supply { lowest: own, highest: own }
}

fn Supply.joined(self, other: Supply) -> Supply {
  Supply { lowest: min(@lowest, other.lowest), highest: max(@highest, other.highest) }
}

// Whether some organs are richer than others, so that sap has somewhere to go.
pub fn Supply.is_driving(self) -> Bool { @highest > @lowest }

// The supply of the part that each node is in. `sugar` has the grains that are resting in each.
pub fn of_parts(network: Network, sugar: [Size]) -> List<Supply> {
  require sugar.size == network.nodes.size
  claim result.size == sugar.size
  claim every is_inside: List<Bool> {
    if rest.is_bare(network, is_inside) {
      every id, part in result { not is_inside[id] or part.highest == 0 }
    }
  }

  var supplies = List.filled_by(sugar.size, id => Supply(network.nodes[id].organ, sugar[id]))
  count = network.veins.size

  // The veins are in the order that they grew, so a sweep in and a sweep out reach everywhere,
  // unless the only way is by a graft.
  for sweep in 0..sugar.size {
    var has_spread = false
    for k in 0..count {
      vein = network.veins[if sweep % 2 == 0 { count - 1 - k } else { k }]
      if vein.is_pinched or supplies[vein.from] == supplies[vein.to] { continue }
      supplies[vein.from] = supplies[vein.from].joined(supplies[vein.to])
      supplies[vein.to] = supplies[vein.from]
      has_spread = true
    }

    if not has_spread { break }
  }

  supplies
}
