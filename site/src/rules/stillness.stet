// Sap comes to rest in bare stems that are pinched off, whatever loops they make. Only proofs use
// this. `is_inside` says which nodes are in that part of the vine.
import ./network { Network, NodeId, Pressure, Vein, max_pressure }

// Whether the part is ringed by pinches, and has no leaf, root, fruit or tuber.
pub spec fn is_bare(network: Network, is_inside: [Bool]) -> Bool {
  is_inside.size == network.nodes.size
    and (every vein in network.veins {
      vein.is_pinched or is_inside[vein.from] == is_inside[vein.to]
    })
    and every id, node in network.nodes { not is_inside[id] or node.organ == :joint }
}

// Whether any sap that runs in the part comes from a pressure of `top` or less.
pub spec fn is_still_above(network: Network, is_inside: [Bool], top: Int) -> Bool {
  every vein in network.veins {
    (start, end) = (network.nodes[vein.from].pressure, network.nodes[vein.to].pressure)
    vein.is_pinched or not is_inside[vein.from] or start == end or (start <= top and end <= top)
  }
}

// What a tick does to a node there. One that's above `top` stays as it is. No other gets up to
// `top`, or stays there while sap runs out of it.
pub spec fn ebbs(before: Network, id: NodeId, after: Int, top: Int) -> Bool {
  node = before.nodes[id]
  if node.pressure > top { return after == node.pressure }
  after < top
    or (after == top and node.pressure == top and every k in node.veins {
      before.veins[k].is_pinched or before.nodes[before.veins[k].other_end(id)].pressure == top
    })
}

// Ticks until no sap runs in the part, which always happens.
pub fn comes_to_rest(edit network: Network, is_inside: [Bool], sugar: [Size]) {
  proved require is_bare(network, is_inside) and sugar.size == network.nodes.size
  claim terminates
  claim every id, vein in network.veins { not is_inside[vein.from] or network.current(id) == 0 }

  for top in reverse 1..=max_pressure {
    invariant is_bare(network, is_inside) and is_still_above(network, is_inside, top)

    while network.veins.any(vein => is_inside[vein.from] and runs_from(network, vein, top)) {
      decreases count_at(network, is_inside, top)
      invariant is_bare(network, is_inside) and is_still_above(network, is_inside, top)

      spec before = network
      prove any id in 0..sugar.size {
        is_inside[id] and before.nodes[id].pressure == top and not ebbs(before, id, top, top)
      }

      network.settle(sugar)
      prove every id in 0..sugar.size {
        not is_inside[id] or ebbs(before, id, network.nodes[id].pressure, top)
      }

      prove count_at(network, is_inside, top) < count_at(before, is_inside, top)
    }
  }
}

fn runs_from(network: Network, vein: Vein, top: Int) -> Bool {
  require vein.from < network.nodes.size and vein.to < network.nodes.size

  (start, end) = (network.nodes[vein.from].pressure, network.nodes[vein.to].pressure)
  not vein.is_pinched and start != end and max(start, end) == top
}

spec fn count_at(network: Network, is_inside: [Bool], pressure: Int) -> Int {
  range_list(0, is_inside.size)
    .count(id => is_inside[id] and network.nodes[id].pressure == pressure)
}
