// Sap comes to rest in bare stems that are pinched off, whatever loops they make. Only proofs use
// this.
import ./network { Network, NodeId, Vein, max_pressure }
import ./parts { Part, is_ringed }

// Whether the part is ringed by pinches, and has no leaf, root, fruit or tuber.
pub spec fn is_bare(network: Network, part: Part) -> Bool {
  is_ringed(network, part)
    and every id, node in network.nodes { not part.has(id) or node.organ == :joint }
}

// Whether any sap that runs in the part comes from a pressure of `top` or less.
pub spec fn is_still_above(network: Network, part: Part, top: Int) -> Bool {
  every vein in network.veins {
    (start, end) = (network.nodes[vein.from].pressure, network.nodes[vein.to].pressure)
    vein.is_pinched or not part.has(vein.from) or start == end or (start <= top and end <= top)
  }
}

// What a tick does to a node there. One that's above `top` stays as it is. No other gets up to
// `top`, or stays there while sap runs out of it.
pub spec fn ebbs(before: Network, id: NodeId, after: Int, top: Int) -> Bool {
  node = before.nodes[id]
  if node.pressure > top { return after == node.pressure }
  after < top
    or (after == top and node.pressure == top and every k in node.veins {
      before.veins[k].is_pinched or before.nodes[before.veins[k].other_end(id)].pressure == top
    })
}

// Ticks until no sap runs in the part, which always happens.
pub fn comes_to_rest(edit network: Network, part: Part, sugar: [Size]) {
  proved require is_bare(network, part) and sugar.size == network.nodes.size
  claim terminates
  claim every id, vein in network.veins { not part.has(vein.from) or network.current(id) == 0 }

  for top in reverse 1..=max_pressure {
    invariant is_bare(network, part) and is_still_above(network, part, top)

    while network.veins.any(vein => part.has(vein.from) and runs_from(network, vein, top)) {
      decreases count_at(network, part, top)
      invariant is_bare(network, part) and is_still_above(network, part, top)

      spec before = network
      prove any id in 0..sugar.size {
        part.has(id) and before.nodes[id].pressure == top and not ebbs(before, id, top, top)
      }

      network.settle(sugar)
      prove every id in 0..sugar.size {
        not part.has(id) or ebbs(before, id, network.nodes[id].pressure, top)
      }

      prove count_at(network, part, top) < count_at(before, part, top)
    }
  }
}

fn runs_from(network: Network, vein: Vein, top: Int) -> Bool {
  require vein.from < network.nodes.size and vein.to < network.nodes.size

  (start, end) = (network.nodes[vein.from].pressure, network.nodes[vein.to].pressure)
  not vein.is_pinched and start != end and max(start, end) == top
}

spec fn count_at(network: Network, part: Part, pressure: Int) -> Int {
  range_list(0, network.nodes.size)
    .count(id => part.has(id) and network.nodes[id].pressure == pressure)
}
