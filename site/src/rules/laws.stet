// The laws that every move of every grain obeys, in the words of SPEC.md. Only claims use these,
// and they share no code with moves.stet, which is proved to keep them.
import ./moves { Place, low_mark }
import ./network { Network }

pub spec fn is_lawful(network: Network, before: Place, after: Place) -> Bool {
  before == after
    or (goes_downhill(network, before, after)
      and avoids_pinches(network, before, after)
      and minds_the_store(network, before, after))
}

// No grain moves toward higher pressure, and none jumps: it keeps to one vein and that vein's ends,
// or else goes in or out of the store where it is.
spec fn goes_downhill(network: Network, before: Place, after: Place) -> Bool {
  match (before, after) {
    (:flowing(id, start), :flowing(same, end)) =>
      id == same and (if end > start { falls(network, id) } else { rises(network, id) })
    (:flowing(id, _), :resting(node)) => (node == network.veins[id].to and falls(network, id))
      or (node == network.veins[id].from and rises(network, id))
    (:resting(node), :flowing(id, along)) => {
      vein = network.veins[id]
      (node == vein.from and along == 0 and falls(network, id))
        or (node == vein.to and along == vein.length and rises(network, id))
    }
    (:resting(node), :stored(tuber)) | (:stored(tuber), :resting(node)) => node == tuber
    else => false
  }
}

// Whether the pressure falls along a vein, from its `from` end to its `to` end.
spec fn falls(network: Network, id: Int) -> Bool {
  vein = network.veins[id]
  network.nodes[vein.to].pressure < network.nodes[vein.from].pressure
}

spec fn rises(network: Network, id: Int) -> Bool {
  vein = network.veins[id]
  network.nodes[vein.to].pressure > network.nodes[vein.from].pressure
}

// No grain moves into a pinched stem, along it or out of it.
spec fn avoids_pinches(network: Network, before: Place, after: Place) -> Bool {
  not is_in_pinch(network, before) and not is_in_pinch(network, after)
}

spec fn is_in_pinch(network: Network, place: Place) -> Bool {
  place is :flowing(id, _) and network.veins[id].is_pinched
}

// A tuber releases its store only when its own vein runs low. Only a tuber stores sugar, and it
// never takes any from a vein that's running low.
spec fn minds_the_store(network: Network, before: Place, after: Place) -> Bool {
  match (before, after) {
    (:stored(tuber), _) => network.nodes[tuber].pressure < low_mark
    (_, :stored(tuber)) =>
      network.nodes[tuber].organ == :tuber and network.nodes[tuber].pressure >= low_mark
    else => true
  }
}
