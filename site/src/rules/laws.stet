// The laws that every move of every grain obeys, in the words of SPEC.md. Only claims use these,
// and they share no function or limit with moves.stet, which is proved to keep them.
import ./moves { Place }
import ./network { Network, Organ, VeinId, grain_pressure }
import ./parts { Part, is_ringed }
import ./passings { Passing }

pub spec fn is_lawful(network: Network, before: Place, after: Place) -> Bool {
  if not exists(network, before) or not exists(network, after) { return false }
  if before == after { return not is_in_current(network, before) }
  goes_downhill(network, before, after)
    and avoids_pinches(network, before, after)
    and minds_the_store(network, before, after)
}

// No grain moves toward higher pressure, and none jumps: it keeps to one vein and that vein's ends,
// or else goes in or out of the store where it is.
spec fn goes_downhill(network: Network, before: Place, after: Place) -> Bool {
  match (before, after) {
    (:flowing(id, start), :flowing(same, end)) =>
      id == same and (if end > start { falls(network, id) } else { rises(network, id) })
    (:flowing(id, _), :resting(node)) => (node == network.veins[id].to and falls(network, id))
      or (node == network.veins[id].from and rises(network, id))
    (:resting(node), :flowing(id, along)) => {
      vein = network.veins[id]
      (node == vein.from and along == 0 and falls(network, id))
        or (node == vein.to and along == vein.length and rises(network, id))
    }
    (:resting(node), :stored(tuber)) | (:stored(tuber), :resting(node)) => node == tuber
    else => false
  }
}

// Whether the pressure falls along a vein, from its `from` end to its `to` end.
spec fn falls(network: Network, id: Int) -> Bool {
  vein = network.veins[id]
  network.nodes[vein.to].pressure < network.nodes[vein.from].pressure
}

spec fn rises(network: Network, id: Int) -> Bool {
  vein = network.veins[id]
  network.nodes[vein.to].pressure > network.nodes[vein.from].pressure
}

// Standing still would obey all the other laws, so a grain that's in a current may not.
spec fn is_in_current(network: Network, place: Place) -> Bool {
  :flowing(id, _) = place else return false
  not is_in_pinch(network, place) and (falls(network, id) or rises(network, id))
}

// No grain moves into a pinched stem, along it or out of it.
spec fn avoids_pinches(network: Network, before: Place, after: Place) -> Bool {
  not is_in_pinch(network, before) and not is_in_pinch(network, after)
}

spec fn is_in_pinch(network: Network, place: Place) -> Bool {
  place is :flowing(id, _) and network.veins[id].is_pinched
}

// A tuber releases its store only when its own vein runs low. Only a tuber stores sugar, and it
// never takes any while its own end of that vein is low.
spec fn minds_the_store(network: Network, before: Place, after: Place) -> Bool {
  match (before, after) {
    (:stored(tuber), _) => runs_low(network, tuber)
    (_, :stored(tuber)) => network.nodes[tuber].organ == :tuber and not is_low(network, tuber)
    else => true
  }
}

// Whether a tuber's stalk is open, and low at both ends.
pub spec fn runs_low(network: Network, tuber: Int) -> Bool {
  is_low(network, tuber) and every vein in network.veins {
    if vein.from == tuber or vein.to == tuber {
      not vein.is_pinched and is_low(network, vein.from) and is_low(network, vein.to)
    }
  }
}

// Whether a node has less pressure than six and a half grains give a leaf.
spec fn is_low(network: Network, node: Int) -> Bool {
  network.nodes[node].pressure * 2 < grain_pressure * 13
}

// What the laws mean for someone who rings part of the vine with pinches: no sugar gets in or out.
pub proof fn pinches_seal_off(network: Network, part: Part, before: Place, after: Place) {
  require is_ringed(network, part)
  require is_lawful(network, before, after)
  claim part.has(node_of(network, before)) == part.has(node_of(network, after))
}

// What a cut may do to a grain. One that's in the cut vein makes a lawful move to an end of it, or
// goes to the nearer end if they're level and it isn't pinched. Any other stays where it is, though
// the veins after that one each move down by one.
pub spec fn is_lawful_cut(network: Network, cut: Int, before: Place, after: Place) -> Bool {
  :flowing(id, along) = before else return after == before
  if id != cut {
    return after is :flowing(same, at)
      and at == along
      and same == if id < cut { id } else { id - 1 }
  }

  :resting(node) = after else return false
  if falls(network, id) or rises(network, id) { return is_lawful(network, before, after) }
  vein = network.veins[id]
  not vein.is_pinched and node == if along * 2 < vein.length { vein.from } else { vein.to }
}

// So a cut can't let sugar in or out of a ring of pinches either, even if the cut vein is in it.
pub proof fn cuts_break_no_seal(
  network: Network,
  cut: VeinId,
  remaining: Network,
  part: Part,
  before: Place,
  after: Place,
) {
  require is_ringed(network, part)
  require remaining.is_without(network, cut) and exists(network, before)
  require is_lawful_cut(network, cut, before, after)
  claim part.has(node_of(network, before)) == part.has(node_of(remaining, after))
}

// Whether a part of the vine is ringed by pinches, and has no organ whose sugar could take a
// pressure outside these limits.
pub spec fn is_cut_off(network: Network, part: Part, sugar: [Size], low: Int, high: Int) -> Bool {
  sugar.size == network.nodes.size
    and is_ringed(network, part)
    and every id, node in network.nodes {
      not part.has(id) or presses_within(node.organ, sugar[id], low, high)
    }
}

// Grains that are waiting at a joint make no pressure, however many there are.
pub spec fn presses_within(organ: Organ, sugar: Size, low: Int, high: Int) -> Bool {
  organ == :joint or low <= min(sugar, 40 * organ.volume) * grain_pressure / organ.volume <= high
}

pub spec fn is_within(network: Network, part: Part, low: Int, high: Int) -> Bool {
  every id, node in network.nodes { not part.has(id) or low <= node.pressure <= high }
}

// Whether a move takes a grain from one side of a vein's middle to the other, and that way.
pub spec fn passes(network: Network, before: Place, after: Place, passing: Passing) -> Bool {
  id = passing.vein
  if id >= network.veins.size { return false }
  if before is not :flowing(_, _) and after is not :flowing(_, _) { return false }
  match passing.way {
    :toward_tips => is_base_side(network, id, before) and is_tip_side(network, id, after)
    :toward_base => is_tip_side(network, id, before) and is_base_side(network, id, after)
  }
}

spec fn is_base_side(network: Network, id: Int, place: Place) -> Bool {
  place == :resting(network.veins[id].from)
    or (place is :flowing(vein, along) and vein == id and along * 2 < network.veins[id].length)
}

// Exactly at the middle is the tip side.
spec fn is_tip_side(network: Network, id: Int, place: Place) -> Bool {
  place == :resting(network.veins[id].to)
    or (place is :flowing(vein, along) and vein == id and along * 2 >= network.veins[id].length)
}

// A place is between the ends of a vein, in a node, or in the store of a tuber.
pub spec fn exists(network: Network, place: Place) -> Bool {
  match place {
    :flowing(id, along) => id < network.veins.size and along <= network.veins[id].length
    :resting(node) => node < network.nodes.size
    :stored(node) => node < network.nodes.size and network.nodes[node].organ == :tuber
  }
}

spec fn node_of(network: Network, place: Place) -> Int {
  match place {
    :flowing(id, _) => network.veins[id].from
    :resting(node) | :stored(node) => node
  }
}
