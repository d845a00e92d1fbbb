// Where one grain of sugar can be, and where it goes in one tick. laws.stet says what it may do.
import ./dice { Luck, luck_range }
import ./laws
import ./network {
  Current, Network, Node, NodeId, VeinId, grain_pressure, max_current, max_veins, renumbered,
}

// A flowing grain is `along` steps from its vein's `from` end. A resting one is loose in the sap of
// an organ or a joint, and a stored one is locked up in a tuber as starch.
pub type Place = flowing(vein: VeinId, along: Size) | resting(node: NodeId) | stored(tuber: NodeId)

// A tuber banks sugar while its own end of its stalk is above one mark, and releases it while both
// ends are below the other.
pub const high_mark = grain_pressure * 15 / 2
pub const low_mark = grain_pressure * 13 / 2

// A tuber that has stored this many grains has no room for more.
pub const tuber_capacity = 800

// Each grain gets one roll of the dice in each tick. These chances are out of `luck_range`.
const banking_chance = 1200
const release_chance = 110
const best_leaving_chance = 1900

// A grain takes this many steps in a tick, in the weakest and the strongest of currents.
const slowest_stride = 45
pub const fastest_stride = 270

// The current that's half as effective as the strongest.
const brisk_current = 150 * grain_pressure

// `stores` has the number of grains that are stored in each node.
pub fn next_place(network: Network, stores: [Size], place: Place, luck: Luck) -> Place {
  proved require laws.exists(network, place) and stores.size == network.nodes.size
  claim laws.is_lawful(network, place, result)
  claim if result is :stored(tuber) and result != place { stores[tuber] < tuber_capacity }

  match place {
    :flowing(vein, along) => drift(network, vein, along)
    :resting(node) => {
      is_banked =
        can_bank(network.nodes[node], stores[node]) and luck >= luck_range - banking_chance
      if is_banked { :stored(node) } else { sweep(network, node, luck) }
    }
    :stored(tuber) => if luck < release_chance and can_release(network, tuber) {
      :resting(tuber)
    } else {
      place
    }
  }
}

// Where a grain is once a vein has been removed. One that was in it runs out at the lower end, or
// at the nearer one if they're level.
pub fn place_without(network: Network, removed: VeinId, place: Place) -> Place {
  require removed < network.veins.size
  proved require laws.exists(network, place)
  proved require if place is :flowing(id, _) and id == removed { not network.veins[id].is_pinched }
  claim laws.is_lawful_cut(network, removed, place, result)

  :flowing(id, along) = place else return place
  if id != removed { return :flowing(renumbered(id, removed), along) }
  (vein, current) = (network.veins[id], network.current(id))
  is_forward = if current == 0 { along * 2 >= vein.length } else { current > 0 }
  :resting(if is_forward { vein.to } else { vein.from })
}

fn can_bank(node: Node, store: Size) -> Bool {
  node.organ == :tuber and node.pressure > high_mark and store < tuber_capacity
}

fn can_release(network: Network, tuber: NodeId) -> Bool {
  require tuber < network.nodes.size

  node = network.nodes[tuber]
  node.pressure < low_mark and node.veins.all(id => {
    stalk = network.veins[id]
    not stalk.is_pinched and network.nodes[stalk.other_end(tuber)].pressure < low_mark
  })
}

// How many steps this current carries a grain in one tick, toward the vein's `to` end.
pub fn stride(current: Current) -> Int {
  claim (result > 0) == (current > 0) and (result < 0) == (current < 0)

  if current == 0 { return 0 }
  steps = slowest_stride + share_of(fastest_stride - slowest_stride, current.abs())
  if current > 0 { steps } else { -steps }
}

// This rises from 0 toward `most` as the current grows.
fn share_of(most: Size, current: Int) -> Int {
  require most <= luck_range and 0 <= current <= max_current * max_veins
  claim 0 <= result <= most

  most * current / (current + brisk_current)
}

fn drift(network: Network, id: VeinId, along: Size) -> Place {
  require along <= network.veins[id].length

  vein = network.veins[id]
  reached = along + stride(network.current(id))
  if reached < 0 { return :resting(vein.from) }
  if reached > vein.length { :resting(vein.to) } else { :flowing(id, reached) }
}

// A resting grain may be swept into a vein. It leaves a joint at once, and leaves an
// organ sooner the more sap is running out of it.
fn sweep(network: Network, id: NodeId, luck: Luck) -> Place {
  require id < network.nodes.size

  node = network.nodes[id]
  outflow = node.veins.sum(vein => network.outflow(id, vein))
  chance = if node.organ == :joint { luck_range } else { share_of(best_leaving_chance, outflow) }
  if luck >= chance { return :resting(id) }

  outlet = pick_outlet(network, id, outflow * luck / chance) else return :resting(id)
  vein = network.veins[outlet]
  :flowing(outlet, if vein.from == id { 0 } else { vein.length })
}

// Each vein holds as many lottery tickets as it carries sap away, so sugar divides as the sap does.
fn pick_outlet(network: Network, node: NodeId, ticket: Int) -> VeinId? {
  require ticket >= 0
  require node < network.nodes.size
  claim if result is some(vein) { network.outflow(node, vein) > 0 }

  var tickets_passed = 0
  for vein in network.nodes[node].veins {
    tickets_passed += network.outflow(node, vein)
    if ticket < tickets_passed { return vein }
  }

  none
}
