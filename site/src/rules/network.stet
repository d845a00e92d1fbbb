// The vine's plumbing: nodes that have a pressure, and the veins that join them. It's all in whole
// numbers, and knows nothing of where things are in the picture. pressure.stet works out the
// pressures.
import ./laws
import ./parts { Part }
import ./stillness
import ./supply { Supply }

part pressure

// The pressure that one grain of sugar builds up in an organ whose volume is 1.
pub const grain_pressure = 10_000

// A leaf that holds this many grains is at the highest pressure there is.
pub const full_leaf = 40
pub const max_pressure = full_leaf * grain_pressure

// These are far more than the vine needs, and keep the sums of currents from overflowing.
pub const max_veins = 10_000
pub const max_bore = 10_000

pub type Pressure = Int where 0 <= it <= max_pressure
pub type NodeId = Size
pub type VeinId = Size

// Sugar draws water into an organ, and the water leaves as the sugar does. `push` says how hard an
// organ that's rich in sugar raises its pressure, and `pull` how hard a poor one lowers it, which
// botanists call its sink strength. A joint only passes pressure on.
pub table Organ | volume: Size | push: Size | pull: Size {
  joint         | 1            | 0          | 0
  leaf          | 1            | 200        | 1
  root          | 1            | 20         | 2
  fruit         | 1            | 20         | 7
  tuber         | 5            | 300        | 200
}

// The pressure that this many resting grains make in an organ.
pub fn Organ.osmotic(self, sugar: Size) -> Pressure {
  min(sugar, full_leaf * @volume) * grain_pressure / @volume
}

// `veins` are those that meet here.
pub data Node { organ: Organ, pressure: Pressure = 0, veins: List<VeinId> = [] }

// A vein is `length` steps long. The wider its bore, the more sap the same pressure drives through.
pub data Vein { from: NodeId, to: NodeId, length: Size, bore: Size, is_pinched: Bool = false }
  where from != to and length > 0 and 0 < bore <= max_bore

pub fn Vein.other_end(self, node: NodeId) -> NodeId {
  if node == @from { @to } else { @from }
}

pub fn Vein.joins(self, a: NodeId, b: NodeId) -> Bool {
  (@from == a and @to == b) or (@from == b and @to == a)
}

pub type Network { pub readonly nodes: List<Node>, pub readonly veins: List<Vein> }
  claim every vein in @veins { vein.from < @nodes.size and vein.to < @nodes.size }
  // A node lists only the veins that meet there, lists them all, and lists none twice.
  claim every id, node in @nodes {
    every k in node.veins {
      k < @veins.size and (@veins[k].from == id or @veins[k].to == id)
    }
  }
  claim every k, vein in @veins {
    @nodes[vein.from].veins.has(k) and @nodes[vein.to].veins.has(k)
  }
  claim every node in @nodes {
    every k in 1..node.veins.size { node.veins[k - 1] < node.veins[k] }
  }
  claim @veins.size <= max_veins and every node in @nodes { node.veins.size <= @veins.size }

// Whether each of the earlier nodes is still the same organ, at the same pressure.
pub spec fn Network.keeps_nodes(self, earlier: Network) -> Bool {
  @nodes.size >= earlier.nodes.size and every id, node in earlier.nodes {
    @nodes[id].organ == node.organ and @nodes[id].pressure == node.pressure
  }
}

// Whether nothing differs but the pressures.
pub spec fn Network.has_plumbing_of(self, other: Network) -> Bool {
  @veins == other.veins and @nodes.size == other.nodes.size and every id, node in other.nodes {
    @nodes[id].organ == node.organ and @nodes[id].veins == node.veins
  }
}

// Whether nothing differs but that one vein has been pinched, or let go.
pub spec fn Network.is_toggled(self, earlier: Network, id: VeinId) -> Bool {
  @nodes == earlier.nodes and @veins.size == earlier.veins.size and every k, vein in earlier.veins {
    @veins[k] == Vein { ..vein, is_pinched: vein.is_pinched != (k == id) }
  }
}

// Whether nothing differs but that one vein has gone. The rest keep their order and their pinches.
pub spec fn Network.is_without(self, earlier: Network, id: VeinId) -> Bool {
  id < earlier.veins.size
    and @veins == earlier.veins[..id] + earlier.veins[id + 1..]
    and @nodes.size == earlier.nodes.size
    and @keeps_nodes(earlier)
}

pub fn Network.new() -> Network { Network { nodes: [], veins: [] } }

// Whether there's such a node, and it's this kind of organ.
pub fn Network.has(self, id: NodeId, organ: Organ) -> Bool {
  id < @nodes.size and @nodes[id].organ == organ
}

pub fn Network.add_node(edit self, organ: Organ) -> NodeId {
  claim result == old @nodes.size and @nodes == old @nodes + [Node { organ }]
  claim @veins == old @veins

  @nodes.push(Node { organ })
  @nodes.size - 1
}

pub fn Network.add_vein(edit self, vein: Vein) {
  require vein.from < @nodes.size and vein.to < @nodes.size
  require @veins.size < max_veins
  claim @veins == old @veins + [vein]
  claim @nodes.size == old @nodes.size and @keeps_nodes(old self)

  @nodes[vein.from].veins.push(@veins.size)
  @nodes[vein.to].veins.push(@veins.size)
  @veins.push(vein)
}

// The later veins each move down by one, so whatever names a vein has to be `renumbered` too.
pub fn Network.remove_vein(edit self, id: VeinId) {
  require id < @veins.size
  claim @is_without(old self, id)
  claim every n, node in old @nodes {
    node.veins.size == 0
      or node.veins[0] == id
      or @nodes[n].veins.first() == renumbered(node.veins[0], id)
  }

  _ = @veins.remove(id)
  for edit node in @nodes { node.veins = ids_without(node.veins, id) }
}

fn ids_without(ids: [VeinId], removed: VeinId) -> List<VeinId> {
  proved require every k in 1..ids.size { ids[k - 1] < ids[k] }
  claim every k in 1..result.size { result[k - 1] < result[k] }
  claim every id in ids { id == removed or result.has(renumbered(id, removed)) }
  claim every kept in result {
    any id in ids { id != removed and kept == renumbered(id, removed) }
  }

  ids.filter(id => id != removed).map(id => renumbered(id, removed))
}

// The id that a vein has once another has been removed.
pub fn renumbered(id: VeinId, removed: VeinId) -> VeinId {
  if id > removed { id - 1 } else { id }
}

// Pinches an open vein, or lets go of a pinched one.
pub fn Network.toggle_pinch(edit self, id: VeinId) {
  require id < @veins.size
  claim @is_toggled(old self, id)

  @veins[id].is_pinched = not @veins[id].is_pinched
}

pub const max_current = max_pressure * max_bore
pub type Current = Int where -max_current <= it <= max_current

// How much sap runs through a vein. It's negative if the sap runs backward, from `to` to `from`.
pub fn Network.current(self, id: VeinId) -> Current {
  require id < @veins.size

  vein = @veins[id]
  if vein.is_pinched { return 0 }
  (@nodes[vein.from].pressure - @nodes[vein.to].pressure) * vein.bore
}

// How much sap leaves a node by this vein, which is 0 if the vein is bringing sap in.
pub fn Network.outflow(self, node: NodeId, id: VeinId) -> Current {
  require id < @veins.size

  if node == @veins[id].from { return max(@current(id), 0) }
  if node == @veins[id].to { max(-@current(id), 0) } else { 0 }
}
