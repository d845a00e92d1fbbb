// The vine as it lies in the sinkhole: its network, with a place for each node and each vein.
import shading { Vec2, mix, vec2 }
import ../rules/moves
import ../rules/network { Network, NodeId, Organ, Vein, VeinId, max_bore, max_veins }
import ./curve { Curve }
import ./plan { Tint }

// A grain takes this many steps to cover one unit of the world.
pub const steps_per_unit = 1000

// An organ starts `at` the end of its stalk, and reaches `size` further along `heading`. A joint's
// size is the radius of its stem. Only a leaf's tint matters.
pub data Site { at: Vec2, heading: Vec2, size: F32, tint: Tint = :lime }

pub fn Site.center(self) -> Vec2 { @at + @heading * (@size / 2) }

pub data Stem { curve: Curve, start_radius: F32, end_radius: F32, is_graft: Bool = false }

pub fn Stem.radius(self, t: F32) -> F32 { mix(@start_radius, @end_radius, t) }

// Where its clip sits.
pub fn Stem.middle(self) -> Vec2 { @curve.at(0.5) }

// Roughly how much room there is between a point and the stem, taken as an even tube at rest. It's
// negative inside. For the stem as it's drawn, see `gap_to` in draw/stems.stet.
pub fn Stem.clearance(self, point: Vec2) -> F32 { @curve.nearest_to(point).distance - @radius(0.5) }

pub fn Stem.beside(self, t: F32, off_center: F32) -> Vec2 {
  @curve.at(t) + @curve.heading(t).perpendicular() * off_center
}

// Each node but the crown has a vein that it sprouted by, and this leaves room for the grafts.
pub const max_nodes = max_veins - most_grafts

pub type Vine {
  pub readonly network: Network,
  pub readonly sites: List<Site>,
  pub readonly stems: List<Stem> = [],
}
  // There's a site for each node, and a stem for each vein.
  claim @sites.size == @network.nodes.size and @stems.size == @network.veins.size
  claim @network.has(0, :joint)
  claim every vein in @network.veins { @network.has(vein.from, :joint) }
  // Only a bare crown has no vein. An organ has just one, so a tuber has one to call its own.
  claim every node in @network.nodes { node.veins.size > 0 or @sites.size == 1 }
  claim every node in @network.nodes { node.organ == :joint or node.veins.size == 1 }
  // A graft only joins joints, and no node hangs by one, so cutting it leaves each node a vein.
  claim every id, stem in @stems {
    not stem.is_graft or @network.has(@network.veins[id].to, :joint)
  }
  claim every node in @network.nodes { node.veins.size == 0 or not @stems[node.veins[0]].is_graft }
  claim @stems.count(stem => stem.is_graft) <= 12
  claim @stems.size - @stems.count(stem => stem.is_graft) + 1 == @sites.size <= max_nodes

// A vine that's only a single joint so far.
pub fn Vine.new(crown: Site) -> Vine {
  claim result.sites.size == 1 and result.stems.is_empty()

  var network = Network()
  _ = network.add_node(:joint)
  Vine { network, sites: [crown] }
}

pub fn Vine.sprout(edit self, parent: NodeId, stem: Stem, organ: Organ, site: Site) -> NodeId {
  require @network.has(parent, :joint) and not stem.is_graft and @sites.size < max_nodes
  claim result == old @sites.size and @network.has(result, organ)
  claim @sites.size == old @sites.size + 1 and @stems.size == old @stems.size + 1
  claim @network.keeps_nodes(old @network)

  id = @network.add_node(organ)
  @sites.push(site)
  @network.add_vein(stem.vein(parent, id))
  @stems.push(stem)
  id
}

// A thick stem carries far more sap than a thin one.
fn Stem.vein(self, from: NodeId, to: NodeId) -> Vein {
  require from != to
  claim result.from == from and result.to == to and not result.is_pinched

  length = (@curve.length() * steps_per_unit).to_int_clamped(1, 1_000_000)
  bore = (@end_radius.powi(3) * 500).to_int_clamped(1, max_bore)
  Vein { from, to, length, bore }
}

pub fn Vine.toggle_pinch(edit self, id: VeinId) {
  require id < @network.veins.size
  claim @is_toggled(old self, id)

  @network.toggle_pinch(id)
}

// Whether nothing differs but that one stem has been pinched, or let go.
pub spec fn Vine.is_toggled(self, earlier: Vine, id: VeinId) -> Bool {
  @network.is_toggled(earlier.network, id)
    and identical(@sites, earlier.sites)
    and identical(@stems, earlier.stems)
}

pub const most_grafts = 12
const graft_radius: F32 = 0.72

pub type GraftRefusal = already_joined | too_many

pub fn Vine.graft_refusal(self, from: NodeId, to: NodeId) -> GraftRefusal? {
  claim (result is none) == @can_graft(from, to)

  if @stems.count(stem => stem.is_graft) >= most_grafts { return :too_many }
  if from == to or @network.veins.any(vein => vein.joins(from, to)) {
    :already_joined
  } else {
    none
  }
}

spec fn Vine.can_graft(self, from: NodeId, to: NodeId) -> Bool {
  from != to and @stems.count(stem => stem.is_graft) < 12 and every vein in @network.veins {
    (vein.from, vein.to) != (from, to) and (vein.from, vein.to) != (to, from)
  }
}

// Whether nothing differs but that a new, open graft joins these two, if the vine could take it.
pub spec fn Vine.is_grafted(self, earlier: Vine, from: NodeId, to: NodeId) -> Bool {
  if not earlier.can_graft(from, to) { return identical(self, earlier) }
  id = earlier.stems.size
  if @stems.size != id + 1 { return false }
  graft = @network.veins[id]
  (graft.from, graft.to) == (from, to)
    and not graft.is_pinched
    and @stems[id].is_graft
    and @network.veins[..id] == earlier.network.veins
    and @network.keeps_nodes(earlier.network)
    and identical(@stems[..id], earlier.stems)
    and identical(@sites, earlier.sites)
}

// Joins two joints by a new stem, unless there's a reason to refuse. Returns whether it took.
pub fn Vine.graft(edit self, from: NodeId, to: NodeId) -> Bool {
  require @network.has(from, :joint) and @network.has(to, :joint)
  claim @is_grafted(old self, from, to)
  claim result == old @can_graft(from, to)

  if @graft_refusal(from, to) is not none { return false }
  stem = Stem.graft(@sites[from].at, @sites[to].at)
  @network.add_vein(stem.vein(from, to))
  @stems.push(stem)
  true
}

// Whether nothing differs but that one stem has gone.
pub spec fn Vine.is_cut(self, earlier: Vine, id: VeinId) -> Bool {
  @network.is_without(earlier.network, id)
    and identical(@stems[..], earlier.stems[..id] + earlier.stems[id + 1..])
    and identical(@sites, earlier.sites)
}

pub fn Vine.cut(edit self, graft: VeinId) {
  require graft < @stems.size and @stems[graft].is_graft
  claim @is_cut(old self, graft)

  prove every node in @network.nodes { node.veins.size == 0 or node.veins[0] != graft }
  @network.remove_vein(graft)
  _ = @stems.remove(graft)
}

// A graft bows upward, which sets it apart from the stems that it crosses.
pub fn Stem.graft(start: Vec2, end: Vec2) -> Stem {
  straight = (end - start).normalize_or_zero()
  lift = vec2(0, -0.45)
  curve = Curve.between(start, straight + lift, end, straight - lift)
  Stem { curve, start_radius: graft_radius, end_radius: graft_radius, is_graft: true }
}

pub fn Vine.settle(edit self, sugar: [Size]) {
  require sugar.size == @sites.size

  @network.settle(sugar)
}

// How fast grains move in a vein, from -1 to 1. Veins point away from the crown of the vine.
pub fn Vine.flow(self, id: VeinId) -> F32 {
  require id < @network.veins.size

  F32(moves.stride(@network.current(id))) / moves.fastest_stride
}

pub fn Vine.organ(self, id: NodeId) -> Organ {
  require id < @network.nodes.size

  @network.nodes[id].organ
}

pub fn Vine.all(self, organ: Organ) -> List<NodeId> {
  claim every id in result { @network.has(id, organ) }
  claim every id, node in @network.nodes { node.organ != organ or result.has(id) }

  var found = List<NodeId>()
  for id, node in @network.nodes {
    if node.organ == organ { found.push(id) }
  }

  found
}

// The first vein that reached a node. An organ has no other.
pub fn Vine.stalk(self, id: NodeId) -> VeinId {
  require id < @sites.size and @sites.size > 1

  @network.nodes[id].veins[0]
}

pub fn Vine.nearest_joint(self, point: Vec2) -> NodeId {
  claim @network.has(result, :joint)
  claim never panics

  @all(:joint).min_by(id => @distance(id, point)) else panic("the crown is a joint")
}

// The nearer of a stem's own joints. An organ's stalk has only one.
pub fn Vine.joint_of(self, id: VeinId, point: Vec2) -> NodeId {
  require id < @stems.size

  vein = @network.veins[id]
  is_past_middle = @distance(vein.to, point) < @distance(vein.from, point)
  if is_past_middle and @organ(vein.to) == :joint { vein.to } else { vein.from }
}

pub fn Vine.distance(self, id: NodeId, point: Vec2) -> F32 {
  require id < @sites.size

  (@sites[id].at - point).length()
}
