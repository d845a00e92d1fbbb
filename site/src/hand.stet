// Reads the pointer's gestures. A click on a stem pinches it, a drag from a stem grafts it to
// another, and a drag from anywhere else moves the beam.
import shading { Vec2 }
import ./plant/curve { distance_to_line }
import ./plant/plant { Plant }
import ./plant/vine { Site, Stem, Vine }
import ./rules/network { NodeId, Organ, VeinId }

// `reach` is how far the pointer may be off and still count, which is more for a finger.
pub data Touch { at: Vec2, reach: F32 }

pub type Target = air | stem(VeinId) | organ(NodeId)

pub type Grip =
  | open
  | pressing(start: Vec2)
  | on_beam(aim: Vec2)
  | grafting(from: NodeId, to: NodeId?, loose_end: Vec2)

// What a finished gesture asks for.
pub type Deed = pinch(VeinId) | graft(from: NodeId, to: NodeId)

// `at` is where the pointer last was.
pub type Hand { pub readonly target: Target = :air, pub readonly grip: Grip = :open, pub readonly at: Vec2 = Vec2.zero() }

pub fn Hand.new() -> Hand { Hand {} }

// Whether the vine has whatever the hand is on. A graft is only ever held between joints.
pub spec fn Hand.is_on(self, vine: Vine) -> Bool { @target.is_on(vine) and @grip.is_on(vine) }

pub spec fn Target.is_on(self, vine: Vine) -> Bool {
  match self {
    :air => true
    :stem(id) => id < vine.stems.size
    :organ(id) => id < vine.sites.size
  }
}

pub spec fn Grip.is_on(self, vine: Vine) -> Bool {
  :grafting(from, to, _) = self else return true
  vine.network.has(from, :joint) and vine.network.has(to else from, :joint)
}

pub fn Hand.press(edit self, touch: Touch, plant: Plant) {
  self = Hand { target: target_of(touch, plant), grip: :pressing(touch.at), at: touch.at }
}

pub fn Hand.move(edit self, touch: Touch, plant: Plant) {
  proved require @is_on(plant.vine)

  // A graft runs from the stem that was pressed to the stem that the pointer is on.
  claim if (old @grip, old @target, @grip) is (:pressing(_), :stem(id), :grafting(from, _, _)) {
    plant.vine.network.nodes[from].veins.has(id)
  }

  claim if (target_of(touch, plant), @grip) is (:stem(id), :grafting(from, to, _)) {
    plant.vine.network.nodes[to else from].veins.has(id)
  }

  @at = touch.at
  match @grip {
    :open => @target = target_of(touch, plant)
    :pressing(start) if (touch.at - start).length() < touch.reach => {}
    :pressing(start) => {
      @grip = if @target is :stem(id) {
        reach_from(plant.vine.joint_of(id, start), touch, plant)
      } else {
        :on_beam(touch.at)
      }

      @target = :air
    }
    :on_beam(_) => @grip = :on_beam(touch.at)
    :grafting(from, _, _) => @grip = reach_from(from, touch, plant)
  }
}

pub fn Hand.release(edit self) -> Deed? {
  match (replace(edit @grip, :open), @target) {
    (:pressing(_), :stem(vein)) => :pinch(vein)
    (:grafting(from, some(to), _), _) => :graft(from, to)
    else => none
  }
}

// A graft's end that isn't on any stem still snaps to a joint that's this near.
const snap_distance: F32 = 2.7

fn reach_from(from: NodeId, touch: Touch, plant: Plant) -> Grip {
  if joint_for(touch, plant) is some(joint) and joint != from {
    :grafting(from, joint, plant.vine.sites[joint].at)
  } else {
    :grafting(from, none, touch.at)
  }
}

fn joint_for(touch: Touch, plant: Plant) -> NodeId? {
  if target_of(touch, plant) is :stem(id) { return plant.vine.joint_of(id, touch.at) }
  joint = plant.vine.nearest_joint(touch.at)
  if plant.vine.distance(joint, touch.at) < snap_distance + touch.reach { joint } else { none }
}

// A stem's middle belongs to it, whatever graft or clip lies over it, so that it can always be
// pinched. Fruit and tubers keep their clicks.
pub fn target_of(touch: Touch, plant: Plant) -> Target {
  claim result.is_on(plant.vine)

  // Within half a unit of a stem's middle, that stem only loses to one whose middle is as near, or
  // to a fruit or a tuber that's in reach. Half a unit is 4 pixels in a window of 1344 by 848.
  claim every stem in plant.vine.stems {
    off_middle = (stem.middle() - touch.at).length()
    if off_middle <= 0.5 {
      match result {
        :air => false
        :stem(id) => (plant.vine.stems[id].middle() - touch.at).length() <= off_middle
        :organ(id) => plant.vine.organ(id) is :fruit | :tuber and is_in_reach(id, touch, plant)
      }
    }
  }

  front = front_part(touch, plant)
  if front is :organ(id) and plant.vine.organ(id) is :fruit | :tuber { return front }
  if owner_of_spot(touch.at, plant.vine) is some(id) { :stem(id) } else { front }
}

spec fn is_in_reach(organ: NodeId, touch: Touch, plant: Plant) -> Bool {
  gap = gap_to_organ(plant.vine.organ(organ), plant.site(organ), touch.at)
  gap <= 0 or gap < touch.reach
}

// The spot at a stem's middle is about as wide as a graft.
const spot_radius: F32 = 0.75

// Where spots overlap, the nearer middle wins, and in a tie the older stem does.
fn owner_of_spot(point: Vec2, vine: Vine) -> VeinId? {
  var owner: VeinId? = none, nearest = spot_radius
  for id, stem in vine.stems {
    invariant match owner {
      some(found) => found < id
        and identical(nearest, (vine.stems[found].middle() - point).length())
        and nearest < spot_radius
      none => nearest == spot_radius
    }

    invariant every earlier in vine.stems[..id] {
      not ((earlier.middle() - point).length() < nearest)
    }

    off_middle = (stem.middle() - point).length()
    if off_middle < nearest { (owner, nearest) = (id, off_middle) }
  }

  owner
}

// The order that the vine's parts are drawn in, from front to back.
type Layer = clips | fruit_and_tubers | grafts | stems | leaves_and_roots

// The pointer is `gap` outside this part, or inside it if that's negative.
data Candidate { target: Target, layer: Layer, gap: F32 }

// The front one of the parts that the pointer is right on, or else the nearest that's in reach.
fn front_part(touch: Touch, plant: Plant) -> Target {
  claim result.is_on(plant.vine)
  claim if result is :organ(id) { is_in_reach(id, touch, plant) }

  var best = Candidate { target: :air, layer: :clips, gap: touch.reach }
  for id, stem in plant.vine.stems {
    best.consider(:stem(id), if stem.is_graft { :grafts } else { :stems }, stem.gap_to(touch.at))
    if plant.vine.network.veins[id].is_pinched {
      best.consider(:stem(id), :clips, gap_to_clip(stem, touch.at))
    }
  }

  for id, node in plant.vine.network.nodes {
    invariant best.gap <= 0 or best.gap < touch.reach or identical(best.gap, touch.reach)

    if node.organ == :joint { continue }
    layer = if node.organ is :fruit | :tuber { Layer.fruit_and_tubers } else { :leaves_and_roots }
    best.consider(:organ(id), layer, gap_to_organ(node.organ, plant.site(id), touch.at))
  }

  best.target
}

fn Candidate.consider(edit self, target: Target, layer: Layer, gap: F32) {
  is_overlap = gap <= 0 and @gap <= 0 and layer != @layer
  is_better = if is_overlap { Int(layer) < Int(@layer) } else { gap < @gap }
  if is_better { self = Candidate { target, layer, gap } }
}

// How far a clip's jaws stand out from its stem.
pub const clip_overhang: F32 = 1.1

fn gap_to_clip(stem: Stem, point: Vec2) -> F32 {
  jaw = stem.radius(0.5) + clip_overhang
  distance_to_line(point, stem.beside(0.5, -jaw), stem.beside(0.5, jaw)) - jaw * 0.4
}

// A tuber is long, and the other organs are roughly round.
fn gap_to_organ(organ: Organ, site: Site, point: Vec2) -> F32 {
  if organ != :tuber {
    return (site.center() - point).length() - max(site.size * 0.4, 1)
  }

  half_spine = site.heading * (site.size * 0.26)
  distance_to_line(point, site.center() - half_spine, site.center() + half_spine) - site.size * 0.29
}
