// Reads the pointer's gestures. A click on a stem pinches it, a drag from a stem grafts it to
// another, and a drag from anywhere else moves the beam.
import shading { Vec2 }
import ./plant/plant { Plant }
import ./plant/vine { Vine }
import ./rules/network { NodeId, VeinId }

// `reach` is how far the pointer may be off and still count, which is more for a finger.
pub data Touch { at: Vec2, reach: F32 }

pub type Target = air | stem(VeinId) | organ(NodeId)

pub type Grip =
  | open
  | pressing(start: Vec2)
  | on_beam(aim: Vec2)
  | grafting(from: NodeId, to: NodeId?, loose_end: Vec2)

// What a finished gesture asks for.
pub type Deed = pinch(VeinId) | graft(from: NodeId, to: NodeId)

pub type Hand { pub readonly target: Target = :air, pub readonly grip: Grip = :open }

pub fn Hand.new() -> Hand { Hand {} }

// Whether the vine has whatever the hand is on. A graft is only ever held between joints.
pub spec fn Hand.is_on(self, vine: Vine) -> Bool { @target.is_on(vine) and @grip.is_on(vine) }

pub spec fn Target.is_on(self, vine: Vine) -> Bool {
  match self {
    :air => true
    :stem(id) => id < vine.stems.size
    :organ(id) => id < vine.sites.size
  }
}

pub spec fn Grip.is_on(self, vine: Vine) -> Bool {
  :grafting(from, to, _) = self else return true
  vine.network.has(from, :joint) and vine.network.has(to else from, :joint)
}

pub fn Hand.press(edit self, touch: Touch, plant: Plant) {
  self = Hand { target: target_of(touch, plant), grip: :pressing(touch.at) }
}

pub fn Hand.move(edit self, touch: Touch, plant: Plant) {
  match @grip {
    :open => @target = target_of(touch, plant)
    :pressing(start) if (touch.at - start).length() < touch.reach => {}
    :pressing(start) => {
      @grip = if @target is :stem(_) {
        reach_from(plant.vine.nearest_joint(start), touch, plant.vine)
      } else {
        :on_beam(touch.at)
      }

      @target = :air
    }
    :on_beam(_) => @grip = :on_beam(touch.at)
    :grafting(from, _, _) => @grip = reach_from(from, touch, plant.vine)
  }
}

pub fn Hand.release(edit self) -> Deed? {
  match (replace(edit @grip, :open), @target) {
    (:pressing(_), :stem(vein)) => :pinch(vein)
    (:grafting(from, some(to), _), _) => :graft(from, to)
    else => none
  }
}

// Joints are about five units apart, so a graft's end snaps to one from anywhere on a cane.
const snap_distance: F32 = 2.7

fn reach_from(from: NodeId, touch: Touch, vine: Vine) -> Grip {
  joint = vine.nearest_joint(touch.at)
  at = vine.sites[joint].at
  is_near = (at - touch.at).length() < snap_distance + touch.reach
  if is_near and joint != from {
    :grafting(from, joint, at)
  } else {
    :grafting(from, none, touch.at)
  }
}

// Stems lie over leaves, so a stem wins if the pointer is right on it.
fn target_of(touch: Touch, plant: Plant) -> Target {
  claim result.is_on(plant.vine)

  var nearest = Target.air, least_gap = touch.reach
  for id, stem in plant.vine.stems {
    gap = stem.gap_to(touch.at)
    if gap < least_gap { (nearest, least_gap) = (:stem(id), gap) }
  }

  if least_gap <= 0 { return nearest }
  for id in 0..plant.vine.sites.size {
    if plant.vine.organ(id) == :joint { continue }
    site = plant.site(id)
    gap = (site.center() - touch.at).length() - max(site.size * 0.4, 1)
    if gap < least_gap { (nearest, least_gap) = (:organ(id), gap) }
  }

  nearest
}
