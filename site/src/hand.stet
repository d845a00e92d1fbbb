// Follows the pointer's gestures: a click, a drag from a stem, which carries a graft, and a drag
// from anywhere else, which holds the beam. world.stet decides what each one does.
import shading { Vec2 }
import ./plant/plant { Plant }
import ./plant/vine { Vine }
import ./pointing { Appearance, Target, Touch, target_of }
import ./rules/network { NodeId }

pub type Grip =
  | open
  | pressing(start: Vec2)
  | on_beam(aim: Vec2)
  | grafting(from: NodeId, to: NodeId?, loose_end: Vec2)

// A gesture that has finished: a click on something, or a graft that was let go on a joint.
pub type Gesture = click(Target) | graft(from: NodeId, to: NodeId)

// `at` is where the pointer last was. A mouse or the ring that's just pointing is `resting` there.
pub type Hand {
  pub readonly target: Target = :air,
  pub readonly grip: Grip = :open,
  pub readonly at: Vec2 = Vec2.zero(),
  resting: Touch? = none,
}

pub fn Hand.new() -> Hand { Hand {} }

// Whether the vine has whatever the hand is on. A graft is only ever held between joints.
pub spec fn Hand.is_on(self, vine: Vine) -> Bool { @target.is_on(vine) and @grip.is_on(vine) }

pub spec fn Grip.is_on(self, vine: Vine) -> Bool {
  :grafting(from, to, _) = self else return true
  vine.network.has(from, :joint) and vine.network.has(to else from, :joint)
}

pub fn Hand.press(edit self, touch: Touch, plant: Plant, appearance: Appearance) {
  self = Hand {
    target: target_of(touch, plant, appearance),
    grip: :pressing(touch.at),
    at: touch.at,
  }
}

pub fn Hand.move(edit self, touch: Touch, plant: Plant, appearance: Appearance) {
  proved require @is_on(plant.vine)

  // A graft runs from the stem that was pressed to the stem that the pointer is on.
  claim if (old @grip, old @target, @grip) is (:pressing(_), :stem(id), :grafting(from, _, _)) {
    plant.vine.network.nodes[from].veins.has(id)
  }

  claim if (target_of(touch, plant, appearance), @grip) is (:stem(id), :grafting(from, to, _)) {
    plant.vine.network.nodes[to else from].veins.has(id)
  }

  @at = touch.at
  match @grip {
    :open => (@target, @resting) = (target_of(touch, plant, appearance), touch)
    :pressing(start) if (touch.at - start).length() < touch.reach => {}
    :pressing(start) => {
      @grip = if @target is :stem(id) {
        reach_from(plant.vine.joint_of(id, start), touch, plant, appearance)
      } else {
        :on_beam(touch.at)
      }

      @target = :air
    }
    :on_beam(_) => @grip = :on_beam(touch.at)
    :grafting(from, _, _) => @grip = reach_from(from, touch, plant, appearance)
  }
}

// A stem can sway under a pointer that's resting, or out from under it, and what's shown should be
// what a click would get. A leaf that's being traced isn't lost just because it has moved.
pub fn Hand.refresh_target(edit self, plant: Plant, appearance: Appearance) {
  touch = @resting else return
  now = target_of(touch, plant, appearance)
  if now is :stem(_) or @target is :stem(_) { @target = now }
}

pub fn Hand.release(edit self) -> Gesture? {
  match replace(edit @grip, :open) {
    :pressing(_) => :click(@target)
    :grafting(from, some(to), _) => :graft(from, to)
    else => none
  }
}

// A graft's end that isn't on any stem still snaps to a joint that's this near.
const snap_distance: F32 = 2.7

fn reach_from(from: NodeId, touch: Touch, plant: Plant, appearance: Appearance) -> Grip {
  if joint_for(touch, plant, appearance) is some(joint) and joint != from {
    :grafting(from, joint, plant.vine.sites[joint].at)
  } else {
    :grafting(from, none, touch.at)
  }
}

fn joint_for(touch: Touch, plant: Plant, appearance: Appearance) -> NodeId? {
  if target_of(touch, plant, appearance) is :stem(id) { return plant.vine.joint_of(id, touch.at) }
  joint = plant.vine.nearest_joint(touch.at)
  if plant.vine.distance(joint, touch.at) < snap_distance + touch.reach { joint } else { none }
}
