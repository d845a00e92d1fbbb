// Reads the pointer's gestures. A click on a stem pinches it, a drag from a stem grafts it to
// another, and a drag from anywhere else moves the beam.
import shading { Vec2 }
import ./draw/gourds
import ./draw/leaves
import ./draw/marks
import ./draw/stems
import ./draw/tubers
import ./plant/plant { Plant }
import ./plant/vine { Vine }
import ./rules/network { NodeId, VeinId }

// `reach` is how far the pointer may be off and still count, which is more for a finger.
pub data Touch { at: Vec2, reach: F32 }

pub type Target = air | stem(VeinId) | organ(NodeId)

// What the picture depends on, besides the plant. The breeze goes by the `time`, and the `chosen`
// stem's clip is drawn over the others.
pub data Look { time: F32 = 0, chosen: Target = :air }

pub type Grip =
  | open
  | pressing(start: Vec2)
  | on_beam(aim: Vec2)
  | grafting(from: NodeId, to: NodeId?, loose_end: Vec2)

// What a finished gesture asks for.
pub type Deed = pinch(VeinId) | graft(from: NodeId, to: NodeId)

// `at` is where the pointer last was. A mouse or the ring that's just pointing is `resting` there.
pub type Hand {
  pub readonly target: Target = :air,
  pub readonly grip: Grip = :open,
  pub readonly at: Vec2 = Vec2.zero(),
  resting: Touch? = none,
}

pub fn Hand.new() -> Hand { Hand {} }

// Whether the vine has whatever the hand is on. A graft is only ever held between joints.
pub spec fn Hand.is_on(self, vine: Vine) -> Bool { @target.is_on(vine) and @grip.is_on(vine) }

pub spec fn Target.is_on(self, vine: Vine) -> Bool {
  match self {
    :air => true
    :stem(id) => id < vine.stems.size
    :organ(id) => id < vine.sites.size
  }
}

pub spec fn Grip.is_on(self, vine: Vine) -> Bool {
  :grafting(from, to, _) = self else return true
  vine.network.has(from, :joint) and vine.network.has(to else from, :joint)
}

pub fn Hand.press(edit self, touch: Touch, plant: Plant, look: Look) {
  self = Hand { target: target_of(touch, plant, look), grip: :pressing(touch.at), at: touch.at }
}

pub fn Hand.move(edit self, touch: Touch, plant: Plant, look: Look) {
  proved require @is_on(plant.vine)

  // A graft runs from the stem that was pressed to the stem that the pointer is on.
  claim if (old @grip, old @target, @grip) is (:pressing(_), :stem(id), :grafting(from, _, _)) {
    plant.vine.network.nodes[from].veins.has(id)
  }

  claim if (target_of(touch, plant, look), @grip) is (:stem(id), :grafting(from, to, _)) {
    plant.vine.network.nodes[to else from].veins.has(id)
  }

  @at = touch.at
  match @grip {
    :open => (@target, @resting) = (target_of(touch, plant, look), touch)
    :pressing(start) if (touch.at - start).length() < touch.reach => {}
    :pressing(start) => {
      @grip = if @target is :stem(id) {
        reach_from(plant.vine.joint_of(id, start), touch, plant, look)
      } else {
        :on_beam(touch.at)
      }

      @target = :air
    }
    :on_beam(_) => @grip = :on_beam(touch.at)
    :grafting(from, _, _) => @grip = reach_from(from, touch, plant, look)
  }
}

// A stem can sway under a pointer that's resting, or out from under it, and what's shown should be
// what a click would get. A leaf that's being traced isn't lost just because it has moved.
pub fn Hand.look_again(edit self, plant: Plant, look: Look) {
  touch = @resting else return
  now = target_of(touch, plant, look)
  if now is :stem(_) or @target is :stem(_) { @target = now }
}

pub fn Hand.release(edit self) -> Deed? {
  match (replace(edit @grip, :open), @target) {
    (:pressing(_), :stem(vein)) => :pinch(vein)
    (:grafting(from, some(to), _), _) => :graft(from, to)
    else => none
  }
}

// A graft's end that isn't on any stem still snaps to a joint that's this near.
const snap_distance: F32 = 2.7

fn reach_from(from: NodeId, touch: Touch, plant: Plant, look: Look) -> Grip {
  if joint_for(touch, plant, look) is some(joint) and joint != from {
    :grafting(from, joint, plant.vine.sites[joint].at)
  } else {
    :grafting(from, none, touch.at)
  }
}

fn joint_for(touch: Touch, plant: Plant, look: Look) -> NodeId? {
  if target_of(touch, plant, look) is :stem(id) { return plant.vine.joint_of(id, touch.at) }
  joint = plant.vine.nearest_joint(touch.at)
  if plant.vine.distance(joint, touch.at) < snap_distance + touch.reach { joint } else { none }
}

// A stem's middle belongs to it, whatever graft or clip lies over it, so that it can always be
// pinched. Fruit and tubers keep their clicks.
pub fn target_of(touch: Touch, plant: Plant, look: Look) -> Target {
  claim result.is_on(plant.vine)

  // Within half a unit of a stem's middle, that stem only loses to one whose middle is as near, or
  // to a fruit or a tuber that's in reach. Half a unit is 4 pixels in a window of 1344 by 848.
  claim every stem in plant.vine.stems {
    off_middle = (stem.middle() - touch.at).length()
    if off_middle <= 0.5 {
      match result {
        :air => false
        :stem(id) => (plant.vine.stems[id].middle() - touch.at).length() <= off_middle
        :organ(id) =>
          plant.vine.organ(id) is :fruit | :tuber and is_in_reach(id, touch, plant, look)
      }
    }
  }

  front = front_part(touch, plant, look)
  if front is :organ(id) and plant.vine.organ(id) is :fruit | :tuber { return front }
  if owner_of_spot(touch.at, plant.vine) is some(id) { :stem(id) } else { front }
}

spec fn is_in_reach(organ: NodeId, touch: Touch, plant: Plant, look: Look) -> Bool {
  gap = gap_to_organ(touch.at, plant, organ, look.time)
  gap <= 0 or gap < touch.reach
}

// The spot at a stem's middle is about as wide as a graft.
const spot_radius: F32 = 0.75

// Where spots overlap, the nearer middle wins, and in a tie the older stem does.
fn owner_of_spot(point: Vec2, vine: Vine) -> VeinId? {
  var owner: VeinId? = none, nearest = spot_radius
  for id, stem in vine.stems {
    invariant match owner {
      some(found) => found < id
        and identical(nearest, (vine.stems[found].middle() - point).length())
        and nearest < spot_radius
      none => nearest == spot_radius
    }

    invariant every earlier in vine.stems[..id] {
      not ((earlier.middle() - point).length() < nearest)
    }

    off_middle = (stem.middle() - point).length()
    if off_middle < nearest { (owner, nearest) = (id, off_middle) }
  }

  owner
}

// The pointer is `gap` outside this part, or inside it if that's negative.
data Candidate { target: Target, gap: F32 }

// The front one of the parts that the pointer is right on, or else the nearest that's in reach.
fn front_part(touch: Touch, plant: Plant, look: Look) -> Target {
  claim result.is_on(plant.vine)
  claim if result is :organ(id) { is_in_reach(id, touch, plant, look) }

  parts = back_to_front(touch.at, plant, look)
  if parts.last_where(part => part.gap <= 0) is some(front) { return front.target }
  parts.filter(part => part.gap < touch.reach).min_by(part => part.gap)?.target else :air
}

// Each part of the vine, in the order that scene.stet draws them.
fn back_to_front(point: Vec2, plant: Plant, look: Look) -> List<Candidate> {
  claim every part in result { part.target.is_on(plant.vine) }
  claim every part in result {
    if part.target is :organ(id) {
      identical(part.gap, gap_to_organ(point, plant, id, look.time))
    }
  }

  (vine, time) = (plant.vine, look.time)
  var parts = List<Candidate>()
  is_behind_windfall = plant.orchard.fallen.any(
    windfall => windfall.freshness() > 0.5 and gourds.gap_to(point, windfall.site, time) <= 0
  )
  if not is_behind_windfall {
    for id in vine.all(:root) + vine.all(:leaf) {
      parts.push(Candidate { target: :organ(id), gap: gap_to_organ(point, plant, id, time) })
    }
  }

  for id in stems.back_to_front(vine) {
    parts.push(Candidate { target: :stem(id), gap: stems.gap_to(point, vine, id, time) })
  }

  // Twine is drawn over fruit and tubers, but they keep their clicks.
  for id, stem in vine.stems {
    if not stem.is_graft { continue }
    parts.push(Candidate { target: :stem(id), gap: marks.gap_to_twine(point, stem, time) })
  }

  for id in vine.all(:fruit) + vine.all(:tuber) {
    parts.push(Candidate { target: :organ(id), gap: gap_to_organ(point, plant, id, time) })
  }

  for is_chosen in [false, true] {
    for id, stem in vine.stems {
      if vine.network.veins[id].is_pinched and is_chosen == (look.chosen == :stem(id)) {
        parts.push(Candidate { target: :stem(id), gap: marks.gap_to_clip(point, stem, time) })
      }
    }
  }

  parts
}

fn gap_to_organ(point: Vec2, plant: Plant, id: NodeId, time: F32) -> F32 {
  require id < plant.vine.sites.size

  match plant.vine.organ(id) {
    :leaf => leaves.gap_to(point, plant, id, time)
    :fruit => gourds.gap_to(point, plant.site(id), time)
    :tuber => tubers.gap_to(point, plant.site(id), time)

    // A root has no picture of its own, so it's the space around the tip of its stem.
    :root | :joint => (plant.site(id).center() - point).length() - 1
  }
}
