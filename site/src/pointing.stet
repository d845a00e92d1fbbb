// Finds the part of the vine that's under a point, by the outlines that the shaders draw.
import shading { Vec2 }
import ./draw/gourds
import ./draw/leaves
import ./draw/marks
import ./draw/stems
import ./draw/tubers
import ./plant/plant { Plant }
import ./plant/vine { Vine }
import ./rules/network { NodeId, VeinId }

// `reach` is how far the pointer may be off and still count, which is more for a finger.
pub data Touch { at: Vec2, reach: F32 }

pub type Target = air | stem(VeinId) | organ(NodeId)

pub spec fn Target.is_on(self, vine: Vine) -> Bool {
  match self {
    :air => true
    :stem(id) => id < vine.stems.size
    :organ(id) => id < vine.sites.size
  }
}

// What the picture depends on, besides the plant. The breeze goes by the `time`, and the `chosen`
// stem's clip is drawn over the others.
pub data Appearance { time: F32 = 0, chosen: Target = :air }

// A stem's middle belongs to it, whatever graft or clip lies over it, so that it can always be
// pinched. Fruit and tubers keep their clicks.
pub fn target_of(touch: Touch, plant: Plant, appearance: Appearance) -> Target {
  claim result.is_on(plant.vine)

  // Within half a unit of a stem's middle, that stem only loses to one whose middle is as near, or
  // to a fruit or a tuber that's in reach. Half a unit is 4 pixels in a window of 1344 by 848.
  claim every stem in plant.vine.stems {
    off_middle = (stem.middle() - touch.at).length()
    if off_middle <= 0.5 {
      match result {
        :air => false
        :stem(id) => (plant.vine.stems[id].middle() - touch.at).length() <= off_middle
        :organ(id) =>
          plant.vine.organ(id) is :fruit | :tuber and is_in_reach(id, touch, plant, appearance)
      }
    }
  }

  front = front_part(touch, plant, appearance)
  if front is :organ(id) and plant.vine.organ(id) is :fruit | :tuber { return front }
  if owner_of_spot(touch.at, plant.vine) is some(id) { :stem(id) } else { front }
}

spec fn is_in_reach(organ: NodeId, touch: Touch, plant: Plant, appearance: Appearance) -> Bool {
  gap = gap_to_organ(touch.at, plant, organ, appearance.time)
  gap <= 0 or gap < touch.reach
}

// The spot at a stem's middle is about as wide as a graft.
const spot_radius: F32 = 0.75

// Where spots overlap, the nearer middle wins, and in a tie the older stem does.
fn owner_of_spot(point: Vec2, vine: Vine) -> VeinId? {
  var owner: VeinId? = none, nearest = spot_radius
  for id, stem in vine.stems {
    invariant match owner {
      some(found) => found < id
        and identical(nearest, (vine.stems[found].middle() - point).length())
        and nearest < spot_radius
      none => nearest == spot_radius
    }

    invariant every earlier in vine.stems[..id] {
      not ((earlier.middle() - point).length() < nearest)
    }

    off_middle = (stem.middle() - point).length()
    if off_middle < nearest { (owner, nearest) = (id, off_middle) }
  }

  owner
}

// The pointer is `gap` outside this part, or inside it if that's negative.
data Candidate { target: Target, gap: F32 }

// The front one of the parts that the pointer is right on, or else the nearest that's in reach.
fn front_part(touch: Touch, plant: Plant, appearance: Appearance) -> Target {
  claim result.is_on(plant.vine)
  claim if result is :organ(id) { is_in_reach(id, touch, plant, appearance) }

  parts = back_to_front(touch.at, plant, appearance)
  if parts.last_where(part => part.gap <= 0) is some(front) { return front.target }
  parts.filter(part => part.gap < touch.reach).min_by(part => part.gap)?.target else :air
}

// Each part of the vine, in the order that scene.stet draws them.
fn back_to_front(point: Vec2, plant: Plant, appearance: Appearance) -> List<Candidate> {
  claim every part in result { part.target.is_on(plant.vine) }
  claim every part in result {
    if part.target is :organ(id) {
      identical(part.gap, gap_to_organ(point, plant, id, appearance.time))
    }
  }

  (vine, time) = (plant.vine, appearance.time)
  var parts = List<Candidate>()
  is_behind_windfall = plant.orchard.fallen.any(
    windfall => windfall.freshness() > 0.5 and gourds.gap_to(point, windfall.site, time) <= 0
  )
  if not is_behind_windfall {
    for id in vine.all(:root) + vine.all(:leaf) {
      parts.push(Candidate { target: :organ(id), gap: gap_to_organ(point, plant, id, time) })
    }
  }

  for id in stems.back_to_front(vine) {
    parts.push(Candidate { target: :stem(id), gap: stems.gap_to(point, vine, id, time) })
  }

  // Twine is drawn over fruit and tubers, but they keep their clicks.
  for id, stem in vine.stems {
    if not stem.is_graft { continue }
    parts.push(Candidate { target: :stem(id), gap: marks.gap_to_twine(point, stem, time) })
  }

  for id in vine.all(:fruit) + vine.all(:tuber) {
    parts.push(Candidate { target: :organ(id), gap: gap_to_organ(point, plant, id, time) })
  }

  for is_chosen in [false, true] {
    for id, stem in vine.stems {
      if vine.network.veins[id].is_pinched and is_chosen == (appearance.chosen == :stem(id)) {
        parts.push(Candidate { target: :stem(id), gap: marks.gap_to_clip(point, stem, time) })
      }
    }
  }

  parts
}

fn gap_to_organ(point: Vec2, plant: Plant, id: NodeId, time: F32) -> F32 {
  require id < plant.vine.sites.size

  match plant.vine.organ(id) {
    :leaf => leaves.gap_to(point, plant, id, time)
    :fruit => gourds.gap_to(point, plant.site(id), time)
    :tuber => tubers.gap_to(point, plant.site(id), time)

    // A root has no picture of its own, so it's the space around the tip of its stem.
    :root | :joint => (plant.site(id).center() - point).length() - 1
  }
}
