// Follows sugar as a botanist does with a tracer. Point at a leaf to pick out the grains that it
// made, or at a fruit or a tuber to pick out the leaves that fed it.
import ./plant/plant { Plant }
import ./pointing { Target }
import ./rules/network { NodeId }

// The leaves to pick out, and how strongly, up to 1.
pub fn leaves_for(target: Target, plant: Plant) -> Map<NodeId, F32> {
  proved require target.is_on(plant.vine)

  :organ(id) = target else return Map()
  match plant.vine.organ(id) {
    :leaf => in_full([id])
    :fruit => in_full((plant.orchard.hanging.get(id)?.feeders else Set()).keys())
    :tuber => shares_of_store(id, plant)
    :root | :joint => Map()
  }
}

fn in_full(leaves: [NodeId]) -> Map<NodeId, F32> { Map.of(leaves, leaf => (leaf, 1)) }

// Some forty leaves share a store, so each share is small, and is measured against the largest.
fn shares_of_store(tuber: NodeId, plant: Plant) -> Map<NodeId, F32> {
  var shares = Map<NodeId, F32>()
  for grain in plant.sap.grains {
    if grain.place == :stored(tuber) { shares.get_or_insert(grain.leaf, 0) += 1 }
  }

  largest = shares.values().max() else return shares
  for _, edit share in shares { share /= largest }
  shares
}

// The leaf whose grains to pick out, if any.
pub fn source_for(target: Target, plant: Plant) -> NodeId? {
  proved require target.is_on(plant.vine)

  if target is :organ(id) and plant.vine.organ(id) == :leaf { id } else { none }
}
