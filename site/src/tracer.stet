// Follows sugar as a botanist does with a tracer. Point at a leaf to pick out the grains that it
// made, or at a fruit or a tuber to pick out the leaves that fed it.
import ./hand { Target }
import ./plant/plant { Plant }
import ./rules/network { NodeId }

// The leaves to pick out.
pub fn leaves_for(target: Target, plant: Plant) -> Set<NodeId> {
  proved require target.is_on(plant.vine)

  :organ(id) = target else return Set()
  match plant.vine.organ(id) {
    :leaf => Set.of([id])
    :fruit => plant.orchard.hanging.get(id)?.feeders else Set()
    :tuber =>
      Set.of(plant.sap.grains.filter(grain => grain.place == :stored(id)).map(grain => grain.leaf))
    :root | :joint => Set()
  }
}

// The leaf whose grains to pick out, if any.
pub fn source_for(target: Target, plant: Plant) -> NodeId? {
  proved require target.is_on(plant.vine)

  if target is :organ(id) and plant.vine.organ(id) == :leaf { id } else { none }
}
