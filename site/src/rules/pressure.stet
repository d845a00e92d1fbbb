// How each node's pressure is worked out, in each tick. Start at `next_pressure`.
part of network

// Moves each pressure a little toward what the node's own sugar and its neighbors make it.
// `sugar` has the number of grains that are resting in each node.
pub fn Network.settle(edit self, sugar: [Size]) {
  require sugar.size == @nodes.size
  claim @has_plumbing_of(old self)

  // No pressure gets in or out through a ring of pinches, however high or low it is outside.
  claim every part: Part {
    every low: Pressure {
      every high: Pressure {
        if laws.is_cut_off(old self, part, sugar, low, high)
            and laws.is_within(old self, part, low, high) {
          laws.is_within(self, part, low, high)
        }
      }
    }
  }

  // In bare stems that are pinched off, the highest pressure that sap runs from keeps losing
  // ground.
  claim every part: Part {
    every top: Pressure {
      if stillness.is_bare(old self, part) and stillness.is_still_above(old self, part, top) {
        every id, node in @nodes {
          not part.has(id) or stillness.ebbs(old self, id, node.pressure, top)
        }
      }
    }
  }

  supplies = supply.at_each_node(self, sugar)
  for id in 0..@nodes.size {
    invariant every part: Part {
      every top: Pressure {
        if stillness.is_bare(old self, part) and stillness.is_still_above(old self, part, top) {
          every k in 0..id {
            not part.has(k) or stillness.ebbs(old self, k, @nodes[k].pressure, top)
          }
        }
      }
    }

    @nodes[id].pressure = @next_pressure(id, sugar[id], supplies[id])
  }
}

// A node's next pressure is a weighted mean of its present one, its own sugar's and its neighbors'.
fn Network.next_pressure(self, id: NodeId, sugar: Size, supplied: Supply) -> Pressure {
  require id < @nodes.size
  claim every low: Pressure {
    every high: Pressure {
      if @is_fed_within(id, sugar, low, high) { low <= result <= high }
    }
  }

  claim every top: Pressure {
    if supplied.highest == 0 and @nodes[id].organ == :joint and @is_fed_within(id, sugar, 0, top) {
      stillness.ebbs(self, id, result, top)
    }
  }

  mean = @mean_at(id, sugar, supplied)
  floor = mean.total / mean.weight
  if rounds_down(floor, @nodes[id].pressure, supplied) {
    floor
  } else {
    mean.total.ceil_div(mean.weight)
  }
}

// How much a node's pressure resists change, which smooths over the arrival of single grains.
const inertia = 400

// The mean is `total` over `weight`.
data Mean { total: Int, weight: Int }

// The present pressure weighs as much as its inertia, the sugar's as its strength, and each open
// neighbor's as the bore of the vein that leads there.
fn Network.mean_at(self, id: NodeId, sugar: Size, supplied: Supply) -> Mean {
  require id < @nodes.size

  node = @nodes[id]
  osmotic = node.organ.osmotic(sugar)
  strength = strength_of(node, osmotic, supplied)
  var total = node.pressure * inertia + osmotic * strength, weight = inertia + strength
  for done, vein_id in node.veins {
    invariant 0 <= total <= max_pressure * weight
    invariant @is_mean_so_far(id, sugar, done, total, weight)

    vein = @veins[vein_id]
    if vein.is_pinched { continue }
    total += @nodes[vein.other_end(id)].pressure * vein.bore
    weight += vein.bore
  }

  Mean { total, weight }
}

// How hard a node's own sugar draws its pressure toward `osmotic`.
fn strength_of(node: Node, osmotic: Pressure, supplied: Supply) -> Size {
  if osmotic > node.pressure { return node.organ.push }

  // A tuber doesn't pull against organs that are starving. If it did, it would draw back each of
  // its last grains as that left, and they would drive the sap for ever without feeding anything.
  if node.organ == :tuber and supplied.is_starved() { 0 } else { node.organ.pull }
}

// While sugar drives the sap, a mean is rounded away from the present pressure, so that a dead end
// catches up with its neighbor. With nothing to drive it, that would let neighbors chase each other
// around a loop for ever, so they all round toward one level: their organs', or 0 if there are
// none.
fn rounds_down(floor: Int, present: Pressure, supplied: Supply) -> Bool {
  if supplied.is_driving() { floor < present } else { floor >= supplied.highest }
}

// Only the proofs use what follows.

// Whether a node's own pressure and sugar, and its open neighbors, are all within limits.
spec fn Network.is_fed_within(self, id: NodeId, sugar: Size, low: Int, high: Int) -> Bool {
  require id < @nodes.size

  node = @nodes[id]
  low <= node.pressure <= high
    and laws.presses_within(node.organ, sugar, low, high)
    and every k in node.veins {
      @veins[k].is_pinched or low <= @nodes[@veins[k].other_end(id)].pressure <= high
    }
}

// A mean over a node's first `done` veins keeps within any limits that the node is fed within. It
// only reaches the upper one if the node and each open neighbor so far are right at it.
spec fn Network.is_mean_so_far(
  self,
  id: NodeId,
  sugar: Size,
  done: Int,
  total: Int,
  weight: Int,
) -> Bool {
  require id < @nodes.size and 0 <= done <= @nodes[id].veins.size

  node = @nodes[id]
  keeps_within = every low: Pressure {
    every high: Pressure {
      if @is_fed_within(id, sugar, low, high) { low * weight <= total <= high * weight }
    }
  }

  keeps_within and every top: Pressure {
    if @is_fed_within(id, sugar, 0, top) and total == top * weight {
      node.pressure == top and every k in node.veins[..done] {
        @veins[k].is_pinched or @nodes[@veins[k].other_end(id)].pressure == top
      }
    }
  }
}
