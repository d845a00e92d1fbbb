// What one tick of the whole plant may do. Only claims use these.
import ../rules/books
import ../rules/laws
import ../rules/network { NodeId }
import ../rules/sap { count_at, follows }
import ../sun { Beam }
import ./plant { Plant }
import ./vine { Vine }

pub spec fn is_lawful(before: Plant, after: Plant, beam: Beam) -> Bool {
  keeps_the_vine(before, after)
    and moves_each_grain_once(before, after)
    and loses_no_grain(before, after)
    and books.is_kept(before.sap, after.sap, after.vine.network.veins)
    and stores_fall_only_when_low(before, after)
    and only_lit_leaves_make(before, after, beam)
    and only_dependents_use(before, after, beam)
    and knows_its_light(after, beam)
    and no_feeder_wilts(before, after)
}

// Time changes the pressures, but no pinch, graft or organ.
spec fn keeps_the_vine(before: Plant, after: Plant) -> Bool {
  after.vine.network.has_plumbing_of(before.vine.network)
    and identical(after.vine.sites, before.vine.sites)
    and identical(after.vine.stems, before.vine.stems)
}

// Each grain has made one lawful move, by the pressures and pinches that the vine has now. It set
// off from where it was, or from its own leaf if it's new.
spec fn moves_each_grain_once(before: Plant, after: Plant) -> Bool {
  network = after.vine.network
  every grain in after.sap.grains {
    if grain.serial < before.sap.made {
      any earlier in before.sap.grains { follows(network, earlier, grain) }
    } else {
      laws.is_lawful(network, :resting(grain.leaf), grain.place)
    }
  }
}

// A grain is only gone if it was used in this tick, at the place where it was.
pub spec fn loses_no_grain(before: Plant, after: Plant) -> Bool {
  every earlier in before.sap.grains {
    (any grain in after.sap.grains { grain.serial == earlier.serial })
      or (any k in before.sap.eaten.size..after.sap.eaten.size { after.sap.eaten[k] == earlier })
  }
}

// However it might happen, a tuber's store falls only while its stalk is open and low at both ends.
spec fn stores_fall_only_when_low(before: Plant, after: Plant) -> Bool {
  every tuber in 0..after.vine.sites.size {
    count_at(after.sap.grains, :stored(tuber)) >= count_at(before.sap.grains, :stored(tuber))
      or laws.runs_low(after.vine.network, tuber)
  }
}

pub spec fn keeps_the_stores(before: Plant, after: Plant) -> Bool {
  every tuber: NodeId {
    count_at(after.sap.grains, :stored(tuber)) == count_at(before.sap.grains, :stored(tuber))
  }
}

// Each new grain comes from a leaf that's in the beam, and that wasn't full.
spec fn only_lit_leaves_make(before: Plant, after: Plant, beam: Beam) -> Bool {
  every grain in after.sap.grains {
    grain.serial < before.sap.made or can_make(before, grain.leaf, beam)
  }
}

pub spec fn can_make(plant: Plant, leaf: NodeId, beam: Beam) -> Bool {
  plant.vine.network.has(leaf, :leaf)
    and is_in_beam(plant.vine, leaf, beam)
    and plant.census.resting[leaf] < 40
}

// Each grain that's used was resting in a dependent when the tick began, and what was used before
// stays used.
spec fn only_dependents_use(before: Plant, after: Plant, beam: Beam) -> Bool {
  after.sap.comes_after(before.sap) and every grain in after.sap.eaten[before.sap.eaten.size..] {
    before.sap.grains.has(grain)
      and grain.place is :resting(node)
      and is_dependent(before.vine, node, beam)
  }
}

spec fn is_dependent(vine: Vine, node: NodeId, beam: Beam) -> Bool {
  if vine.network.has(node, :leaf) { return not is_in_beam(vine, node, beam) }
  vine.network.has(node, :root) or vine.network.has(node, :fruit)
}

// Whether the leaves that the page calls feeders are just those that are in the beam.
pub spec fn knows_its_light(plant: Plant, beam: Beam) -> Bool {
  every id, node in plant.vine.network.nodes {
    node.organ != :leaf or plant.conditions[id].is_lit() == is_in_beam(plant.vine, id, beam)
  }
}

// A leaf in the beam feeds itself, whatever is pinched.
spec fn no_feeder_wilts(before: Plant, after: Plant) -> Bool {
  every id, condition in after.conditions {
    not condition.is_lit() or condition.vigor >= before.conditions[id].vigor
  }
}

// A leaf is lit if its middle gets more than 15% of full sun.
pub spec fn is_in_beam(vine: Vine, leaf: NodeId, beam: Beam) -> Bool {
  beam.light_at(vine.sites[leaf].center()) > 0.15
}
