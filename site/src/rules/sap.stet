// Every grain of sugar in the vine, and the ledger that accounts for them. Other modules can only
// change a Sap by `make`, `use`, `flow` and `vacate`, so what's claimed here holds whatever they
// do.
import ./books
import ./dice { Dice }
import ./laws
import ./moves { Place }
import ./network { Network, NodeId, VeinId }
import ./passings { Passing, passing_of }

// A grain remembers the leaf that made it. `serial` counts the grains that were made before it.
pub data Grain { serial: Int, leaf: NodeId, place: Place }

pub fn Grain.is_stored(self) -> Bool { @place is :stored(_) }

// `passings` has one entry for each grain that passed the middle of a vein in the latest flow.
// `eaten` is for proofs alone. It has each grain that was ever used, at the place where it was
// used.
pub type Sap {
  pub readonly grains: List<Grain> = [],
  pub readonly made: Int = 0,
  pub readonly used: Int = 0,
  pub readonly passings: List<Passing> = [],
  pub readonly eaten: ProofOnly<List<Grain>> = proof_only([]),
}
  claim @made == @grains.size + @used and @used == @eaten.size
  // No two grains have the same serial number.
  claim every grain in @grains { 0 <= grain.serial < @made }
  claim every j, a in @grains {
    every k, b in @grains { j == k or a.serial != b.serial }
  }
  // No tuber ever holds more than 800 grains, however many reach it in one tick.
  claim every tuber: NodeId { count_at(@grains, :stored(tuber)) <= 800 }

pub spec fn count_at(grains: [Grain], place: Place) -> Int {
  grains.count(grain => grain.place == place)
}

pub fn Sap.new() -> Sap { Sap {} }

// Whether each grain came from one of this network's leaves, and is at one of its places.
pub spec fn Sap.is_in(self, network: Network) -> Bool {
  every grain in @grains {
    network.has(grain.leaf, :leaf) and laws.exists(network, grain.place)
  }
}

// Whether all that had been used earlier is still on record.
pub spec fn Sap.comes_after(self, earlier: Sap) -> Bool {
  @eaten.size >= earlier.eaten.size and @eaten[..earlier.eaten.size] == earlier.eaten
}

// `moving` is all the sugar that's loose in the sap, even if it's waiting in an organ or a pinch.
pub data Ledger { made: Int = 0, moving: Int = 0, stored: Int = 0, used: Int = 0 }

// The grains are counted afresh, so that no figure is worked out from the others.
pub fn Sap.ledger(self) -> Ledger {
  claim result.made == result.moving + result.stored + result.used
  claim result.made == @made and result.used == @used
  claim result.stored == @grains.count(grain => grain.place is :stored(_))

  Ledger {
    made: @made,
    moving: @grains.count(grain => not grain.is_stored()),
    stored: @grains.count(grain => grain.is_stored()),
    used: @used,
  }
}

pub fn Sap.make(edit self, leaf: NodeId) {
  claim @grains == old @grains + [Grain { serial: old @made, leaf, place: :resting(leaf) }]
  claim @eaten == old @eaten

  @grains.push(Grain { serial: @made, leaf, place: :resting(leaf) })
  @made += 1
}

// Uses up a grain, and puts the last one at its index. It has to be resting in a node, so nothing
// can eat out of a tuber's store or a pinched stem.
pub fn Sap.use(edit self, index: Size) {
  proved require index < @grains.size and @grains[index].place is :resting(_)
  claim @made == old @made and @used == old @used + 1
  claim @eaten == old @eaten + [old @grains[index]]
  claim every k, grain in old @grains { k == index or @grains.has(grain) }
  claim every k, grain in @grains {
    grain == (old @grains)[if k == index { @grains.size } else { k }]
  }

  @eaten = proof_only(@eaten + [@grains[index]])
  _ = @grains.swap_remove(index)
  @used += 1
}

// Moves all the grains on by one tick.
pub fn Sap.flow(edit self, network: Network, edit dice: Dice) {
  proved require @is_in(network)
  claim @is_in(network)
  claim never panics
  claim @made == old @made and @used == old @used and @eaten == old @eaten
  claim every k, before in old @grains { follows(network, before, @grains[k]) }
  claim every tuber in 0..network.nodes.size {
    count_at(@grains, :stored(tuber)) >= count_at(old @grains, :stored(tuber))
      or laws.runs_low(network, tuber)
  }

  // Each grain that passes a middle is noted once, the right way, and nothing else is.
  claim every passing: Passing {
    books.count_of(@passings, passing.vein, passing.way) == range_list(0, @grains.size)
      .count(k => laws.passes(network, (old @grains)[k].place, @grains[k].place, passing))
  }

  claim books.is_kept(old self, self, network.veins)

  @passings.clear()
  var stores = @census(network.nodes.size).stored
  for edit grain in @grains {
    invariant every tuber, store in stores { 800 >= store >= count_at(@grains, :stored(tuber)) }

    next = moves.next_place(network, stores, grain.place, dice.roll())
    if next is :stored(tuber) and not grain.is_stored() { stores[tuber] += 1 }
    if passing_of(network, grain.place, next) is some(passing) { @passings.push(passing) }
    grain.place = next
  }
}

// Whether this is the same grain, after one lawful move.
pub spec fn follows(network: Network, before: Grain, after: Grain) -> Bool {
  after.serial == before.serial
    and after.leaf == before.leaf
    and laws.is_lawful(network, before.place, after.place)
}

// Whether a vein is pinched with grains in it, which can't leave until it's let go.
pub fn Sap.is_trapped_in(self, network: Network, id: VeinId) -> Bool {
  require id < network.veins.size

  network.veins[id].is_pinched
    and @grains.any(grain => grain.place is :flowing(vein, _) and vein == id)
}

// Empties a vein that's about to be removed from the network.
pub fn Sap.vacate(edit self, network: Network, id: VeinId) {
  require id < network.veins.size
  proved require @is_in(network) and not @is_trapped_in(network, id)
  claim @survives_cut(old self, network, id)

  @passings.clear()  // They've been counted, and go by the old ids.
  for edit grain in @grains { grain.place = moves.place_without(network, id, grain.place) }
}

// Whether the ledger and each grain are the same, but for what cutting this vein may do to them.
pub spec fn Sap.survives_cut(self, earlier: Sap, network: Network, cut: VeinId) -> Bool {
  @ledger() == earlier.ledger()
    and @eaten == earlier.eaten
    and @grains.size == earlier.grains.size
    and every k, before in earlier.grains {
      (@grains[k].serial, @grains[k].leaf) == (before.serial, before.leaf)
        and laws.is_lawful_cut(network, cut, before.place, @grains[k].place)
    }
}

// How many grains are resting in each node, and how many are stored there.
pub data Census { resting: List<Size>, stored: List<Size> }

pub spec fn Census.counts(self, grains: [Grain]) -> Bool {
  (every node, count in @resting { count == count_at(grains, :resting(node)) })
    and (every tuber, count in @stored { count == count_at(grains, :stored(tuber)) })
}

pub fn Sap.census(self, node_count: Size) -> Census {
  proved require every grain in @grains {
    if grain.place is :resting(node) | :stored(node) { node < node_count }
  }

  claim result.resting.size == node_count and result.stored.size == node_count
  claim result.counts(@grains)

  var census = Census { resting: List.filled(node_count, 0), stored: List.filled(node_count, 0) }
  for grain in @grains {
    if grain.place is :resting(node) { census.resting[node] += 1 }
    if grain.place is :stored(tuber) { census.stored[tuber] += 1 }
  }

  census
}
