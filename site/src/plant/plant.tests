import shading { vec2 }
import ../rules/moves { Place, low_mark, tuber_capacity }
import ../rules/network { Network }
import ../sun { Sun }
import ../testing/places { first_graft, own_stems }
import ../testing/plants { bask, evening, midnight, noon }
import ./plan { Tint }

// The current in an organ's stalk, which is positive if it runs into the organ.
fn Plant.intake(self, organ: NodeId) -> Int { @vine.network.current(@vine.stalk(organ)) }

fn Plant.middle_leaf(self) -> NodeId {
  blue = @vine.all(:leaf).filter(leaf => @vine.sites[leaf].tint == :blue)
  blue.first() else panic("there are no blue leaves")
}

test "only lit leaves make sugar" {
  var plant = Plant(1)
  bask(edit plant, midnight, 2)
  expect plant.sap.ledger().made == 0

  bask(edit plant, noon, 2)
  expect plant.sap.ledger().made > 100
  for grain in plant.sap.grains {
    expect plant.vine.organ(grain.leaf) == :leaf
    expect plant.vine.sites[grain.leaf].center().x.abs() < 16
  }
}

// The claims only say who may make and use sugar, so a vine that did neither would keep them.
test "each lit leaf makes sugar in step with its light, and thrives on it" {
  var plant = Plant(1), made = Map<NodeId, Int>(), working_ticks = Map<NodeId, Int>()
  for _ in 0..30 * ticks_per_second {
    first_serial = plant.sap.made
    for leaf in plant.vine.all(:leaf) {
      if not plant.is_full(leaf) { working_ticks.get_or_insert(leaf, 0) += 1 }
    }

    plant.tick(Beam { ..noon.beam(), strength: 0.5 })
    for grain in plant.sap.grains {
      if grain.serial >= first_serial { made.get_or_insert(grain.leaf, 0) += 1 }
    }
  }

  expect made.size == plant.conditions.count(condition => condition.is_lit()) and made.size > 5
  for leaf, grains in made {
    (condition, seconds) = (plant.conditions[leaf], F32(working_ticks.get(leaf) else 0) / 60)
    mean = 15 * condition.light * seconds
    expect (F32(grains) - mean).abs() < 4 * mean.sqrt() and condition.vigor > 0.9
  }
}

test "every shaded leaf, root and fruit does use sugar" {
  var plant = Plant(1), users = Set<NodeId>()
  bask(edit plant, noon, 40)
  for _ in 0..20 * ticks_per_second {
    for grain in plant.tick_for_losses(noon) {
      if grain.place is :resting(node) { users.add(node) }
    }
  }

  shaded = plant.vine.all(:leaf).filter(leaf => not plant.conditions[leaf].is_lit())
  expect users == Set.of(shaded + plant.vine.all(:root) + plant.vine.all(:fruit))
}

test "the beam can reach every leaf" {
  vine = growth.grow()
  for leaf in vine.all(:leaf) {
    at = vine.sites[leaf].center()
    expect Sun.shining_on(at).beam().light_at(at) > 0.9
  }
}

test "a leaf turns from a feeder into a dependent when the beam moves on" {
  var plant = Plant(1)
  leaf = plant.middle_leaf()
  bask(edit plant, noon, 8)
  expect plant.conditions[leaf].is_lit() and plant.intake(leaf) < 0

  bask(edit plant, evening, 12)
  expect not plant.conditions[leaf].is_lit() and plant.intake(leaf) > 0
}

test "tubers bank sugar by day, and keep the vine fed at night" {
  var plant = Plant(1)
  bask(edit plant, noon, 50)
  bask(edit plant, midnight, 12)
  late = plant.sap.ledger()
  expect late.stored > 500

  bask(edit plant, midnight, 10)
  later = plant.sap.ledger()
  expect later.made == late.made
  expect later.stored < late.stored - 200 and later.used > late.used + 200
}

test "in endless dark, the vine wilts" {
  var plant = Plant(1)
  bask(edit plant, midnight, 31)
  expect plant.conditions.all(condition => condition.vigor == 0)
}

fn Plant.is_still(self) -> Bool {
  @vine.network.nodes.all(node => node.veins.all(id => @vine.network.current(id) == 0))
}

test "in endless dark, the sap comes to rest, wherever its sugar was and whatever is grafted" (
  seed: u16,
  sunlit: u8,
  grafts: [(u8, u8); 3],
  is_fruit_pinched: Bool,
) {
  set_time_limit(8m)
  var plant = Plant(seed)
  joints = plant.vine.all(:joint)
  for (from, to) in grafts {
    _ = plant.graft(joints[from % joints.size], joints[to % joints.size])
  }

  if is_fruit_pinched {
    for fruit in plant.vine.all(:fruit) { plant.toggle_pinch(plant.vine.stalk(fruit)) }
  }

  bask(edit plant, Sun { clock: 10 + F32(sunlit % 60) }, 1)
  for _ in 0..600 {
    if plant.is_still() { break }
    bask(edit plant, midnight, 1)
  }

  expect plant.is_still()
}

test "fruit takes on the tints of the leaves that were lit, and no others" {
  var plant = Plant(1)
  bask(edit plant, evening, 40)
  for _, fruit in plant.orchard.hanging {
    expect fruit.grains() > 0
    for leaf in fruit.feeders { expect plant.conditions[leaf].is_lit() }
    for tint in Tint.all {
      is_fed_by_it = plant.vine.all(:leaf)
        .any(leaf => fruit.feeders.has(leaf) and plant.vine.sites[leaf].tint == tint)
      expect (fruit.diet[Int(tint)] > 0) == is_fed_by_it
    }
  }
}

// Ticks once, and returns the grains that have gone.
fn Plant.tick_for_losses(edit self, sun: Sun) -> List<Grain> {
  resting = @sap.grains.filter(grain => grain.place is :resting(_))
  @tick(sun.beam())
  left = Set.of(@sap.grains.map(grain => grain.serial))
  resting.filter(grain => not left.has(grain.serial))
}

fn Plant.tally(self, leaves: [NodeId]) -> List<Int> {
  Tint.all.map(tint => leaves.count(leaf => @vine.sites[leaf].tint == tint))
}

test "each fruit has exactly the tints of the grains that vanished in it, and drops with them" {
  set_time_limit(2m)
  var plant = Plant(1), fed_by = Map<NodeId, List<NodeId>>(), dropped = List<List<Int>>()
  for tick in 0..60 * ticks_per_second {
    for grain in plant.tick_for_losses(Sun { clock: 10 + F32(tick) * tick_seconds }) {
      :resting(node) = grain.place else continue
      if plant.vine.organ(node) != :fruit { continue }
      edit leaves = fed_by.get_or_insert(node, [])
      leaves.push(grain.leaf)
      if leaves.size == 320 { dropped.push(plant.tally(replace(edit leaves, []))) }
    }
  }

  expect fed_by.size == 8 and dropped.any(diet => diet.count(grains => grains > 0) > 2)
  expect plant.orchard.fallen.map(windfall => windfall.diet.map(grains => Int(grains))) == dropped
  for node, leaves in fed_by {
    fruit = plant.orchard.hanging.get(node) else panic("no fruit hangs there")
    expect Tint.all.map(tint => fruit.grains_of(tint)) == plant.tally(leaves)
    expect fruit.feeders == Set.of(leaves)
  }
}

test "windfalls rot away as time passes, and new fruit hangs in their places" {
  var plant = Plant(1)
  bask(edit plant, noon, 70)
  expect not plant.orchard.fallen.is_empty()

  for fruit in plant.vine.all(:fruit) { plant.toggle_pinch(plant.vine.stalk(fruit)) }
  bask(edit plant, midnight, 80)
  expect plant.orchard.fallen.is_empty()
  for node, fruit in plant.orchard.hanging { expect fruit.site == plant.vine.sites[node] }
}

// The lowest stem of the pink cane, which is far from the beam at noon.
fn Plant.pink_base(self) -> VeinId { @vine.stalk(@vine.nearest_joint(vec2(-39, 63))) }

fn Plant.pink_vigors(self) -> List<F32> {
  @vine.all(:leaf)
    .filter(leaf => @vine.sites[leaf].tint == :pink)
    .map(leaf => @conditions[leaf].vigor)
}

test "a pinched cane starves, and a graft around the pinch revives it" {
  var plant = Plant(1)
  plant.toggle_pinch(plant.pink_base())
  bask(edit plant, noon, 35)
  expect plant.pink_vigors().all(vigor => vigor == 0)

  expect plant.graft(plant.vine.nearest_joint(vec2(0, 45)), plant.vine.nearest_joint(vec2(-48, 47)))
  bask(edit plant, noon, 35)
  expect plant.pink_vigors().all(vigor => vigor > 0.5)
}

test "with every stem pinched, each organ's pressure goes by its own sugar alone" {
  var vine = growth.grow()
  for id in 0..vine.stems.size { vine.toggle_pinch(id) }
  sugar: List<Size> = List.filled_by(vine.sites.size, id => 1 + id % 50)
  for _ in 0..600 { vine.settle(sugar) }

  for id, node in vine.network.nodes {
    goal = match node.organ {
      :joint => 0
      :tuber => sugar[id] * 2000
      else => min(sugar[id], 40) * 10_000
    }

    expect node.pressure == goal
  }
}

test "a lit leaf whose stalk is pinched fills up, and stops making sugar" {
  var plant = Plant(1)
  leaf = plant.middle_leaf()
  plant.toggle_pinch(plant.vine.stalk(leaf))
  bask(edit plant, noon, 10)
  expect plant.census.resting[leaf] == plant.sap.grains.count(grain => grain.leaf == leaf) == 40
}

test "a lit leaf that's too full to make sugar doesn't starve" {
  var plant = Plant(1)
  leaf = plant.middle_leaf()
  plant.toggle_pinch(plant.vine.stalk(leaf))
  bask(edit plant, noon, 35)
  expect plant.is_full(leaf) and plant.conditions[leaf].vigor > 0.9
}

test "sap stops running into a pinch once the lit cane behind it is full" {
  var plant = Plant(1)
  dead_end = plant.vine.nearest_joint(vec2(6, 33))
  plant.toggle_pinch(plant.vine.stalk(dead_end))
  bask(edit plant, noon, 40)
  for vein in plant.vine.network.nodes[dead_end].veins {
    expect plant.vine.network.current(vein) == 0
  }
}

test "joints are only grafted if they aren't joined yet, and twelve times at most" {
  var plant = Plant(1)
  (grown, joints) = (plant.vine.stems.size, plant.vine.all(:joint))
  for (to, takes) in [(0, false), (1, false), (5, true), (5, false)] {
    expect plant.graft(0, to) == takes
  }

  expect not plant.graft(5, 0)
  expect plant.vine.stems.size == grown + 1

  for joint in joints { _ = plant.graft(0, joint) }
  expect plant.vine.stems.size == plant.vine.network.veins.size == grown + 12
}

// The pressure at a place, which changes evenly along a vein.
fn pressure_at(network: Network, place: Place) -> F64 {
  match place {
    :resting(node) | :stored(node) => F64(network.nodes[node].pressure)
    :flowing(id, along) => {
      vein = network.veins[id]
      (start, end) = (network.nodes[vein.from].pressure, network.nodes[vein.to].pressure)
      F64(start) + F64((end - start) * along) / F64(vein.length)
    }
  }
}

// Ticks once, and follows every grain through that tick by its serial number.
fn Plant.tick_watched(edit self, sun: Sun) {
  places = Map.of(@sap.grains, grain => (grain.serial, grain.place))
  @tick(sun.beam())
  network = @vine.network
  for grain in @sap.grains {
    before = places.get(grain.serial) else Place.resting(grain.leaf)
    if before == grain.place { continue }
    expect pressure_at(network, grain.place) <= pressure_at(network, before)
    if before is :stored(tuber) {
      stalk = network.veins[@vine.stalk(tuber)]
      expect not stalk.is_pinched
      for end in [stalk.from, stalk.to] { expect network.nodes[end].pressure < low_mark }
    }

    for place in [before, grain.place] {
      if place is :flowing(vein, _) { expect not network.veins[vein].is_pinched }
    }
  }
}

type Meddling = pinch(vein: u8) | graft(from: u8, to: u8) | move_sun(seconds: u8)

test "the whole vine keeps the laws, whatever is done to it" (steps: [Meddling; 8]) {
  set_time_limit(2m)
  var plant = Plant(1), sun = noon
  joints = plant.vine.all(:joint)
  bask(edit plant, sun, 8)
  for step in steps {
    match step {
      :pinch(vein) => plant.toggle_pinch(vein % plant.vine.stems.size)
      :graft(from, to) => _ = plant.graft(joints[from % joints.size], joints[to % joints.size])
      :move_sun(seconds) => sun = sun.after(F32(seconds))
    }

    for _ in 0..20 { plant.tick_watched(sun) }
  }
}

// Cuts a graft, and follows every grain. It knows a vein by its ends, and not by its id.
fn Plant.cut_watched(edit self, graft: VeinId) {
  before = copy self
  @cut(graft)
  (was, now) = (before.vine.network, @vine.network)
  expect @sap.ledger() == before.sap.ledger() and now.veins.size == was.veins.size - 1
  for k, grain in before.sap.grains {
    place = @sap.grains[k].place
    expect @sap.grains[k] == Grain { ..grain, place }
    expect pressure_at(now, place) <= pressure_at(was, grain.place)
    match grain.place {
      :flowing(id, _) if id == graft =>
        expect place == :resting(was.veins[id].from) or place == :resting(was.veins[id].to)
      :flowing(id, along) =>
        expect place is :flowing(same, at) and now.veins[same] == was.veins[id] and at == along
      else => expect place == grain.place
    }
  }
}

test "a cut leaves the vine as if that graft had never been made" {
  (pairs, cut) = ([(4, 20), (29, 31), (20, 31)], each(0..3))
  var plant = Plant(1), plain = Plant(1)
  for k, (from, to) in pairs {
    expect plant.graft(from, to)
    if k != cut { expect plain.graft(from, to) }
    if k == 1 { plant.toggle_pinch(plant.vine.stems.size - 1) }
    if k == 1 and k != cut { plain.toggle_pinch(plain.vine.stems.size - 1) }
  }

  plant.cut(first_graft + cut)
  expect plant.vine.network == plain.vine.network and plant.vine.stems == plain.vine.stems
}

test "cutting grafts that carry sugar loses none, and takes none uphill or out of another stem" (
  grafts: [(u8, u8, Bool); 5],
  cuts: [u8; 5],
) {
  set_time_limit(2m)
  var plant = Plant(1)
  joints = plant.vine.all(:joint)
  for (from, to, _) in grafts {
    _ = plant.graft(joints[from % joints.size], joints[to % joints.size])
  }

  bask(edit plant, noon, 8)
  for id in first_graft..plant.vine.stems.size {
    if grafts[id - first_graft].2 { plant.toggle_pinch(id) }
  }

  for cut in cuts[..plant.vine.stems.size - own_stems] {
    graft = first_graft + cut % (plant.vine.stems.size - own_stems)
    if plant.sap.is_trapped_in(plant.vine.network, graft) { plant.toggle_pinch(graft) }
    plant.cut_watched(graft)
    for _ in 0..5 { plant.tick_watched(noon) }
  }

  expect plant.vine.stems == Plant(1).vine.stems
}

test "sugar doesn't pile up without end, even if the sun never sets and the fruit is cut off" {
  set_time_limit(2m)
  var plant = Plant(1)
  for fruit in plant.vine.all(:fruit) { plant.toggle_pinch(plant.vine.stalk(fruit)) }
  bask(edit plant, noon, 150)
  saturated = plant.sap.grains.size

  bask(edit plant, noon, 150)
  expect plant.sap.grains.size <= saturated
  expect plant.census.stored.all(store => store <= tuber_capacity)
}
