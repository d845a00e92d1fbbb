import ./pointing { Target }
import ./testing/places { OwnStem, first_graft, own_stems, pixel }
import ./testing/worlds { drag, graft_count, graft_near, middle_of, pinches, ring_near, target_at }
import ./world { force_pinch, unstarted }

test "the ring can stop on every stem and every organ" {
  set_time_limit(2m)
  var world = World(), ring = Ring(), found = Set<Target>()
  for _ in 0..200 { ring.obey(:left, edit world) }
  for _ in 0..200 { ring.obey(:up, edit world) }
  expect ring.at == stage.top_left

  for row in 0..106 {
    for _ in 0..168 {
      ring.obey(if row % 2 == 0 { :right } else { :left }, edit world)
      found.add(world.hand.target)
    }

    ring.obey(:down, edit world)
  }

  for id in 0..world.plant.vine.stems.size { expect found.has(:stem(id)) }
  for id, node in world.plant.vine.network.nodes {
    expect found.has(:organ(id)) == (node.organ != :joint)
  }
}

test "a hidden ring changes nothing, and nor does a graft that's given up" {
  var world = World(), ring = Ring()
  before = copy world.plant.vine.network
  far_down = List.filled(9, RingKey.down)
  keys: List<RingKey> = each(
    [:pinch],
    [:down, :put_away, :pinch],
    [:graft] + far_down + [:graft],
    [:down, :graft, :graft],
    [:down, :graft] + far_down + [:put_away, :graft, :graft],
  )

  for key in keys { ring.obey(key, edit world) }
  expect world.plant.vine.network == before
}

// Sweeps the ring over a square that's 17 steps wide, and leaves it on the stem if it finds that.
fn ring_on(edit world: World, stem: Size) -> Ring? {
  var ring = ring_near(edit world, middle_of(world, stem) - 8)
  for row in 0..17 {
    for _ in 0..17 {
      ring.obey(if row % 2 == 0 { :right } else { :left }, edit world)
      if world.hand.target == :stem(stem) { return ring }
    }

    ring.obey(:down, edit world)
  }

  none
}

test "the ring and P pinch a leaf's stalk that's under a graft" {
  var world = World()
  drag(edit world, pixel(318, 475), pixel(543, 499))
  var ring = ring_near(edit world, pixel(529, 494))
  ring.obey(:pinch, edit world)
  expect graft_count(world) == 1 and pinches(world) == [143]
}

test "the ring can pinch a leaf's stalk that three grafts cross" {
  var world = World()
  for _ in 0..3 { graft_near(edit world, middle_of(world, 137)) }
  var ring = ring_on(edit world, 137) else panic("the ring can't stop on it")
  ring.obey(:pinch, edit world)
  expect pinches(world) == [137]
}

fn crowded(stem: Size) -> World {
  var world = unstarted()
  for k in 0..12 {
    graft_near(edit world, middle_of(world, stem))
    if k % 2 == 0 { force_pinch(edit world, first_graft + k) }
  }

  world
}

fn pinch_and_let_go(edit world: World, stem: Size) {
  for _ in 0..2 {
    var ring = ring_on(edit world, stem) else panic("the ring can't stop on stem {stem}")
    var expected = copy world.plant.vine.network
    expected.toggle_pinch(stem)
    ring.obey(:pinch, edit world)
    expect world.plant.vine.network == expected
  }
}

test "the ring can pinch any stem, with twelve grafts as near to its middle as they can be" {
  set_time_limit(4m)
  for stem in 0..own_stems {
    var world = crowded(stem)
    pinch_and_let_go(edit world, stem)
  }
}

test "the ring can pinch each graft in such a crowd, unless a fruit or a tuber hides its middle" (
  stem: OwnStem,
) {
  set_time_limit(4m)
  var world = crowded(stem)
  for graft in first_graft..first_graft + 12 {
    if target_at(world, middle_of(world, graft)) is :organ(_) { continue }
    pinch_and_let_go(edit world, graft)
  }
}

test "once P has let go of a clip by its jaw, the ring is on what the next P would pinch" {
  var world = World()
  force_pinch(edit world, 1)
  var ring = ring_near(edit world, world.plant.vine.stems[1].beside(0.5, 2.5))
  ring.obey(:pinch, edit world)
  expect pinches(world).is_empty() and world.hand.target != :stem(1)
}

test "after any key, the stem that's shown is the one that P would pinch" (
  crossed: OwnStem,
  keys: [RingKey; 30],
) {
  set_time_limit(2m)
  var world = crowded(crossed)
  var ring = ring_near(edit world, middle_of(world, crossed))
  for key in keys {
    ring.obey(key, edit world)
    if not ring.is_shown or world.hand.grip != :open { continue }
    var expected = copy world.plant.vine.network, next_world = copy world, next_ring = copy ring
    if world.hand.target is :stem(id) { expected.toggle_pinch(id) }
    next_ring.obey(:pinch, edit next_world)
    expect next_world.plant.vine.network == expected
  }
}
