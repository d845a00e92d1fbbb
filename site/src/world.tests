import shading { Vec2, direction, vec2 }
import ./commands { RingKey }
import ./draw/gourds
import ./draw/leaves
import ./hand { Target }
import ./plant/plan { Tint }
import ./ring { Ring }
import ./testing/places {
  OwnStem, air, first_graft, graft_end, graft_start, leaf_stalk, own_stems, pixel, trunk,
}
import ./testing/worlds {
  are_alike, click, drag, graft_count, graft_near, middle_of, mouse, pinches, point, ring_near, run,
  start_drag, target_at,
}

test "a drag through the air holds the beam, and the day goes on from where it's let go" {
  var world = World()
  start_drag(edit world, air, vec2(50, 60))
  run(edit world, 10)
  expect world.sun.beam().across(vec2(50, 60)).abs() < 0.01

  held = world.sun.clock
  world.release()
  run(edit world, 2)
  expect (world.sun.clock - held - 2).abs() < 0.05
    and pinches(world).is_empty()
    and graft_count(world) == 0
}

test "a flick moves the beam, even if it's over before the next tick" {
  var world = World()
  world.obey(:hold_sun)
  drag(edit world, air, vec2(50, 60))
  run(edit world, 2)
  expect world.sun.beam().light_at(vec2(50, 60)) == 1
}

test "the beam ends where it's let go, however the ticks fall" (moves: [(i8, Bool); 4]) {
  var world = unstarted()
  world.obey(:hold_sun)
  world.press(mouse(air))
  for (x, is_ticked) in moves {
    point(edit world, vec2(F32(x) / 2, 60))
    if is_ticked { world.tick() }
  }

  world.release()
  run(edit world, 1)
  expect world.sun.beam().across(vec2(F32(moves[3].0) / 2, 60)).abs() < 0.01
}

test "a drag at night brings back the sun, but a click doesn't" {
  var world = World()
  force_sun(edit world, Sun { clock: 90 })
  drag(edit world, air, air)
  run(edit world, 1)
  expect not world.sun.is_up()

  aim = vec2(F32(each(-40, 40)), 60)
  start_drag(edit world, air, aim)
  run(edit world, 1)
  expect world.sun.beam().light_at(aim) == 1
}

test "a click pinches a stem even if the hand shakes, and another lets it go" {
  var world = World()
  on_stem = world.plant.vine.stems[1].curve.at(0.5)
  for is_pinched in [true, false] {
    drag(edit world, on_stem, on_stem + vec2(0.5, 0.5))
    expect pinches(world) == if is_pinched { [1] } else { [] }
  }
}

test "a drag from one stem to another grafts them" {
  var world = World()
  drag(edit world, world.plant.vine.sites[4].at, world.plant.vine.sites[20].at + vec2(1, 0))
  expect graft_count(world) == 1 and pinches(world).is_empty()
  expect world.plant.vine.network.veins.last()?.joins(4, 20) == true
}

test "a graft that's dragged from a fruit's stalk starts on that fruit's own cane" {
  var world = World()
  stalk = world.plant.vine.stalk(world.plant.vine.all(:fruit)[6])
  base = world.plant.vine.network.veins[stalk].from
  drag(edit world, world.plant.vine.stems[stalk].curve.at(0.9), world.plant.vine.sites[4].at)
  expect world.plant.vine.network.veins.last()?.joins(base, 4) == true
}

test "a graft that's dropped in the air, or interrupted, does nothing" {
  var world = World()
  drag(edit world, world.plant.vine.sites[4].at, air)
  start_drag(edit world, world.plant.vine.sites[4].at, world.plant.vine.sites[20].at)
  world.withdraw()
  world.release()
  expect graft_count(world) == 0 and pinches(world).is_empty()
}

test "a held sun stays put, but can still be moved" {
  var world = World()
  start = world.sun.clock
  world.obey(:hold_sun)
  for command in [Command.beam_right, :beam_right, :beam_right, :beam_left] { world.obey(command) }
  run(edit world, 5)
  expect (world.sun.clock - start - 6).abs() < 0.001
}

test "a click pinches any stem, even over a leaf" {
  var world = World()
  for id in 0..world.plant.vine.stems.size {
    for is_pinched in [true, false] {
      click(edit world, world.plant.vine.stems[id].curve.at(0.5))
      expect pinches(world) == if is_pinched { [id] } else { [] }
    }
  }
}

test "every organ can be pointed at" {
  var world = World()
  for id in 0..world.plant.vine.sites.size {
    if world.plant.vine.organ(id) == :joint { continue }
    site = world.plant.site(id)
    point(edit world, site.center() + site.heading * 0.5)
    expect world.hand.target == :organ(id)
  }
}

test "a fruit is pointed at, and not the leaf behind it" {
  var world = World()
  fruit = world.plant.vine.all(:fruit)[4]
  site = world.plant.site(fruit)
  expect target_at(world, site.at + site.heading * (site.size * 0.2)) == :organ(fruit)
}

test "a leaf can't be pointed at through a fruit that has fallen in front of it" {
  var world = World()
  run(edit world, 80)
  plant = world.plant
  hidden = plant.orchard.fallen
    .map(windfall => windfall.site.center())
    .filter(
      at => plant.vine.all(:leaf).any(leaf => leaves.gap_to(at, plant, leaf, world.look().time) < 0)
    )
  expect not hidden.is_empty() and hidden.all(at => target_at(world, at) is not :organ(_))
}

test "as the vine sways under a resting mouse, the stem that's shown is what a click would get" {
  var world = World(), shown = Set<Target>()
  pointer = world.plant.vine.stems[41].curve.end
  point(edit world, pointer)
  for _ in 0..10 {
    run(edit world, 1)
    world.look_again()
    var pressed = copy world
    pressed.press(mouse(pointer))
    expect world.hand.target == pressed.hand.target
    shown.add(world.hand.target)
  }

  expect shown.size > 1
}

test "a click pinches a graft, and not the cane behind it" {
  var world = World()
  force_graft(edit world, 29, 31)
  graft = world.plant.vine.stems.size - 1
  expect target_at(world, world.plant.vine.stems[graft].curve.at(0.85)) == :stem(graft)
}

test "a click on the jaw of a clip lets it go" {
  var world = World()
  force_pinch(edit world, 1)
  expect target_at(world, world.plant.vine.stems[1].beside(0.5, F32(each(-2.5, 2.5)))) == :stem(1)
}

test "the whole face of each fruit can be pointed at, as it swells" {
  var world = World()
  for _ in 0..5 {
    for fruit in world.plant.vine.all(:fruit) {
      site = world.plant.site(fruit)
      for k in 0..12 {
        expect target_at(world, site.center() + direction(F32(k)) * (site.size * 0.35))
          == :organ(fruit)
      }
    }

    run(edit world, 10)
  }
}

// The stem whose middle is nearest to a point, if that's within 6 pixels of a window of 1344
// by 848.
fn World.spot_at(self, at: Vec2) -> Size? {
  distances = @plant.vine.stems.map(stem => (stem.curve.at(0.5) - at).length())
  distances.find(try distances.filter(distance => distance < 0.75).min())
}

test "only a fruit, a tuber or a stem's middle takes a click from a graft" (
  first: u8,
  further: u8,
) {
  var world = unstarted()
  (joints, graft) = (world.plant.vine.all(:joint), world.plant.vine.stems.size)
  force_graft(edit world, joints[first % joints.size], joints[(Int(first) + further) % joints.size])
  stem = world.plant.vine.stems.get(graft) else return
  for k in 1..10 {
    at = stem.curve.at(F32(k) / 10)
    target = target_at(world, at)
    is_covered = target is :organ(node) and world.plant.vine.organ(node) is :fruit | :tuber
    expect target == :stem(world.spot_at(at) else graft) or is_covered
  }
}

test "a graft doesn't snap to the joint that it began at" {
  var world = World()
  start = world.plant.vine.sites[4].at
  start_drag(edit world, start, start + vec2(0, 1.5))
  expect world.hand.grip is :grafting(4, none, _)
}

test "starting over while a graft is being clicked leaves nothing to pinch" {
  var world = World()
  drag(edit world, world.plant.vine.sites[4].at, world.plant.vine.sites[20].at)
  graft = world.plant.vine.stems.size - 1
  world.press(mouse(world.plant.vine.stems[graft].curve.at(0.7)))
  expect world.hand.target == :stem(graft)

  world.obey(:start_over)
  world.release()
  expect graft_count(world) == 0 and pinches(world).is_empty()
}

test "pointing near a leaf's edge finds that leaf, and not the one behind or beside it" {
  (edge, middle, tint) = each(
    (pixel(320, 538), pixel(315, 515), Tint.pink),
    (pixel(408, 604), pixel(390, 600), Tint.red),
  )

  var world = World()
  point(edit world, middle)
  :organ(leaf) = world.hand.target else panic("there's no leaf there")
  point(edit world, edge)
  expect world.hand.target == :organ(leaf) and world.plant.vine.sites[leaf].tint == tint
}

test "a click pinches a leaf's stalk that's under a graft, and another lets it go" {
  (from, to, on_stalk, tint) = each(
    (graft_start, graft_end, leaf_stalk, Tint.blue),
    (pixel(318, 475), pixel(543, 499), pixel(529, 494), Tint.violet),
    (pixel(780, 586), pixel(1122, 596), pixel(795, 582), Tint.orange),
  )

  var world = World()
  vine = copy world.plant.vine
  leaf = vine.all(:leaf).first_where(id => vine.stems[vine.stalk(id)].gap_to(on_stalk) < 0)
    else panic("there's no stalk there")
  drag(edit world, from, to)
  graft = world.plant.vine.stems[first_graft]
  expect vine.sites[leaf].tint == tint and graft.gap_to(on_stalk) < 0

  click(edit world, on_stalk)
  expect pinches(world) == [vine.stalk(leaf)]
  click(edit world, on_stalk)
  expect pinches(world).is_empty()
  click(edit world, graft.curve.at(0.5))
  expect pinches(world) == [first_graft]
}

type Grafting = between(u8, u8) | over(OwnStem)

test "a click at any stem's middle pinches just that stem, whatever is grafted or pinched" (
  grafts: [(Grafting, Bool); 12],
  pinched: List<OwnStem>,
) {
  set_time_limit(2m)
  var world = unstarted()
  joints = world.plant.vine.all(:joint)
  for (graft, is_pinched) in grafts {
    match graft {
      :between(a, b) => force_graft(edit world, joints[a % joints.size], joints[b % joints.size])
      :over(stem) => graft_near(edit world, middle_of(world, stem))
    }

    if is_pinched { force_pinch(edit world, world.plant.vine.stems.size - 1) }
  }

  for id in pinched { force_pinch(edit world, id) }
  for id in 0..own_stems {
    for _ in 0..2 {
      var expected = copy world.plant.vine.network
      expected.toggle_pinch(id)
      click(edit world, world.plant.vine.stems[id].curve.at(0.5))
      expect world.plant.vine.network == expected
    }
  }
}

test "each stem's spot is 8 pixels across, and the nearer middle wins where spots meet" {
  set_time_limit(2m)
  crossed = each(0..own_stems)
  var world = unstarted()
  for _ in 0..3 { graft_near(edit world, middle_of(world, crossed)) }
  for id in first_graft..first_graft + 3 { force_pinch(edit world, id) }
  for id in [crossed, first_graft, first_graft + 1, first_graft + 2] {
    for k in 0..20 {
      at = world.plant.vine.stems[id].curve.at(0.5) + direction(F32(k)) * (F32(k % 5) / 8)
      owner = world.spot_at(at) else panic("that's in a spot")
      target = target_at(world, at)
      is_under_fruit = target is :organ(fruit)
        and world.plant.vine.organ(fruit) == :fruit
        and gourds.gap_to(at, world.plant.site(fruit), 0) <= 0
      expect target == :stem(owner) or is_under_fruit
    }
  }
}

test "a fruit keeps its click where a graft's middle is behind it" {
  var world = World()
  fruit = world.plant.vine.all(:fruit)[1]
  graft_near(edit world, world.plant.site(fruit).center())
  expect target_at(world, world.plant.vine.stems[first_graft].curve.at(0.5)) == :organ(fruit)
}

// No graft's middle can be behind a tuber. This is the nearest, at 3 pixels from its skin.
test "a tuber keeps its click where a graft is behind it, and not where the graft shows" {
  var world = World()
  tuber = world.plant.vine.all(:tuber)[1]
  graft_near(edit world, world.plant.site(tuber).center())
  graft = world.plant.vine.stems[first_graft]
  behind = graft.curve.at(0.43) + vec2(0, 0.5)
  expect graft.gap_to(behind) < 0 and target_at(world, behind) == :organ(tuber)
  expect target_at(world, graft.middle()) == :stem(first_graft)
}

// Sweeps the ring over a square that's 17 steps wide, and leaves it on the stem if it finds that.
fn ring_on(stem: Size, edit world: World) -> Ring? {
  var ring = ring_near(edit world, middle_of(world, stem) - 8)
  for row in 0..17 {
    for _ in 0..17 {
      ring.obey(if row % 2 == 0 { :right } else { :left }, edit world)
      if world.hand.target == :stem(stem) { return ring }
    }

    ring.obey(:down, edit world)
  }

  none
}

test "the ring and P pinch a leaf's stalk that's under a graft" {
  var world = World()
  drag(edit world, pixel(318, 475), pixel(543, 499))
  var ring = ring_near(edit world, pixel(529, 494))
  ring.obey(:pinch, edit world)
  expect graft_count(world) == 1 and pinches(world) == [143]
}

test "the ring can pinch a leaf's stalk that three grafts cross" {
  var world = World()
  for _ in 0..3 { graft_near(edit world, middle_of(world, 137)) }
  var ring = ring_on(137, edit world) else panic("the ring can't stop on it")
  ring.obey(:pinch, edit world)
  expect pinches(world) == [137]
}

fn World.crowded(stem: Size) -> World {
  var world = unstarted()
  for k in 0..12 {
    graft_near(edit world, middle_of(world, stem))
    if k % 2 == 0 { force_pinch(edit world, first_graft + k) }
  }

  world
}

fn World.pinch_and_let_go_by_ring(edit self, stem: Size) {
  for _ in 0..2 {
    var ring = ring_on(stem, edit self) else panic("the ring can't stop on stem {stem}")
    var expected = copy @plant.vine.network
    expected.toggle_pinch(stem)
    ring.obey(:pinch, edit self)
    expect @plant.vine.network == expected
  }
}

test "the ring can pinch any stem, with twelve grafts as near to its middle as they can be" {
  set_time_limit(4m)
  for stem in 0..own_stems {
    var world = World.crowded(stem)
    world.pinch_and_let_go_by_ring(stem)
  }
}

test "the ring can pinch each graft in such a crowd, unless a fruit or a tuber hides its middle" (
  stem: OwnStem,
) {
  set_time_limit(4m)
  var world = World.crowded(stem)
  for graft in first_graft..first_graft + 12 {
    if target_at(world, middle_of(world, graft)) is :organ(_) { continue }
    world.pinch_and_let_go_by_ring(graft)
  }
}

test "once P has let go of a clip by its jaw, the ring is on what the next P would pinch" {
  var world = World()
  force_pinch(edit world, 1)
  var ring = ring_near(edit world, world.plant.vine.stems[1].beside(0.5, 2.5))
  ring.obey(:pinch, edit world)
  expect pinches(world).is_empty() and world.hand.target != :stem(1)
}

test "after any key, the stem that's shown is the one that P would pinch" (
  crossed: OwnStem,
  keys: [RingKey; 30],
) {
  set_time_limit(2m)
  var world = World.crowded(crossed)
  var ring = ring_near(edit world, middle_of(world, crossed))
  for key in keys {
    ring.obey(key, edit world)
    if not ring.is_shown or world.hand.grip != :open { continue }
    var expected = copy world.plant.vine.network, next_world = copy world, next_ring = copy ring
    if world.hand.target is :stem(id) { expected.toggle_pinch(id) }
    next_ring.obey(:pinch, edit next_world)
    expect next_world.plant.vine.network == expected
  }
}

fn World.stores(self) -> List<Size> { @plant.vine.all(:tuber).map(id => @plant.census.stored[id]) }

fn World.click_tuber_stalks(edit self) {
  for tuber in @plant.vine.all(:tuber) {
    click(edit self, middle_of(self, @plant.vine.stalk(tuber)))
  }
}

fn World.run_until_night(edit self) {
  while not @sun.is_up() { @tick() }
  while @sun.is_up() { @tick() }
}

test "pinched tubers keep their stores for two days, and give them up once they're let go" {
  set_time_limit(4m)
  var world = World()
  run(edit world, 82)
  world.click_tuber_stalks()
  expect pinches(world).size == 4 and world.stores()[0] > 0
  for _ in 0..2 * 108 * ticks_per_second {
    before = world.stores()
    world.tick()
    for k, store in world.stores() { expect store >= before[k] }
  }

  world.run_until_night()
  kept = world.stores()
  world.click_tuber_stalks()
  run(edit world, 25)
  expect not world.sun.is_up()
  for k, store in world.stores() { expect store < kept[k] }
}

test "left alone, the tubers give the vine over 1,000 grains in the third night" {
  set_time_limit(4m)
  var world = World()
  for _ in 0..3 { world.run_until_night() }
  at_dusk = world.stores().sum()
  while not world.sun.is_up() { world.tick() }
  expect at_dusk - world.stores().sum() > 1000
}

test "a pause holds the sun and the grains, and a skip or a move of the beam waits for a step" {
  var world = World(), unpaused = World()
  world.obey(:pause)
  for command in each([Command.skip], [Command.beam_left], [Command.beam_right]) {
    world.obey(command)
    unpaused.obey(command)
  }

  run(edit world, 60)
  expect are_alike(world, World()) and world.is_sun_waiting()

  world.obey(:step)
  run(edit unpaused, 1)
  expect are_alike(world, unpaused) and world.is_paused
  expect (world.sun.clock - 29).abs() > 1
}

test "while it's paused the vine can be pinched and grafted, and a drag of the beam waits" {
  var world = World()
  world.obey(:pause)
  click(edit world, trunk)
  drag(edit world, world.plant.vine.sites[4].at, world.plant.vine.sites[20].at)
  drag(edit world, air, vec2(50, 60))
  run(edit world, 5)
  expect pinches(world).size == 1 and graft_count(world) == 1 and world.sun == World().sun

  world.obey(:pause)
  run(edit world, 1)
  expect world.sun.beam().light_at(vec2(50, 60)) == 1
}

test "a step pauses a running vine after one second, even from partway through another" {
  var world = World()
  for _ in 0..25 { world.keep_time() }
  world.obey(:step)
  run(edit world, 1)
  expect world.ticks == World().ticks + 85 and world.is_paused
}

test "starting over keeps a pause, and doesn't make one" {
  var world = World()
  is_paused = each(false, true)
  run(edit world, 1)
  if is_paused { world.obey(:pause) }
  world.obey(:start_over)
  expect world.is_paused == is_paused and are_alike(world, World())
}
