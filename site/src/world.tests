import shading { Vec2, direction, vec2 }
import ./commands { RingKey }
import ./draw/gourds
import ./draw/leaves
import ./hand { Target }
import ./plant/plan { Tint }
import ./plant/vine { Stem }
import ./ring { Ring }

fn touch(at: Vec2) -> Touch { Touch { at, reach: 1 } }

fn World.run(edit self, seconds: Size) {
  for _ in 0..seconds * ticks_per_second { @tick() }
}

fn World.drag(edit self, from: Vec2, to: Vec2) {
  @press(touch(from))
  @move(touch(from.mix(to, 0.5)))
  @move(touch(to))
}

fn World.pinches(self) -> Int { @plant.vine.network.veins.count(vein => vein.is_pinched) }

fn World.grafts(self) -> Int { @plant.vine.stems.count(stem => stem.is_graft) }

// A world with no head start, which is much quicker to make.
pub fn unstarted() -> World { World { plant: Plant(1), sun: sun.morning, hand: Hand() } }

const open_air: Vec2 = vec2(-10, 18)

test "a drag through the air holds the beam, and the day goes on from where it's let go" {
  var world = World()
  world.drag(open_air, vec2(50, 60))
  world.run(10)
  expect world.sun.beam().across(vec2(50, 60)).abs() < 0.01

  held = world.sun.clock
  world.release()
  world.run(2)
  expect (world.sun.clock - held - 2).abs() < 0.05 and world.pinches() + world.grafts() == 0
}

test "a flick moves the beam, even if it's over before the next tick" {
  var world = World()
  world.obey(:hold_sun)
  world.drag(open_air, vec2(50, 60))
  world.release()
  world.run(2)
  expect world.sun.beam().light_at(vec2(50, 60)) == 1
}

test "the beam ends where it's let go, however the ticks fall" (moves: [(i8, Bool); 4]) {
  var world = World { plant: Plant(1), sun: sun.morning, hand: Hand(), is_sun_held: true }
  world.press(touch(open_air))
  for (x, is_ticked) in moves {
    world.move(touch(vec2(F32(x) / 2, 60)))
    if is_ticked { world.tick() }
  }

  world.release()
  world.run(1)
  expect world.sun.beam().across(vec2(F32(moves[3].0) / 2, 60)).abs() < 0.01
}

test "a drag at night brings back the sun, but a click doesn't" {
  var world = World()
  world.sun = Sun { clock: 90 }
  world.drag(open_air, open_air)
  world.release()
  world.run(1)
  expect not world.sun.is_up()

  aim = vec2(F32(each(-40, 40)), 60)
  world.drag(open_air, aim)
  world.run(1)
  expect world.sun.beam().light_at(aim) == 1
}

test "a click pinches a stem even if the hand shakes, and another lets it go" {
  var world = World()
  on_stem = world.plant.vine.stems[1].curve.at(0.5)
  for pinches in [1, 0] {
    world.drag(on_stem, on_stem + vec2(0.5, 0.5))
    world.release()
    expect world.pinches() == pinches
      and world.plant.vine.network.veins[1].is_pinched == (pinches == 1)
  }
}

test "a drag from one stem to another grafts them" {
  var world = World()
  world.drag(world.plant.vine.sites[4].at, world.plant.vine.sites[20].at + vec2(1, 0))
  world.release()
  expect world.grafts() == 1 and world.pinches() == 0
  expect world.plant.vine.network.veins.last()?.joins(4, 20) == true
}

test "a graft that's dragged from a fruit's stalk starts on that fruit's own cane" {
  var world = World()
  stalk = world.plant.vine.stalk(world.plant.vine.all(:fruit)[6])
  base = world.plant.vine.network.veins[stalk].from
  world.drag(world.plant.vine.stems[stalk].curve.at(0.9), world.plant.vine.sites[4].at)
  world.release()
  expect world.plant.vine.network.veins.last()?.joins(base, 4) == true
}

test "a graft that's dropped in the air, or interrupted, does nothing" {
  var world = World()
  world.drag(world.plant.vine.sites[4].at, open_air)
  world.release()
  world.drag(world.plant.vine.sites[4].at, world.plant.vine.sites[20].at)
  world.withdraw()
  world.release()
  expect world.grafts() == 0 and world.pinches() == 0
}

test "a held sun stays put, but can still be moved" {
  var world = World()
  start = world.sun.clock
  world.obey(:hold_sun)
  for command in [Command.beam_right, :beam_right, :beam_right, :beam_left] { world.obey(command) }
  world.run(5)
  expect (world.sun.clock - start - 6).abs() < 0.001
}

test "a click pinches any stem, even over a leaf" {
  var world = World()
  for id in 0..world.plant.vine.stems.size {
    for pinches in [1, 0] {
      world.press(touch(world.plant.vine.stems[id].curve.at(0.5)))
      world.release()
      expect world.pinches() == pinches
        and world.plant.vine.network.veins[id].is_pinched == (pinches == 1)
    }
  }
}

test "every organ can be pointed at" {
  var world = World()
  for id in 0..world.plant.vine.sites.size {
    if world.plant.vine.organ(id) == :joint { continue }
    site = world.plant.site(id)
    world.move(touch(site.center() + site.heading * 0.5))
    expect world.hand.target == :organ(id)
  }
}

fn World.target_at(self, at: Vec2) -> Target {
  var hand = Hand()
  hand.move(touch(at), @plant, @look())
  hand.target
}

test "a fruit is pointed at, and not the leaf behind it" {
  var world = World()
  fruit = world.plant.vine.all(:fruit)[4]
  site = world.plant.site(fruit)
  expect world.target_at(site.at + site.heading * (site.size * 0.2)) == :organ(fruit)
}

test "a leaf can't be pointed at through a fruit that has fallen in front of it" {
  var world = World()
  world.run(80)
  plant = world.plant
  hidden = plant.orchard.fallen
    .map(windfall => windfall.site.center())
    .filter(
      at => plant.vine.all(:leaf).any(leaf => leaves.gap_to(at, plant, leaf, world.look().time) < 0)
    )
  expect not hidden.is_empty() and hidden.all(at => world.target_at(at) is not :organ(_))
}

test "as the vine sways under a resting mouse, the stem that's shown is what a click would get" {
  var world = World(), shown = Set<Target>()
  pointer = touch(world.plant.vine.stems[41].curve.end)
  world.move(pointer)
  for _ in 0..10 {
    world.run(1)
    world.look_again()
    var pressed = copy world
    pressed.press(pointer)
    expect world.hand.target == pressed.hand.target
    shown.add(world.hand.target)
  }

  expect shown.size > 1
}

test "a click pinches a graft, and not the cane behind it" {
  var world = World()
  world.plant.graft(29, 31)
  graft = world.plant.vine.stems.size - 1
  expect world.target_at(world.plant.vine.stems[graft].curve.at(0.85)) == :stem(graft)
}

test "a click on the jaw of a clip lets it go" {
  var world = World()
  world.plant.toggle_pinch(1)
  expect world.target_at(world.plant.vine.stems[1].beside(0.5, F32(each(-2.5, 2.5)))) == :stem(1)
}

test "the whole face of each fruit can be pointed at, as it swells" {
  var world = World()
  for _ in 0..5 {
    for fruit in world.plant.vine.all(:fruit) {
      site = world.plant.site(fruit)
      for k in 0..12 {
        expect world.target_at(site.center() + direction(F32(k)) * (site.size * 0.35))
          == :organ(fruit)
      }
    }

    world.run(10)
  }
}

// The stem whose middle is nearest to a point, if that's within 6 pixels of a window of 1344
// by 848.
fn World.spot_at(self, at: Vec2) -> Size? {
  distances = @plant.vine.stems.map(stem => (stem.curve.at(0.5) - at).length())
  distances.find(try distances.filter(distance => distance < 0.75).min())
}

test "only a fruit, a tuber or a stem's middle takes a click from a graft" (
  first: u8,
  further: u8,
) {
  var world = unstarted()
  (joints, graft) = (world.plant.vine.all(:joint), world.plant.vine.stems.size)
  world.plant.graft(joints[first % joints.size], joints[(Int(first) + further) % joints.size])
  stem = world.plant.vine.stems.get(graft) else return
  for k in 1..10 {
    at = stem.curve.at(F32(k) / 10)
    target = world.target_at(at)
    is_covered = target is :organ(node) and world.plant.vine.organ(node) is :fruit | :tuber
    expect target == :stem(world.spot_at(at) else graft) or is_covered
  }
}

test "a graft doesn't snap to the joint that it began at" {
  var world = World()
  start = world.plant.vine.sites[4].at
  world.drag(start, start + vec2(0, 1.5))
  expect world.hand.grip is :grafting(4, none, _)
}

test "starting over while a graft is being clicked leaves nothing to pinch" {
  var world = World()
  world.drag(world.plant.vine.sites[4].at, world.plant.vine.sites[20].at)
  world.release()
  graft = world.plant.vine.stems.size - 1
  world.press(touch(world.plant.vine.stems[graft].curve.at(0.7)))
  expect world.hand.target == :stem(graft)

  world.obey(:start_over)
  world.release()
  expect world.grafts() == 0 and world.pinches() == 0
}

// A mouse in a window of 1344 by 848, where each of the world's units is 8 pixels.
pub fn mouse(x: F32, y: F32) -> Touch {
  Touch { at: vec2(x / 8 - 84, y / 8 - 6), reach: 7.0 / 8.0 }
}

test "pointing near a leaf's edge finds that leaf, and not the one behind or beside it" {
  (edge, middle, tint) = each(
    (mouse(320, 538), mouse(315, 515), Tint.pink),
    (mouse(408, 604), mouse(390, 600), Tint.red),
  )

  var world = World()
  world.move(middle)
  :organ(leaf) = world.hand.target else panic("there's no leaf there")
  world.move(edge)
  expect world.hand.target == :organ(leaf) and world.plant.vine.sites[leaf].tint == tint
}

fn World.pinched(self) -> List<Int> {
  var found = List<Int>()
  for id, vein in @plant.vine.network.veins {
    if vein.is_pinched { found.push(id) }
  }

  found
}

fn World.click(edit self, pointer: Touch) {
  @press(pointer)
  @release()
}

test "a click pinches a leaf's stalk that's under a graft, and another lets it go" {
  (from, to, on_stalk, tint) = each(
    (mouse(521, 376), mouse(672, 508), mouse(662, 496), Tint.blue),
    (mouse(318, 475), mouse(543, 499), mouse(529, 494), Tint.violet),
    (mouse(780, 586), mouse(1122, 596), mouse(795, 582), Tint.orange),
  )

  var world = World()
  vine = copy world.plant.vine
  leaf = vine.all(:leaf).first_where(id => vine.stems[vine.stalk(id)].gap_to(on_stalk.at) < 0)
    else panic("there's no stalk there")
  world.press(from)
  world.move(to)
  world.release()
  graft = world.plant.vine.stems[169]
  expect vine.sites[leaf].tint == tint and graft.gap_to(on_stalk.at) < 0

  world.click(on_stalk)
  expect world.pinched() == [vine.stalk(leaf)]
  world.click(on_stalk)
  expect world.pinched().is_empty()
  world.click(Touch { ..on_stalk, at: graft.curve.at(0.5) })
  expect world.pinched() == [169]
}

fn World.graft_over(edit self, stem: Size) { @graft_near(@plant.vine.stems[stem].middle()) }

// Ties on the graft whose middle is the nearest to a point, of those that the vine would take.
fn World.graft_near(edit self, point: Vec2) {
  vine = copy @plant.vine
  joints = vine.all(:joint)
  (from, to) = joints
      .flat_map(a => joints.filter(b => a < b).map(b => (a, b)))
      .sorted_by(((a, b)) => {
        graft = Stem.graft(vine.sites[a].at, vine.sites[b].at)
        (graft.middle() - point).length()
      })
      .first_where(((a, b)) => vine.graft_refusal(a, b) is none)
    else panic("the vine takes no more grafts")
  @plant.graft(from, to)
}

type OwnStem = u8 where it < 169
type Grafting = between(u8, u8) | over(OwnStem)

test "a click at any stem's middle pinches just that stem, whatever is grafted or pinched" (
  grafts: [(Grafting, Bool); 12],
  pinches: List<OwnStem>,
) {
  set_time_limit(2m)
  var world = unstarted()
  joints = world.plant.vine.all(:joint)
  for (graft, is_pinched) in grafts {
    match graft {
      :between(a, b) => world.plant.graft(joints[a % joints.size], joints[b % joints.size])
      :over(stem) => world.graft_over(stem)
    }

    if is_pinched { world.plant.toggle_pinch(world.plant.vine.stems.size - 1) }
  }

  for id in pinches { world.plant.toggle_pinch(id) }
  for id in 0..169 {
    for _ in 0..2 {
      var expected = copy world.plant.vine.network
      expected.toggle_pinch(id)
      world.click(touch(world.plant.vine.stems[id].curve.at(0.5)))
      expect world.plant.vine.network == expected
    }
  }
}

test "each stem's spot is 8 pixels across, and the nearer middle wins where spots meet" {
  set_time_limit(2m)
  crossed = each(0..169)
  var world = unstarted()
  for _ in 0..3 { world.graft_over(crossed) }
  for id in 169..172 { world.plant.toggle_pinch(id) }
  for id in [crossed, 169, 170, 171] {
    for k in 0..20 {
      at = world.plant.vine.stems[id].curve.at(0.5) + direction(F32(k)) * (F32(k % 5) / 8)
      owner = world.spot_at(at) else panic("that's in a spot")
      target = world.target_at(at)
      is_under_fruit = target is :organ(fruit)
        and world.plant.vine.organ(fruit) == :fruit
        and gourds.gap_to(at, world.plant.site(fruit), 0) <= 0
      expect target == :stem(owner) or is_under_fruit
    }
  }
}

test "a fruit keeps its click where a graft's middle is behind it" {
  var world = World()
  fruit = world.plant.vine.all(:fruit)[1]
  world.graft_near(world.plant.site(fruit).center())
  expect world.target_at(world.plant.vine.stems[169].curve.at(0.5)) == :organ(fruit)
}

// No graft's middle can be behind a tuber. This is the nearest, at 3 pixels from its skin.
test "a tuber keeps its click where a graft is behind it, and not where the graft shows" {
  var world = World()
  tuber = world.plant.vine.all(:tuber)[1]
  world.graft_near(world.plant.site(tuber).center())
  graft = world.plant.vine.stems[169]
  behind = graft.curve.at(0.43) + vec2(0, 0.5)
  expect graft.gap_to(behind) < 0 and world.target_at(behind) == :organ(tuber)
  expect world.target_at(graft.middle()) == :stem(169)
}

// Takes the ring from the crown to the stop that's nearest to a point.
pub fn ring_near(point: Vec2, edit world: World) -> Ring {
  var ring = Ring()
  steps = (point - plan.crown).map(x => x.round())
  for _ in 0..steps.x.abs().to_int_clamped(0, 168) {
    ring.obey(if steps.x < 0 { :left } else { :right }, edit world)
  }

  for _ in 0..steps.y.abs().to_int_clamped(0, 106) {
    ring.obey(if steps.y < 0 { :up } else { :down }, edit world)
  }

  ring
}

// Sweeps the ring over a square that's 17 steps wide, and leaves it on the stem if it finds that.
fn ring_on(stem: Size, edit world: World) -> Ring? {
  var ring = ring_near(world.plant.vine.stems[stem].middle() - 8, edit world)
  for row in 0..17 {
    for _ in 0..17 {
      ring.obey(if row % 2 == 0 { :right } else { :left }, edit world)
      if world.hand.target == :stem(stem) { return ring }
    }

    ring.obey(:down, edit world)
  }

  none
}

test "the ring and P pinch a leaf's stalk that's under a graft" {
  var world = World()
  world.press(mouse(318, 475))
  world.move(mouse(543, 499))
  world.release()
  var ring = ring_near(mouse(529, 494).at, edit world)
  ring.obey(:pinch, edit world)
  expect world.grafts() == 1 and world.pinched() == [143]
}

test "the ring can pinch a leaf's stalk that three grafts cross" {
  var world = World()
  for _ in 0..3 { world.graft_over(137) }
  var ring = ring_on(137, edit world) else panic("the ring can't stop on it")
  ring.obey(:pinch, edit world)
  expect world.pinched() == [137]
}

fn World.crowded(stem: Size) -> World {
  var world = unstarted()
  for k in 0..12 {
    world.graft_over(stem)
    if k % 2 == 0 { world.plant.toggle_pinch(169 + k) }
  }

  world
}

fn World.pinch_and_let_go_by_ring(edit self, stem: Size) {
  for _ in 0..2 {
    var ring = ring_on(stem, edit self) else panic("the ring can't stop on stem {stem}")
    var expected = copy @plant.vine.network
    expected.toggle_pinch(stem)
    ring.obey(:pinch, edit self)
    expect @plant.vine.network == expected
  }
}

test "the ring can pinch any stem, with twelve grafts as near to its middle as they can be" {
  set_time_limit(4m)
  for stem in 0..169 {
    var world = World.crowded(stem)
    world.pinch_and_let_go_by_ring(stem)
  }
}

test "the ring can pinch each graft in such a crowd, unless a fruit or a tuber hides its middle" (
  stem: OwnStem,
) {
  set_time_limit(4m)
  var world = World.crowded(stem)
  for graft in 169..181 {
    if world.target_at(world.plant.vine.stems[graft].middle()) is :organ(_) { continue }
    world.pinch_and_let_go_by_ring(graft)
  }
}

test "once P has let go of a clip by its jaw, the ring is on what the next P would pinch" {
  var world = World()
  world.plant.toggle_pinch(1)
  var ring = ring_near(world.plant.vine.stems[1].beside(0.5, 2.5), edit world)
  ring.obey(:pinch, edit world)
  expect world.pinched().is_empty() and world.hand.target != :stem(1)
}

test "after any key, the stem that's shown is the one that P would pinch" (
  crossed: OwnStem,
  keys: [RingKey; 30],
) {
  set_time_limit(2m)
  var world = World.crowded(crossed)
  var ring = ring_near(world.plant.vine.stems[crossed].middle(), edit world)
  for key in keys {
    ring.obey(key, edit world)
    if not ring.is_shown or world.hand.grip != :open { continue }
    var expected = copy world.plant.vine.network, next_world = copy world, next_ring = copy ring
    if world.hand.target is :stem(id) { expected.toggle_pinch(id) }
    next_ring.obey(:pinch, edit next_world)
    expect next_world.plant.vine.network == expected
  }
}

fn World.stores(self) -> List<Size> { @plant.vine.all(:tuber).map(id => @plant.census.stored[id]) }

fn World.click_tuber_stalks(edit self) {
  for tuber in @plant.vine.all(:tuber) {
    @click(touch(@plant.vine.stems[@plant.vine.stalk(tuber)].middle()))
  }
}

fn World.run_until_night(edit self) {
  while not @sun.is_up() { @tick() }
  while @sun.is_up() { @tick() }
}

test "pinched tubers keep their stores for two days, and give them up once they're let go" {
  set_time_limit(4m)
  var world = World()
  world.run(82)
  world.click_tuber_stalks()
  expect world.pinches() == 4 and world.stores()[0] > 0
  for _ in 0..2 * 108 * ticks_per_second {
    before = world.stores()
    world.tick()
    for k, store in world.stores() { expect store >= before[k] }
  }

  world.run_until_night()
  kept = world.stores()
  world.click_tuber_stalks()
  world.run(25)
  expect not world.sun.is_up()
  for k, store in world.stores() { expect store < kept[k] }
}

test "left alone, the tubers give the vine over 1,000 grains in the third night" {
  set_time_limit(4m)
  var world = World()
  for _ in 0..3 { world.run_until_night() }
  at_dusk = world.stores().sum()
  while not world.sun.is_up() { world.tick() }
  expect at_dusk - world.stores().sum() > 1000
}

pub fn wait(edit world: World, seconds: Size) {
  for _ in 0..seconds * ticks_per_second { world.keep_time() }
}

pub fn are_alike(world: World, other: World) -> Bool {
  world.sun == other.sun
    and world.plant.sap.grains == other.plant.sap.grains
    and world.plant.sap.ledger() == other.plant.sap.ledger()
    and world.plant.vine.network == other.plant.vine.network
}

test "a pause holds the sun and the grains, and a skip or a move of the beam waits for a step" {
  var world = World(), unpaused = World()
  world.obey(:pause)
  for command in each([Command.skip], [Command.beam_left], [Command.beam_right]) {
    world.obey(command)
    unpaused.obey(command)
  }

  wait(edit world, 60)
  expect are_alike(world, World()) and world.is_sun_waiting()

  world.obey(:step)
  wait(edit unpaused, 1)
  expect are_alike(world, unpaused) and world.is_paused
  expect (world.sun.clock - 29).abs() > 1
}

test "while it's paused the vine can be pinched and grafted, and a drag of the beam waits" {
  var world = World()
  world.obey(:pause)
  world.click(mouse(614, 581))
  world.drag(world.plant.vine.sites[4].at, world.plant.vine.sites[20].at)
  world.release()
  world.drag(open_air, vec2(50, 60))
  world.release()
  wait(edit world, 5)
  expect world.pinches() == 1 and world.grafts() == 1 and world.sun == World().sun

  world.obey(:pause)
  wait(edit world, 1)
  expect world.sun.beam().light_at(vec2(50, 60)) == 1
}

test "a step pauses a running vine after one second, even from partway through another" {
  var world = World()
  for _ in 0..25 { world.keep_time() }
  world.obey(:step)
  wait(edit world, 1)
  expect world.ticks == World().ticks + 85 and world.is_paused
}

test "starting over keeps a pause, and doesn't make one" {
  var world = World()
  is_paused = each(false, true)
  wait(edit world, 1)
  if is_paused { world.obey(:pause) }
  world.obey(:start_over)
  expect world.is_paused == is_paused and are_alike(world, World())
}
