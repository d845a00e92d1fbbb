// A student's experiments with gauges.
import shading { Vec2, vec2 }
import ./captions { about_world }
import ./gauges/diary { Mark }
import ./gauges/gauges { Bar, Letter }
import ./readout { Readout }
import ./ring { Ring }
import ./rules/moves { Place }
import ./rules/network { NodeId, VeinId }
import ./rules/sap { Ledger }
import ./testing/places {
  air, graft_middle, leaf_stalk, on_leaf, other_trunk, pixel, three_stems, trunk, tuber_stalk,
}
import ./testing/worlds {
  add_gauges, are_alike, click, counts, drag, gauge, make_graft, middle_of, mouse, paused, pinches,
  point, pressures, ring_near, rows, run, step,
}
import ./world { World }

// What the finished bars add up to, toward the base and toward the tips.
fn charted(bars: [Bar]) -> (Int, Int) {
  (bars.sum(bar => bar.counts.toward_base), bars.sum(bar => bar.counts.toward_tips))
}

test "three gauges read a whole day, by steps or by running, and change nothing" {
  set_time_limit(2m)
  var world = paused(), ungauged = World()
  expect world.plant.sap.ledger() == Ledger { made: 3100, moving: 1717, stored: 246, used: 1137 }
  add_gauges(edit world, three_stems)
  if each(true, false) {
    step(edit world, 108)
  } else {
    world.obey(:pause)
    run(edit world, 108)
  }

  expect Letter.all.map(letter => counts(world, letter))
    == [(1778, 1612, 2), (309, 73, 1), (752, 871, 2)]
  expect world.plant.sap.ledger()
    == Ledger { made: 12_700, moving: 1488, stored: 711, used: 10_501 }
  expect Letter.all.map(letter => pressures(world, letter))
    == ["9.65 and 10.16", "9.39 and 10.85", "8.25 and 7.31"]
  expect Letter.all.map(letter => charted(gauge(world, letter).bars))
    == [(1778, 1612), (309, 73), (752, 871)]

  // The page opens 28 seconds into a day of 80, and a night is 28 long.
  expect world.diary.nights.size == 28 and world.diary.nights.all(second => 52 <= second <= 80)
  run(edit ungauged, 108)
  expect are_alike(world, ungauged)
}

test "a gauge on the trunk turns once when the sun is held further on" {
  var world = paused()
  world.obey(:hold_sun)
  for _ in 0..10 { world.obey(:beam_right) }
  add_gauges(edit world, [trunk])
  step(edit world, 60)
  readout = Readout(world)
  expect readout.ledger == Ledger { made: 10_746, moving: 1340, stored: 2550, used: 6856 }
  expect readout.feeders == 10
  expect counts(world, :a) == (126, 1779, 1) and pressures(world, :a) == "9.21 and 8.90"
}

test "a pinch stops a gauge's counts, and Zero clears them and its direction" {
  var world = paused()
  add_gauges(edit world, [trunk])
  step(edit world, 10)
  expect counts(world, :a) == (517, 0, 0)

  click(edit world, trunk)
  step(edit world, 20)
  expect counts(world, :a) == (517, 0, 0) and pressures(world, :a) == "11.09 and 3.91"

  click(edit world, trunk)
  is_zeroed = each(false, true)
  if is_zeroed { world.zero_gauge(:a) }
  step(edit world, 10)
  expect counts(world, :a) == if is_zeroed { (0, 485, 0) } else { (517, 485, 1) }

  bars = gauge(world, :a).bars
  expect bars.size == 40 and charted(bars) == (517, 485) and charted(bars[10..30]) == (0, 0)
  expect world.diary.marks
    == [Mark { tick: 600, act: :pinch }, Mark { tick: 1800, act: :letting_go }]
}

test "on a graft, the way that it was dragged counts as toward the tips" {
  var world = paused()
  make_graft(edit world)
  add_gauges(edit world, [trunk, graft_middle])
  step(edit world, 108)
  expect counts(world, :b) == (752, 584, 2) and counts(world, :a) is (1405, 1026, _)
}

test "a refused gauge is explained and pinches nothing, and a freed letter starts from 0" {
  var world = paused()
  add_gauges(edit world, three_stems + [other_trunk])
  point(edit world, air)
  expect about_world(world)
    == "The vine can't take more than three gauges. Remove one to set another."
  step(edit world, 1)
  world.remove_gauge(:b)
  add_gauges(edit world, [trunk])
  expect about_world(world) == "This stem already has gauge A, and takes only one."
  expect world.gauges.by_letter.size == 2 and pinches(world).is_empty()

  var ring = ring_near(edit world, other_trunk)
  expect about_world(world).starts_with("The sap here")
  ring.obey(:gauge, edit world)
  expect world.hand.target == :stem(gauge(world, :b).stem) and counts(world, :b) == (0, 0, 0)

  click(edit world, trunk)
  expect pinches(world).size == 1
    and world.plant.vine.network.veins[gauge(world, :a).stem].is_pinched
}

type Canceling = click_air | click_leaf | escape | button | start_over

test "once adding a gauge is canceled, a click pinches again" {
  var world = paused(), ring = Ring()
  world.obey(:add_gauge)
  point(edit world, trunk)
  expect about_world(world) == "Click to set gauge A here." and world.pinch_target() == :air
  match each(Canceling.click_air, :click_leaf, :escape, :button, :start_over) {
    :click_air => click(edit world, air)
    :click_leaf => click(edit world, on_leaf)
    :escape => ring.obey(:put_away, edit world)
    :button => world.obey(:add_gauge)
    :start_over => world.obey(:start_over)
  }

  click(edit world, trunk)
  expect world.gauges.by_letter.is_empty() and pinches(world).size == 1
}

test "a second gauge isn't said to be refused by the stem that a finger tapped for the first" {
  var world = paused()
  add_gauges(edit world, [trunk])
  world.obey(:add_gauge)
  expect about_world(world).starts_with("Click a stem or a graft to set a gauge on it.")
}

test "a click that's canceled halfway neither sets a gauge nor pinches" {
  var world = paused()
  world.obey(:add_gauge)
  world.press(mouse(trunk))
  world.put_tool_down()
  world.release()
  expect world.gauges.by_letter.is_empty() and pinches(world).is_empty()
}

test "a tap that slips into a drag doesn't turn the next one into a pinch" {
  var world = paused()
  world.obey(:add_gauge)
  drag(edit world, trunk, pixel(614, 571))
  click(edit world, trunk)
  expect world.gauges.by_letter.size == 1 and pinches(world).is_empty()
}

test "P still pinches while a gauge is being added, and M needs the ring to show on a stem" {
  var world = paused(), hidden = Ring()
  hidden.obey(:gauge, edit world)
  var ring = ring_near(edit world, air)
  ring.obey(:gauge, edit world)
  expect about_world(world).starts_with("A gauge only goes on a stem or a graft.")

  ring = ring_near(edit world, trunk)
  world.obey(:add_gauge)
  ring.obey(:pinch, edit world)
  expect world.gauges.by_letter.is_empty() and pinches(world).size == 1 and world.tool is none
}

test "a skip to night skips no seconds, and Start over clears the gauges and the charts" {
  var world = paused()
  add_gauges(edit world, [trunk])
  click(edit world, other_trunk)
  world.obey(:skip)
  run(edit world, 60)
  expect gauge(world, :a).bars.is_empty() and counts(world, :a) == (0, 0, 0)

  step(edit world, 1)
  expect not world.sun.is_up() and world.diary.nights == [1]
  expect gauge(world, :a).bars.map(bar => bar.second) == [1]

  world.obey(:start_over)
  expect world.gauges.by_letter.is_empty() and world.is_paused
  expect world.diary.ticks == 0 and world.diary.marks.is_empty() and world.diary.nights.is_empty()
}

test "a gauge that's set partway through a second has the rest of it, under the vine's number" {
  var world = World()
  for _ in 0..150 { world.keep_time() }
  add_gauges(edit world, [trunk])
  step(edit world, 1)
  (bars, unfinished) = (gauge(world, :a).bars, gauge(world, :a).unfinished)
  expect bars.map(bar => bar.second) == [3] and unfinished.toward_base > 0
  expect counts(world, :a).0 == charted(bars).0 + unfinished.toward_base
}

test "only a graft that takes is marked, and marks and nights go off the chart with their seconds" {
  set_time_limit(2m)
  var world = paused()
  for _ in 0..2 { make_graft(edit world) }
  step(edit world, 216)
  expect world.diary.marks == [Mark { tick: 0, act: :graft }]

  step(edit world, 60)
  expect world.diary.marks.is_empty() and world.diary.nights.first() == 61
}

test "the readings have a row for each finished second on each chart" {
  set_time_limit(2m)
  var world = paused()
  add_gauges(edit world, three_stems)
  expect rows(world).is_empty()

  step(edit world, 1)
  expect rows(world) == ["1,A,70,0,10.04,10.72", "1,B,11,0,10.13,17.74", "1,C,0,15,8.28,7.47"]

  step(edit world, 299)
  saved = rows(world)
  expect saved.size == 648
  for k, row in saved {
    expect row.starts_with("{85 + k / 3},{Letter.all[k % 3].label},")
  }

  for _ in 0..59 { world.tick() }
  expect rows(world) == saved
}

test "the readings go by second and then by letter, whichever gauge was set first" {
  var world = paused()
  add_gauges(edit world, three_stems)
  step(edit world, 1)
  world.remove_gauge(:a)
  add_gauges(edit world, [other_trunk])
  step(edit world, 1)
  expect rows(world).map(row => "{row.first_bytes(3)}") == ["1,B", "1,C", "2,A", "2,B", "2,C"]
}

// The nodes that can be reached from a stem's tip without going back through it.
fn beyond(stem: VeinId, world: World) -> Set<NodeId> {
  veins = world.plant.vine.network.veins[..]
  var part = Set.of([veins[stem].to])
  for id, vein in veins {
    if id != stem and part.has(vein.from) { part.add(vein.to) }
  }

  part
}

fn is_in(part: Set<NodeId>, place: Place, world: World) -> Bool {
  match place {
    :resting(node) | :stored(node) => part.has(node)
    :flowing(id, along) => {
      vein = world.plant.vine.network.veins[id]
      part.has(if F64(along) < F64(vein.length) / 2.0 { vein.from } else { vein.to })
    }
  }
}

test "grains in less grains out is what the part beyond gained, plus what it used, less what it made" {
  set_time_limit(2m)
  var world = World(), used = 0, made = 0
  place = each(trunk, leaf_stalk, tuber_stalk)
  add_gauges(edit world, [place])
  part = beyond(gauge(world, :a).stem, world)
  held = world.plant.sap.grains.count(grain => is_in(part, grain.place, world))
  for tick in 0..40 * 60 {
    if tick is 500 | 800 { click(edit world, place) }
    if tick == 1200 { world.obey(:skip) }
    before = copy world.plant.sap
    world.tick()
    left = Set.of(world.plant.sap.grains.map(grain => grain.serial))
    used += before.grains.count(
      grain => not left.has(grain.serial) and is_in(part, grain.place, world)
    )
    made += world.plant.sap.grains.count(
      grain => grain.serial >= before.made and part.has(grain.leaf)
    )
  }

  gained = world.plant.sap.grains.count(grain => is_in(part, grain.place, world)) - held
  (out, into, _) = counts(world, :a)
  expect into - out == gained + used - made and into > 0 and out > 0
}

type Meddling = pinch(stem: u8) | graft(from: u8, to: u8) | skip | aim(x: i8) | nothing
type Gauging = add(stem: u8) | zero(Letter) | remove(Letter) | pause

fn some_middle(world: World, choice: u8) -> Vec2 {
  middle_of(world, choice % world.plant.vine.stems.size)
}

fn meddle(edit world: World, meddling: Meddling) {
  match meddling {
    :pinch(stem) => click(edit world, some_middle(world, stem))
    :graft(from, to) => drag(edit world, some_middle(world, from), some_middle(world, to))
    :skip => world.obey(:skip)
    :aim(x) => drag(edit world, air, vec2(F32(x) / 2, 60))
    :nothing => {}
  }
}

test "gauges and pauses change nothing that the vine does" (
  seconds: [(Meddling, Gauging, Bool); 4],
) {
  set_time_limit(4m)
  var plain = World(), gauged = World()
  for (meddling, gauging, is_stepped) in seconds {
    match gauging {
      :add(stem) => add_gauges(edit gauged, [some_middle(gauged, stem)])
      :zero(letter) => gauged.zero_gauge(letter)
      :remove(letter) => gauged.remove_gauge(letter)
      :pause => gauged.obey(:pause)
    }

    meddle(edit plain, meddling)
    meddle(edit gauged, meddling)
    run(edit plain, 1)
    if gauged.is_paused { run(edit gauged, 3) }
    if is_stepped or gauged.is_paused { step(edit gauged, 1) } else { run(edit gauged, 1) }
    expect are_alike(plain, gauged)
  }
}
