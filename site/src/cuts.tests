// A student cuts grafts off.
import ./captions { about_world }
import ./commands { RingKey }
import ./gauges/diary { Mark }
import ./gauges/tags { tags_on }
import ./rules/sap { Ledger }
import ./testing/places {
  air, first_graft, graft_middle, graft_start, on_leaf, own_stems, pixel, trunk,
}
import ./testing/worlds {
  add_gauges, are_alike, click, counts, cut, drag, gauge, graft_count, make_graft, middle_of, mouse,
  paused, pinches, point, ring_near, rows, start_drag, step,
}
import ./world { World }

const ungrafted_day = Ledger { made: 12_700, moving: 1488, stored: 711, used: 10_501 }

fn grafted() -> World {
  var world = paused()
  make_graft(edit world)
  world
}

fn grains_in(stem: Size, world: World) -> Int {
  world.plant.sap.grains.count(grain => grain.place is :flowing(id, _) and id == stem)
}

test "a graft that's cut at once leaves the day as it would have been" {
  set_time_limit(2m)
  var world = paused()
  add_gauges(edit world, [trunk])
  make_graft(edit world)
  cut(edit world, graft_middle)
  expect graft_count(world) == 0 and pinches(world).is_empty() and world.tool is none

  step(edit world, 108)
  expect counts(world, :a) is (1778, 1612, _) and world.plant.sap.ledger() == ungrafted_day
  expect world.diary.marks == [Mark { tick: 0, act: :graft }, Mark { tick: 0, act: :cut }]
}

test "a graft that was pinched before any time ran is cut with its clip" {
  set_time_limit(2m)
  var world = grafted()
  click(edit world, graft_middle)
  step(edit world, 10)
  expect pinches(world).size == 1

  cut(edit world, graft_middle)
  expect graft_count(world) == 0 and pinches(world).is_empty()

  step(edit world, 98)
  expect world.plant.sap.ledger() == ungrafted_day
}

test "cutting a graft that has carried sap leaves the ledger as it was, and the gauge goes on" {
  var world = grafted()
  add_gauges(edit world, [trunk])
  step(edit world, 20)
  ledger = Ledger { made: 5962, moving: 1570, stored: 1193, used: 3199 }
  expect world.plant.sap.ledger() == ledger
  cut(edit world, graft_middle)
  expect graft_count(world) == 0 and world.plant.sap.ledger() == ledger

  step(edit world, 20)
  expect world.plant.sap.ledger() == Ledger { made: 8683, moving: 1261, stored: 2246, used: 5176 }
  expect counts(world, :a) == (511, 675, 1) and rows(world).last() == "40,A,0,25,8.12,7.91"
}

test "a cut on a graft's twine takes it off, and a second there finds the vine's own stem" {
  var world = grafted()
  twine = pixel(516, 371)
  cut(edit world, twine)
  expect graft_count(world) == 0

  cut(edit world, twine)
  expect about_world(world) == "This is one of the vine's own stems. Only a graft can be cut."
  expect are_alike(world, paused())
}

test "a later graft keeps its gauge and its tag when an earlier one is cut" {
  set_time_limit(2m)
  var world = paused()
  drag(edit world, pixel(845, 450), pixel(1022, 470))
  make_graft(edit world)
  add_gauges(edit world, [trunk, graft_middle])
  tags = tags_on(world)
  cut(edit world, pixel(938, 440))
  expect graft_count(world) == 1 and tags_on(world) == tags and tags[1].forward is not none

  step(edit world, 108)
  expect counts(world, :b) is (752, 584, _)
  expect world.plant.sap.ledger()
    == Ledger { made: 12_772, moving: 1449, stored: 776, used: 10_547 }
}

test "where two grafts cross, a cut takes the front one, except at the other's middle" {
  (at, kept) = each((pixel(575, 403), 1), (pixel(570, 404), 1), (pixel(603, 404), 0))
  var world = grafted()
  drag(edit world, pixel(521, 414), pixel(685, 432))
  both = copy world.plant.vine.stems
  cut(edit world, at)
  expect both.size == own_stems + 2
    and world.plant.vine.stems[first_graft..] == [both[first_graft + kept]]
}

// Drags a graft between two joints, and returns what the caption said before it was let go.
fn graft_joints(edit world: World, from: Size, to: Size) -> Text {
  start_drag(edit world, world.plant.vine.sites[from].at, world.plant.vine.sites[to].at)
  said = about_world(world)
  world.release()
  said
}

test "a cut makes room among the twelve, and the same joints can be grafted again" {
  var world = grafted()
  roots = world.plant.vine.all(:joint).filter(id => world.plant.vine.sites[id].at.y > 76)
  for k in 0..11 { _ = graft_joints(edit world, roots[k], roots[k + 5]) }
  full = "The vine can't take more than 12 grafts. Cut one to make room for another."
  expect graft_count(world) == 12
    and graft_joints(edit world, 4, 20) == full
    and graft_count(world) == 12

  open = world.plant.vine.network.veins[first_graft]
  click(edit world, graft_middle)
  cut(edit world, graft_middle)
  expect graft_count(world) == 11

  make_graft(edit world)
  expect world.plant.vine.network.veins.last() == open and pinches(world).is_empty()
  expect graft_joints(edit world, 4, 20) == full and graft_count(world) == 12
}

test "the vine's own stem and a gauged graft are refused, and each refusal uses up the click" {
  var world = grafted()
  add_gauges(edit world, [graft_middle])
  before = copy world
  for (at, reason) in [
    (trunk, "This is one of the vine's own stems. Only a graft can be cut."),
    (graft_middle, "This graft has gauge A. Remove that first, and then you can cut it."),
  ] {
    cut(edit world, at)
    point(edit world, air)
    expect about_world(world) == reason and world.tool is none
    expect are_alike(world, before)
      and world.gauges == before.gauges
      and world.diary == before.diary
  }

  world.remove_gauge(:a)
  cut(edit world, graft_middle)
  expect graft_count(world) == 0 and about_world(world).starts_with("Drag the sunbeam.")
}

test "a pinched graft that holds grains is refused until it's let go, and then keeps its sugar" {
  var world = grafted()
  step(edit world, 10)
  click(edit world, graft_middle)
  before = copy world
  cut(edit world, graft_middle)
  expect are_alike(world, before)
    and about_world(world)
      == "Grains are caught in this graft's pinch. Let it go first, and then you can cut it."

  network = before.plant.vine.network
  ends = [network.veins[first_graft].from, network.veins[first_graft].to].sorted_by(
    end => network.nodes[end].pressure
  )
  click(edit world, graft_middle)
  cut(edit world, graft_middle)
  expect graft_count(world) == 0 and world.plant.sap.ledger() == before.plant.sap.ledger()
  expect grains_in(first_graft, before) > 0
  expect ends.map(end => world.plant.census.resting[end] - before.plant.census.resting[end])
    == [grains_in(first_graft, before), 0]
}

test "a cane that a graft has saved wilts again once it's cut" {
  set_time_limit(2m)
  var world = paused()
  world.obey(:hold_sun)
  vine = copy world.plant.vine
  click(edit world, middle_of(world, vine.stalk(vine.nearest_joint(pixel(812, 530)))))
  drag(edit world, graft_start, pixel(845, 450))
  step(edit world, 60)
  cane = vine.all(:leaf).filter(leaf => vine.sites[leaf].tint == :teal)
  expect pinches(world).size == 1 and cane.any(leaf => world.plant.conditions[leaf].vigor > 0.8)

  cut(edit world, middle_of(world, first_graft))
  step(edit world, 90)
  expect cane.all(leaf => world.plant.conditions[leaf].vigor < 0.3)
}

type Canceling = click_air | click_leaf | escape | button | pinch_key

test "once cutting is canceled, a click pinches the graft" {
  var world = grafted(), ring = ring_near(edit world, air)
  world.obey(:cut_graft)
  expect about_world(world) == "Click a graft to cut it off. Escape cancels."
  point(edit world, graft_middle)
  expect about_world(world) == "Click to cut this graft off." and world.pinch_target() == :air
  expect tags_on(world).is_empty()
  match each(Canceling.click_air, :click_leaf, :escape, :button, :pinch_key) {
    :click_air => click(edit world, air)
    :click_leaf => click(edit world, on_leaf)
    :escape => ring.obey(:put_away, edit world)
    :button => world.obey(:cut_graft)
    :pinch_key => ring.obey(:pinch, edit world)
  }

  click(edit world, graft_middle)
  expect graft_count(world) == 1 and world.plant.vine.network.veins[first_graft].is_pinched
}

test "cutting and adding a gauge cancel each other" {
  var world = grafted()
  world.obey(:add_gauge)
  cut(edit world, graft_middle)
  expect graft_count(world) == 0 and world.gauges.by_letter.is_empty()

  make_graft(edit world)
  world.obey(:cut_graft)
  add_gauges(edit world, [graft_middle])
  expect graft_count(world) == 1
    and gauge(world, :a).stem == first_graft
    and pinches(world).is_empty()
}

test "a drag doesn't cancel cutting, and a click that's canceled halfway does nothing" {
  var world = paused()
  world.obey(:cut_graft)
  make_graft(edit world)
  expect graft_count(world) == 1 and world.tool == :knife

  world.press(mouse(graft_middle))
  world.put_tool_down()
  world.release()
  expect graft_count(world) == 1 and pinches(world).is_empty()
}

test "X cuts the graft that the ring is on, and nothing else" {
  var world = grafted(), ring = ring_near(edit world, trunk)
  ring.obey(:cut, edit world)
  expect about_world(world).starts_with("This is one of the vine's own stems.")

  ring = ring_near(edit world, air)
  ring.obey(:cut, edit world)
  expect about_world(world) == "Only a graft can be cut. Move the ring to one."

  ring = ring_near(edit world, graft_middle)
  ring.obey(:put_away, edit world)
  ring.obey(:cut, edit world)
  expect ring.is_shown and graft_count(world) == 1

  // The mouse has wandered off, and a gauge is waiting to be set.
  world.obey(:add_gauge)
  point(edit world, trunk)
  ring.obey(:cut, edit world)
  expect graft_count(world) == 0 and pinches(world).is_empty() and world.tool is none
}

test "X gives up a graft that G had begun on the one that it cuts" {
  var world = grafted(), ring = ring_near(edit world, graft_middle)
  for key in [RingKey.graft, :cut, :down, :down] { ring.obey(key, edit world) }
  expect graft_count(world) == 0 and world.hand.grip == :open
}
