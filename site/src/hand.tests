import shading { vec2 }
import ./testing/places { air }
import ./testing/worlds { drag, graft_count, mouse, pinches, point, run, start_drag }
import ./world { World }

test "a graft can be picked up at any joint, and dropped on any other" {
  plant = Plant(1)
  joints = plant.vine.all(:joint)
  for k, from in joints {
    to = joints[(k + 40) % joints.size]
    var hand = Hand()
    hand.press(mouse(plant.vine.sites[from].at), plant, Appearance {})
    hand.move(mouse(plant.vine.sites[to].at), plant, Appearance {})
    expect hand.release() == :graft(from, to)
  }
}

test "a click pinches a stem even if the hand shakes, and another lets it go" {
  var world = World()
  on_stem = world.plant.vine.stems[1].curve.at(0.5)
  for is_pinched in [true, false] {
    drag(edit world, on_stem, on_stem + vec2(0.5, 0.5))
    expect pinches(world) == if is_pinched { [1] } else { [] }
  }
}

test "a drag from one stem to another grafts them" {
  var world = World()
  drag(edit world, world.plant.vine.sites[4].at, world.plant.vine.sites[20].at + vec2(1, 0))
  expect graft_count(world) == 1 and pinches(world).is_empty()
  expect world.plant.vine.network.veins.last()?.joins(4, 20) == true
}

test "a graft that's dragged from a fruit's stalk starts on that fruit's own cane" {
  var world = World()
  stalk = world.plant.vine.stalk(world.plant.vine.all(:fruit)[6])
  base = world.plant.vine.network.veins[stalk].from
  drag(edit world, world.plant.vine.stems[stalk].curve.at(0.9), world.plant.vine.sites[4].at)
  expect world.plant.vine.network.veins.last()?.joins(base, 4) == true
}

test "a graft that's dropped in the air, or interrupted, does nothing" {
  var world = World()
  drag(edit world, world.plant.vine.sites[4].at, air)
  start_drag(edit world, world.plant.vine.sites[4].at, world.plant.vine.sites[20].at)
  world.withdraw()
  world.release()
  expect graft_count(world) == 0 and pinches(world).is_empty()
}

test "a graft doesn't snap to the joint that it began at" {
  var world = World()
  start = world.plant.vine.sites[4].at
  start_drag(edit world, start, start + vec2(0, 1.5))
  expect world.hand.grip is :grafting(4, none, _)
}

test "starting over while a graft is being clicked leaves nothing to pinch" {
  var world = World()
  drag(edit world, world.plant.vine.sites[4].at, world.plant.vine.sites[20].at)
  graft = world.plant.vine.stems.size - 1
  world.press(mouse(world.plant.vine.stems[graft].curve.at(0.7)))
  expect world.hand.target == :stem(graft)

  world.obey(:start_over)
  world.release()
  expect graft_count(world) == 0 and pinches(world).is_empty()
}

test "as the vine sways under a resting mouse, the stem that's shown is what a click would get" {
  var world = World(), shown = Set<Target>()
  pointer = world.plant.vine.stems[41].curve.end
  point(edit world, pointer)
  for _ in 0..10 {
    run(edit world, 1)
    world.refresh_target()
    var pressed = copy world
    pressed.press(mouse(pointer))
    expect world.hand.target == pressed.hand.target
    shown.add(world.hand.target)
  }

  expect shown.size > 1
}
