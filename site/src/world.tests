// The clock: pausing, stepping and starting over.
import shading { vec2 }
import ./testing/places { air, trunk }
import ./testing/worlds { are_alike, click, drag, graft_count, pinches, run }

test "a pause holds the sun and the grains, and a skip or a move of the beam waits for a step" {
  var world = World(), unpaused = World()
  world.obey(:pause)
  for command in each([Command.skip], [Command.beam_left], [Command.beam_right]) {
    world.obey(command)
    unpaused.obey(command)
  }

  run(edit world, 60)
  expect are_alike(world, World()) and world.is_sun_waiting()

  world.obey(:step)
  run(edit unpaused, 1)
  expect are_alike(world, unpaused) and world.is_paused
  expect (world.sun.clock - 29).abs() > 1
}

test "while it's paused the vine can be pinched and grafted, and a drag of the beam waits" {
  var world = World()
  world.obey(:pause)
  click(edit world, trunk)
  drag(edit world, world.plant.vine.sites[4].at, world.plant.vine.sites[20].at)
  drag(edit world, air, vec2(50, 60))
  run(edit world, 5)
  expect pinches(world).size == 1 and graft_count(world) == 1 and world.sun == World().sun

  world.obey(:pause)
  run(edit world, 1)
  expect world.sun.beam().light_at(vec2(50, 60)) == 1
}

test "a step pauses a running vine after one second, even from partway through another" {
  var world = World()
  for _ in 0..25 { world.keep_time() }
  world.obey(:step)
  run(edit world, 1)
  expect world.ticks == World().ticks + 85 and world.is_paused
}

test "starting over keeps a pause, and doesn't make one" {
  var world = World()
  is_paused = each(false, true)
  run(edit world, 1)
  if is_paused { world.obey(:pause) }
  world.obey(:start_over)
  expect world.is_paused == is_paused and are_alike(world, World())
}
