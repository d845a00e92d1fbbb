// The pointer and the keys move the beam.
import shading { vec2 }
import ./commands { Command }
import ./sun { Sun }
import ./testing/places { air }
import ./testing/worlds { drag, graft_count, mouse, pinches, point, run, start_drag }
import ./world { World, force_sun, unstarted }

test "a drag through the air holds the beam, and the day goes on from where it's let go" {
  var world = World()
  start_drag(edit world, air, vec2(50, 60))
  run(edit world, 10)
  expect world.sun.beam().across(vec2(50, 60)).abs() < 0.01

  held = world.sun.clock
  world.release()
  run(edit world, 2)
  expect (world.sun.clock - held - 2).abs() < 0.05
    and pinches(world).is_empty()
    and graft_count(world) == 0
}

test "a flick moves the beam, even if it's over before the next tick" {
  var world = World()
  world.obey(:hold_sun)
  drag(edit world, air, vec2(50, 60))
  run(edit world, 2)
  expect world.sun.beam().light_at(vec2(50, 60)) == 1
}

test "the beam ends where it's let go, however the ticks fall" (moves: [(i8, Bool); 4]) {
  var world = unstarted()
  world.obey(:hold_sun)
  world.press(mouse(air))
  for (x, is_ticked) in moves {
    point(edit world, vec2(F32(x) / 2, 60))
    if is_ticked { world.tick() }
  }

  world.release()
  run(edit world, 1)
  expect world.sun.beam().across(vec2(F32(moves[3].0) / 2, 60)).abs() < 0.01
}

test "a drag at night brings back the sun, but a click doesn't" {
  var world = World()
  force_sun(edit world, Sun { clock: 90 })
  drag(edit world, air, air)
  run(edit world, 1)
  expect not world.sun.is_up()

  aim = vec2(F32(each(-40, 40)), 60)
  start_drag(edit world, air, aim)
  run(edit world, 1)
  expect world.sun.beam().light_at(aim) == 1
}

test "a held sun stays put, but can still be moved" {
  var world = World()
  start = world.sun.clock
  world.obey(:hold_sun)
  for command in [Command.beam_right, :beam_right, :beam_right, :beam_left] { world.obey(command) }
  run(edit world, 5)
  expect (world.sun.clock - start - 6).abs() < 0.001
}
