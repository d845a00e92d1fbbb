// A student leaves the sap nothing to drive it, in the pixels of a window of 1344 by 848.
import ./captions { about_world }
import ./commands { Command }
import ./experiments { add_gauges, click, counts, drag, paused, pinches, step, trunk }
import ./world { World, mouse }

fn is_said_to_be_still(world: World) -> Bool {
  about_world(world).starts_with("The sap here is still.")
}

test "sap rests in a grafted loop that's pinched off, and runs again once it's let go" {
  set_time_limit(2m)
  var world = paused()
  ring = [mouse(314, 634), mouse(125, 728), mouse(344, 752), mouse(265, 700)]
  step(edit world, 10)
  drag(edit world, mouse(152, 717), mouse(344, 727))
  for stem in ring { click(edit world, stem) }
  step(edit world, 60)
  add_gauges(edit world, [mouse(255, 667)])
  expect world.plant.vine.stems.size == 170 and pinches(world) == 4
  for _ in 0..60 * 60 {
    world.tick()
    expect is_said_to_be_still(world)
  }

  expect counts(world, :a) == (0, 0, 0)

  for stem in ring { click(edit world, stem) }
  step(edit world, 108)
  expect pinches(world) == 0 and counts(world, :a).1 > 0
}

test "sap rests in a grafted loop at the crown that's pinched off" {
  set_time_limit(2m)
  var world = paused()
  step(edit world, 20)
  drag(edit world, mouse(598, 568), mouse(701, 600))
  for stem in [
    mouse(580, 561), mouse(719, 588), mouse(657, 597), mouse(666, 638), mouse(599, 553),
  ] {
    click(edit world, stem)
  }

  step(edit world, 60)
  add_gauges(edit world, [mouse(647, 605)])
  step(edit world, 60)
  expect world.plant.vine.stems.size == 170 and pinches(world) == 5
  expect counts(world, :a) == (0, 0, 0)
}

test "a starved vine comes to rest, and its sap runs again in the morning" {
  set_time_limit(2m)
  var world = paused()
  for command in [Command.hold_sun, :skip] { world.obey(command) }
  step(edit world, 600)
  world.move(trunk)
  expect is_said_to_be_still(world)

  // A stem is only amber or teal while it has a flow.
  for id in 0..169 { expect world.plant.vine.flow(id) == 0 }
  ledger = world.plant.sap.ledger()
  expect ledger.made == ledger.moving + ledger.stored + ledger.used

  for command in [Command.skip, :hold_sun] { world.obey(command) }
  step(edit world, 10)
  expect about_world(world).starts_with("The sap here runs toward the base.")
}
