// A student leaves the sap nothing to drive it.
import ./captions { about_world }
import ./commands { Command }
import ./rules/sap { Ledger }
import ./testing/places { own_stems, pixel, trunk }
import ./testing/worlds {
  add_gauges, click, counts, drag, graft_count, paused, pinches, point, pressures, step,
}
import ./world { World }

fn is_said_to_be_still(world: World) -> Bool {
  about_world(world).starts_with("The sap here is still.")
}

test "sap rests in a grafted loop that's pinched off, and runs again once it's let go" {
  set_time_limit(2m)
  var world = paused()
  ring = [pixel(314, 634), pixel(125, 728), pixel(344, 752), pixel(265, 700)]
  step(edit world, 10)
  drag(edit world, pixel(152, 717), pixel(344, 727))
  for stem in ring { click(edit world, stem) }
  step(edit world, 60)
  add_gauges(edit world, [pixel(255, 667)])
  expect graft_count(world) == 1 and pinches(world).size == 4
  for _ in 0..60 * 60 {
    world.tick()
    expect is_said_to_be_still(world)
  }

  expect counts(world, :a) == (0, 0, 0)

  for stem in ring { click(edit world, stem) }
  step(edit world, 108)
  expect pinches(world).is_empty() and counts(world, :a).1 > 0
}

test "sap rests in a grafted loop at the crown that's pinched off" {
  set_time_limit(2m)
  var world = paused()
  step(edit world, 20)
  drag(edit world, pixel(598, 568), pixel(701, 600))
  for stem in [
    pixel(580, 561), pixel(719, 588), pixel(657, 597), pixel(666, 638), pixel(599, 553),
  ] {
    click(edit world, stem)
  }

  step(edit world, 60)
  add_gauges(edit world, [pixel(647, 605)])
  step(edit world, 60)
  expect graft_count(world) == 1 and pinches(world).size == 5
  expect counts(world, :a) == (0, 0, 0)
}

test "a starved vine comes to rest, and its sap runs again in the morning" {
  set_time_limit(2m)
  var world = paused()
  for command in [Command.hold_sun, :skip] { world.obey(command) }
  step(edit world, 600)
  point(edit world, trunk)
  expect is_said_to_be_still(world)

  // A stem is only amber or teal while it has a flow.
  for id in 0..own_stems { expect world.plant.vine.flow(id) == 0 }
  ledger = world.plant.sap.ledger()
  expect ledger.made == ledger.moving + ledger.stored + ledger.used

  for command in [Command.skip, :hold_sun] { world.obey(command) }
  step(edit world, 10)
  expect about_world(world).starts_with("The sap here runs toward the base.")
}

test "in the dark, the trunk's sap still runs after two minutes, and rests after three" {
  set_time_limit(2m)
  var world = paused()
  for command in [Command.hold_sun, :skip] { world.obey(command) }
  add_gauges(edit world, [trunk])
  step(edit world, 120)
  expect world.plant.sap.ledger() == Ledger { made: 3140, moving: 5, stored: 0, used: 3135 }
  expect about_world(world).starts_with("The sap here runs toward the tips.")

  step(edit world, 60)
  expect world.plant.sap.ledger() == Ledger { made: 3140, moving: 2, stored: 0, used: 3138 }
  expect is_said_to_be_still(world)
  expect counts(world, :a) == (181, 28, 1) and pressures(world, :a) == "0.00 and 0.00"
}
