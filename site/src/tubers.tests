// The tubers of the whole vine, over days and nights.
import ./captions { about_world }
import ./plant/plant { ticks_per_second }
import ./testing/places { on_tuber, tuber_stalk }
import ./testing/worlds {
  add_gauges, click, counts, middle_of, paused, pinches, point, pressures, run, step,
}
import ./world { World }

fn stores(world: World) -> List<Size> {
  world.plant.vine.all(:tuber).map(id => world.plant.census.stored[id])
}

fn click_tuber_stalks(edit world: World) {
  for tuber in world.plant.vine.all(:tuber) {
    click(edit world, middle_of(world, world.plant.vine.stalk(tuber)))
  }
}

fn run_until_night(edit world: World) {
  while not world.sun.is_up() { world.tick() }
  while world.sun.is_up() { world.tick() }
}

test "pinched tubers keep their stores for two days, and give them up once they're let go" {
  set_time_limit(4m)
  var world = World()
  run(edit world, 82)
  click_tuber_stalks(edit world)
  expect pinches(world).size == 4 and stores(world)[0] > 0
  for _ in 0..2 * 108 * ticks_per_second {
    before = stores(world)
    world.tick()
    for k, store in stores(world) { expect store >= before[k] }
  }

  run_until_night(edit world)
  kept = stores(world)
  click_tuber_stalks(edit world)
  run(edit world, 25)
  expect not world.sun.is_up()
  for k, store in stores(world) { expect store < kept[k] }
}

test "left alone, the tubers give the vine over 1,000 grains in the third night" {
  set_time_limit(4m)
  var world = World()
  for _ in 0..3 { run_until_night(edit world) }
  at_dusk = stores(world).sum()
  while not world.sun.is_up() { world.tick() }
  expect at_dusk - stores(world).sum() > 1000
}

test "a tuber keeps its store behind a pinch, and a gauge sees it leave once that's let go" {
  var world = paused()
  step(edit world, 30)
  click(edit world, tuber_stalk)
  add_gauges(edit world, [tuber_stalk])
  step(edit world, 50)
  point(edit world, on_tuber)
  expect about_world(world).starts_with("This tuber holds 647 of")
  expect counts(world, :a) == (0, 0, 0) and pressures(world, :a) == "4.11 and 7.20"

  click(edit world, tuber_stalk)
  step(edit world, 5)
  point(edit world, on_tuber)
  expect about_world(world).starts_with("This tuber holds 488 of")
  expect counts(world, :a) == (156, 0, 0)
}
