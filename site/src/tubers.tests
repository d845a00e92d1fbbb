// The tubers of the whole vine, over days and nights.
import ./plant/plant { ticks_per_second }
import ./testing/worlds { click, middle_of, pinches, run }
import ./world { World }

fn stores(world: World) -> List<Size> {
  world.plant.vine.all(:tuber).map(id => world.plant.census.stored[id])
}

fn click_tuber_stalks(edit world: World) {
  for tuber in world.plant.vine.all(:tuber) {
    click(edit world, middle_of(world, world.plant.vine.stalk(tuber)))
  }
}

fn run_until_night(edit world: World) {
  while not world.sun.is_up() { world.tick() }
  while world.sun.is_up() { world.tick() }
}

test "pinched tubers keep their stores for two days, and give them up once they're let go" {
  set_time_limit(4m)
  var world = World()
  run(edit world, 82)
  click_tuber_stalks(edit world)
  expect pinches(world).size == 4 and stores(world)[0] > 0
  for _ in 0..2 * 108 * ticks_per_second {
    before = stores(world)
    world.tick()
    for k, store in stores(world) { expect store >= before[k] }
  }

  run_until_night(edit world)
  kept = stores(world)
  click_tuber_stalks(edit world)
  run(edit world, 25)
  expect not world.sun.is_up()
  for k, store in stores(world) { expect store < kept[k] }
}

test "left alone, the tubers give the vine over 1,000 grains in the third night" {
  set_time_limit(4m)
  var world = World()
  for _ in 0..3 { run_until_night(edit world) }
  at_dusk = stores(world).sum()
  while not world.sun.is_up() { world.tick() }
  expect at_dusk - stores(world).sum() > 1000
}
