// Everything that changes as time passes. None of it is on the GPU, so it outlasts the loss of one.
import ./plant/plant { Plant, tick_seconds, ticks_per_second }
import ./sun { Sun }

pub type World { pub readonly plant: Plant, pub readonly sun: Sun, pub readonly ticks: Int = 0 }

// The vine has been awake since sunrise, so that sap is already running in the first picture.
const head_start_seconds = 28

pub fn World.new() -> World {
  var world = World { plant: Plant(1), sun: Sun { clock: 0 } }
  for _ in 0..head_start_seconds * ticks_per_second { world.tick() }
  world
}

pub fn World.tick(edit self) {
  @ticks += 1
  @sun = @sun.after(tick_seconds)
  @plant.tick(@sun.beam())
}
