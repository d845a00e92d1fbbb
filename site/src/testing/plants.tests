// Helpers for tests that work on a Plant, with no World around it.
import ../plant/plant { Plant, ticks_per_second }
import ../sun { Sun }

pub const forenoon = Sun { clock: 15 }
pub const noon = Sun { clock: 40 }
pub const afternoon = Sun { clock: 65 }
pub const evening = Sun { clock: 72 }
pub const midnight = Sun { clock: 94 }

// Lets time pass under a sun that stands still.
pub fn bask(edit plant: Plant, sun: Sun, seconds: Size) {
  for _ in 0..seconds * ticks_per_second { plant.tick(sun.beam()) }
}
