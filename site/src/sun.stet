// The time of day, and the beam that the sun sends through the mouth of the sinkhole.
import shading { Vec2, clamp, cos, mix, modulo, sin, smoothstep, vec2 }
import ./sinkhole

pub const day_seconds: F32 = 80
pub const night_seconds: F32 = 28
const twilight_seconds: F32 = 5

// How far from upright the beam leans at sunrise and at sunset, in radians.
const widest_slant: F32 = 1.2

// `clock` is the number of seconds since sunrise.
pub data Sun { clock: F32 }

pub const morning = Sun { clock: twilight_seconds }
pub const nightfall = Sun { clock: day_seconds + 1 }

pub fn Sun.after(self, seconds: F32) -> Sun {
  Sun { clock: modulo(@clock + seconds, day_seconds + night_seconds) }
}

pub fn Sun.is_up(self) -> Bool { @clock < day_seconds }

// The sun whose beam comes nearest to a point.
pub fn Sun.shining_on(point: Vec2) -> Sun {
  offset = point - sinkhole.mouth
  Sun.shining_at((offset.x.atan2(max(offset.y, 1)) / widest_slant + 1) / 2 * day_seconds)
}

// The sun at the nearest time to this one when it's at full strength.
pub fn Sun.shining_at(clock: F32) -> Sun {
  Sun { clock: clamp(clock, twilight_seconds, day_seconds - twilight_seconds) }
}

// One tick's worth of hurrying. A sun that has set comes back over the nearer horizon.
pub fn Sun.toward(self, goal: Sun) -> Sun {
  horizon = if goal.clock < day_seconds / 2 { 0 } else { day_seconds }
  clock = if goal.is_up() and not @is_up() { horizon } else { @clock }
  if (goal.clock - clock).abs() < 0.05 { goal } else { Sun { clock: mix(clock, goal.clock, 0.14) } }
}

// `strength` runs from 0 at night to 1 by day.
pub data Beam { heading: Vec2, strength: F32 }

pub fn Sun.beam(self) -> Beam {
  slant = (min(@clock / day_seconds, 1) * 2 - 1) * widest_slant
  strength = smoothstep(0, twilight_seconds, min(@clock, day_seconds - @clock))
  Beam { heading: vec2(sin(slant), cos(slant)), strength }
}

// Where a point lies across the beam, which has its edges at -1 and 1 and widens as it goes. It's
// widest at noon, when the sun looks straight into the mouth.
pub fn Beam.across(self, point: Vec2) -> F32 {
  offset = point - sinkhole.mouth
  radius = 3 + 7 * @heading.y.powi(4) + max(offset.dot(@heading), 0) * 0.06
  offset.cross(@heading) / radius
}

// How much sunlight falls on a point, from 0 to 1. The leaves and the shaders both go by this.
pub fn Beam.light_at(self, point: Vec2) -> F32 {
  past_mouth = smoothstep(-12, 3, (point - sinkhole.mouth).dot(@heading))
  smoothstep(1.15, 0.8, @across(point).abs()) * past_mouth * @strength
}
