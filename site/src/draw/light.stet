// The light at one moment. Every shader colors by it, so that the parts look like one place.
import shading { Rgb, Vec2, exp, noise, rgb, smoothstep, vec2 }
import ../sinkhole
import ../sun { Beam, Sun }

pub const gold: Rgb = rgb(1, 0.5, 0.07)

// `pixel` is the size of one of the screen's pixels, in the world's units.
pub data Light { time: F32, pixel: F32, beam: Beam, sunlight: Rgb, skylight: Rgb }

pub fn Light.new(sun: Sun, time: F32, pixel: F32) -> Light {
  beam = sun.beam()
  height = smoothstep(0.35, 0.8, beam.heading.y)
  sunlight = rgb(1.2, 0.5, 0.2).mix(rgb(1.15, 0.94, 0.52), height)
  daylight = rgb(0.62, 0.46, 0.56).mix(rgb(0.5, 0.74, 0.8), height)
  Light {
    time,
    pixel,
    beam,
    sunlight,
    skylight: rgb(0.15, 0.22, 0.46).mix(daylight, beam.strength),
  }
}

pub fn Light.night(self) -> F32 { 1 - @beam.strength }

// The light that reaches a place from the sky and the beam's haze, even when it's in the shade.
pub fn Light.ambient(self, at: Vec2) -> Rgb {
  openness = 0.35 + 0.75 * exp(-(at - sinkhole.mouth).length() / 55)
  spill = @beam.strength * 0.3 / (1 + @beam.across(at).powi(2) * 0.2)
  @skylight * openness + @sunlight * spill
}

// The beam's own light, which stops at the floor.
pub fn Light.direct(self, at: Vec2) -> Rgb {
  @sunlight * (@beam.light_at(at) * smoothstep(2, 0, at.y - sinkhole.floor_y(at.x)))
}

// How much of a pixel a shape covers, given the distance to its outline, which is negative inside.
pub fn Light.coverage(self, distance: F32) -> F32 { smoothstep(@pixel, -@pixel, distance * 1.4) }

// Noise at four scales, from 0 to 1. Each is turned a little, which hides the grid that it's on.
pub fn rough(at: Vec2) -> F32 {
  var sum: F32 = 0, weight: F32 = 0.53, point = at
  for _ in 0..4 {
    sum += noise(point) * weight
    point = point.rotate(vec2(1.7, 1.2))
    weight *= 0.5
  }

  sum
}
