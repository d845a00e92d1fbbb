// The strip of sky and forest above the sinkhole, and the haze that shows the beam inside it.
import shading { Rgb, Vec2, abs, exp, floor, noise, rgb, smoothstep, vec2 }
import ../sinkhole { mouth }
import ./cave { surface_y }
import ./light { Light, rough }

pub fn color_at(at: Vec2, light: Light) -> Rgb {
  sun_at = mouth - light.beam.heading * (12 + 16 * abs(light.beam.heading.x).powi(3))
  from_sun = (at - sun_at).length()
  glare = smoothstep(2, 1.6, from_sun) * 6 + exp(-from_sun / 3) + exp(-from_sun / 25) * 0.35
  deep = light.skylight * light.skylight
  blue = deep * rgb(0.9, 1, 1.4 - light.night() * 0.75) * (0.2 + 0.4 * exp(min(at.y, 0) / 25))
  sky = blue
    + light.sunlight * (glare * light.beam.strength)
    + rgb(0.8, 0.9, 1) * (moon_and_stars(at, light) * light.night())

  far_trees = (deep * rgb(0.14, 0.2, 0.14)).mix(sky, 0.2)
  near_trees = light.skylight * rgb(0.02, 0.05, 0.018) * (0.4 + rough(at * 1.2) * 1.2)
  sky
    .mix(far_trees, light.coverage(treetops(at + vec2(200, 0), at.x, 9)))
    .mix(near_trees, light.coverage(treetops(at, at.x, 5.5)))
}

fn moon_and_stars(at: Vec2, light: Light) -> F32 {
  from_moon = at - vec2(7, -1)
  crescent =
    light.coverage(max(from_moon.length() - 2, 1.9 - (from_moon - vec2(0.9, -0.5)).length()))

  // Each cell of a grid has one star somewhere in it, and most are faint.
  cell = (at / 3).map(floor)
  star = (cell + vec2(noise(cell), noise(cell + 40)) * 0.8 + 0.1) * 3
  twinkle = smoothstep(0.2, 0, (at - star).length()) * noise(cell + 80).powi(3)
  crescent * 1.6 + exp(-from_moon.length() / 4) * 0.07 + twinkle * 2
}

// The distance above the canopy, which parts over the mouth.
fn treetops(at: Vec2, from_mouth: F32, height: F32) -> F32 {
  canopy = (noise(vec2(at.x * 0.13, 0.5)) * 0.6 + rough(at * 0.7) * 0.55) * height
  gap = smoothstep(22, 9, abs(from_mouth)) * 14
  surface_y + gap - canopy * smoothstep(0, 40, abs(from_mouth)) - at.y
}

// The sky fades into the chamber's gloom below the mouth.
pub fn share_at(at: Vec2) -> F32 { smoothstep(mouth.y + 10, 0, at.y).powi(3) }

// The light that damp air scatters out of the beam, in slowly shifting rays.
pub fn haze(at: Vec2, unshaded: F32, light: Light) -> Rgb {
  (across, distance) = (light.beam.across(at), (at - mouth).length())
  rays =
    noise(vec2(across * 3.5, light.time * 0.25)) + noise(vec2(across * 11, light.time * 0.4)) / 2
  drift = noise(at * 0.07 + vec2(0.05, 0.09) * light.time)
  density = (0.4 + rays * 0.6) * (0.7 + drift * 0.6) * (0.11 + 0.6 * exp(-distance / 15))
  halo = light.beam.strength * 0.012 / (1 + across * across * 0.4)
  light.sunlight * (light.beam.light_at(at) * unshaded * density + halo)
}
