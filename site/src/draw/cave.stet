// The rock and the soil. They never move, so they're painted once and then only lit in each frame.
import graphics { Extent, Sampler, Texture }
import shading {
  Camera2d, Rgb, Rgba, Vec2, abs, exp, noise, rgb, sin, smoothstep, transparent, vec2,
}
import ../sinkhole { floor_y, half_width }
import ./light { Light, rough }

// The level of the forest floor, outside the sinkhole.
pub const surface_y: F32 = 3.5

// `far` is the back of the chamber, and `near` is the rock and soil that the picture cuts through.
pub data Cave { far: Texture, near: Texture }

pub fn Cave.new(width: Extent, height: Extent, camera: Camera2d) -> Cave {
  sampler = Sampler { repeats: false, mipmaps: false }
  pixel_size = camera.size.y / F32(height)
  far = graphics.create_texture_by_drawing(width, height, transparent, (edit pass) => {
    pass.camera = camera
    pass.fill(pixel => paint_far(pixel.position_2d()))
  }, sampler: sampler)

  near = graphics.create_texture_by_drawing(width, height, transparent, (edit pass) => {
    pass.camera = camera
    pass.fill_with_alpha(:replace, pixel => paint_near(pixel.position_2d(), pixel_size))
  }, sampler: sampler)

  Cave { far, near }
}

// Three ranks of dripstone, each darker than the mist behind it.
fn paint_far(at: Vec2) -> Rgb {
  mist = rgb(0.022, 0.05, 0.068) * (0.55 + 0.6 * rough(at * vec2(0.09, 0.025)))
  var color = mist
  for rank in 1..=3 {
    nearness = F32(rank) / 3
    x = at.x + (rough(at * vec2(0.2, 0.45)) - 0.5) * 1.7 + nearness * 431
    roof = 38 - nearness * 26 + at.x * at.x * 0.0042 + spikes(x * 0.42) * 17
    ground = 58 + nearness * 14 - spikes(x * 0.2 + 50) * 34
    depth = max(roof - at.y, at.y - ground)
    fluting = rough(vec2(x * 0.55, at.y * 0.07))
    stone = mist.mix(rgb(0.011, 0.02, 0.028), nearness * 0.85) * (0.45 + fluting * 0.95)
    color = color.mix(stone, smoothstep(-0.9, 0.9, depth))
  }

  color
}

// A row of spikes of uneven lengths, from 0 to 1.
fn spikes(x: F32) -> F32 {
  noise(vec2(x, 0.5)).powi(3) * (0.3 + noise(vec2(x * 0.31, 7.5)))
}

// How far a point is inside the walls or the roof. It's negative in the open chamber.
fn depth_in_rock(at: Vec2) -> F32 {
  y = at.y - spikes(at.x * 0.75) * 10 * smoothstep(14, 24, abs(at.x))
  slope = half_width(at.y + 0.5) - half_width(at.y - 0.5)
  (abs(at.x) - half_width(y)) / vec2(1, slope).length() + (rough(at * vec2(0.14, 0.3)) - 0.5) * 4
}

// Where the open air begins, on the way down through the roof.
pub fn roof_y(x: F32) -> F32 {
  var y = sinkhole.mouth.y
  while y < floor_y(x) and depth_in_rock(vec2(x, y)) > 0 { y += 0.5 }
  y
}

fn paint_near(at: Vec2, pixel: F32) -> Rgba {
  in_soil = at.y - floor_y(at.x) + (rough(at * 1.1) - 0.5) * 0.9
  under_turf = at.y - surface_y + (rough(at * 0.3) - 0.5) * 2
  in_rock = min(depth_in_rock(at), under_turf)
  color =
    limestone(at, in_rock).mix(soil(at, in_soil), smoothstep(-1, 0, in_soil - max(in_rock, 0)))
  color.with_alpha(smoothstep(-pixel, pixel, max(in_soil, in_rock)))
}

fn limestone(at: Vec2, depth: F32) -> Rgb {
  bed = vec2(at.x * 0.035, at.y * 0.38 + rough(at * 0.05) * 3)
  ledges = max(0.75 + (rough(bed) - rough(bed - vec2(0, 0.14))) * 4, 0.2)
  stone = rgb(0.03, 0.026, 0.028) * (ledges * (0.5 + rough(at * 0.9) * 0.6))
  moss = rgb(0.03, 0.075, 0.022) * rough(at * 1.6)
  stone + moss * (exp(-max(depth, 0) * 1.1) * (0.35 + 1.6 * exp(-abs(at.x) / 22)))
}

// Dark loam with pebbles in it, under a skin of moss.
fn soil(at: Vec2, depth: F32) -> Rgb {
  layers = 0.85 + 0.15 * sin(depth * 0.8 + rough(at * 0.1) * 7)
  loam = rgb(0.062, 0.029, 0.017) * (layers * (0.45 + rough(at * 1.3)))
  on_pebbles = at.rotate(vec2(0.42, 0.2))
  bulge = noise(on_pebbles)
  pebble =
    rgb(0.07, 0.048, 0.038) * max(0.8 + (bulge - noise(on_pebbles - vec2(-0.1, 0.2))) * 4, 0.2)
  earth = loam.mix(pebble, smoothstep(0.84, 0.86, bulge)) * (0.25 + 0.75 * exp(-max(depth, 0) / 13))
  moss = rgb(0.05, 0.095, 0.028) * (0.15 + rough(at * 2.2) * 1.3)
  moss.mix(earth, smoothstep(0.2, 1.2, depth - rough(at * 0.5) * 1.4))
}

// The beam doesn't reach into the ground or the walls, so it only lights the floor's skin.
pub fn lit_near(paint: Rgb, at: Vec2, light: Light) -> Rgb {
  depth = at.y - floor_y(at.x)
  in_chamber = smoothstep(2, -2, abs(at.x) - half_width(at.y))
  on_floor = in_chamber * smoothstep(-2, -0.5, depth) * exp(-max(depth, 0) * 0.75)
  sun = light.sunlight * (light.beam.light_at(vec2(at.x, floor_y(at.x))) * on_floor * 11)
  paint * (light.skylight * 0.45 + rgb(0.2, 0.16, 0.14) + sun)
}
