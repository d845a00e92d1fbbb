// Points of light that aren't sugar, and so are never gold: dust in the beam, and glowworms that
// shine on the roof at night.
import gpu
import graphics { RenderPass }
import shading { Quad, Rgb, Vec2, direction, mix, random, rgb, sin, smoothstep, vec2 }
import ../sinkhole
import ./cave
import ./light { Light }

pub data Speck { home: Vec2, radius: F32, phase: F32, is_glowworm: Bool }

// Glowworms keep away from the daylight at the mouth.
pub fn scatter() -> List<Speck> {
  glowworms = List.filled_by(450, k => Speck(k, true))
  dust = List.filled_by(650, k => Speck(glowworms.size + k, false))
  dust + glowworms.filter(worm => worm.home.x.abs() > sinkhole.mouth_radius + 4)
}

fn Speck.new(seed: Size, is_glowworm: Bool) -> Speck {
  (x, depth) = (random(seed * 3) * 156 - 78, random(seed * 3 + 1))
  roof = cave.roof_y(x)
  y = if is_glowworm {
    roof + depth.powi(3) * 7
  } else {
    mix(roof + 3, sinkhole.floor_y(x) - 3, depth)
  }

  radius = 0.14 + random(seed * 3 + 2).powi(4) * 0.24
  Speck { home: vec2(x, y), radius, phase: F32(seed), is_glowworm }
}

pub fn draw(edit pass: RenderPass, specks: gpu.Buffer<Speck>, light: Light) {
  pass.draw_quads(
    specks,
    :add,
    speck => Quad.square(speck.place(light.time), speck.radius),
    (pixel, speck) => speck.color(pixel.position_2d(), light)
      .with_alpha(smoothstep(1, 0.1, (pixel.uv * 2 - 1).length())),
  )
}

fn Speck.place(self, time: F32) -> Vec2 {
  if @is_glowworm { return @home }
  @home + direction(time * 0.13 + @phase) * 2 + direction(@phase * 2.7 - time * 0.31) * 0.9
}

fn Speck.color(self, at: Vec2, light: Light) -> Rgb {
  twinkle = 0.6 + 0.4 * sin(light.time * 0.9 + @phase * 1.7)
  if @is_glowworm { return rgb(0.12, 1.1, 1.3) * (twinkle * light.night()) }
  rgb(0.5, 0.48, 0.45) * (twinkle * light.beam.light_at(at))
}
