// The soft glow around whatever is bright.
import graphics { Extent, Frame, Texture }
import shading { Vec2, black, exp, smoothstep, transparent, vec2 }

// The glow is worked out at this many pixels for each of the world's units, on any screen.
const pixels_per_unit: F32 = 2.5

// `view_size` is how much of the world the scene shows.
pub fn of(edit frame: Frame, scene: Texture, view_size: Vec2) -> Texture {
  width: Extent = (view_size.x * pixels_per_unit).to_int_clamped(1, 2048)
  height: Extent = (view_size.y * pixels_per_unit).to_int_clamped(1, 2048)
  texel = vec2(1 / F32(width), 1 / F32(height))
  highlights = frame.render_to_texture(
    width,
    height,
    transparent,
    (edit pass) => pass.fill(pixel => {
      var sum = black
      for corner in [vec2(-1, -1), vec2(1, -1), vec2(-1, 1), vec2(1, 1)] {
        color = scene.sample(pixel.uv + corner * texel / 4).rgb()
        sum += color * smoothstep(0.4, 2.6, color.r + color.g + color.b)
      }

      sum / 4
    }),
  )

  sideways = blur(edit frame, highlights, vec2(texel.x, 0))
  blur(edit frame, sideways, vec2(0, texel.y))
}

fn blur(edit frame: Frame, source: Texture, step: Vec2) -> Texture {
  frame.render_to_texture(
    source.width,
    source.height,
    transparent,
    (edit pass) => pass.fill(pixel => {
      var sum = black, total: F32 = 0
      for k in -7..=7 {
        weight = exp(F32(k).abs() * -0.42)
        sum += source.sample(pixel.uv + step * (F32(k) * 1.5)).rgb() * weight
        total += weight
      }

      sum / total
    }),
  )
}
