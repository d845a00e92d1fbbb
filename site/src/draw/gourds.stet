// The fruit, as ribbed gourds. Each tint has a band that's as deep as its share of the fruit's
// sugar.
import gpu
import graphics { Fragment, RenderPass }
import shading { Rgb, Rgba, Vec2, abs, black, cos, noise, rgb, saturate, smoothstep, sqrt, vec2 }
import ../plant/orchard { Diet, Orchard }
import ../plant/vine { Site }
import ./light { Light }
import ./organs

const unripe: Rgb = rgb(0.2, 0.33, 0.12)

// `shares` add up to 1, unless the fruit hasn't been fed yet.
data Gourd { site: Site, shares: [F32; 7], glow: F32, opacity: F32 = 1 }

fn shares_of(diet: Diet) -> [F32; 7] {
  total = max(diet.sum(count => Int(count)), 1)
  var shares: [F32; 7] = [0; 7]
  for k, count in diet { shares[k] = F32(count) / F32(total) }
  shares
}

pub fn draw_hanging(edit pass: RenderPass, orchard: Orchard, light: Light) {
  gourds = orchard.hanging.map((_, fruit) => Gourd {
    site: fruit.grown_site(),
    shares: shares_of(fruit.diet),
    glow: 0.25 + fruit.ripeness() * 0.75,
  })

  draw(edit pass, gourds, light)
}

pub fn draw_fallen(edit pass: RenderPass, orchard: Orchard, light: Light) {
  gourds = orchard.fallen.map(windfall => Gourd {
    site: windfall.site,
    shares: shares_of(windfall.diet),
    glow: 1 / (1 + windfall.age * 0.4),
    opacity: windfall.freshness(),
  })

  draw(edit pass, gourds, light)
}

fn draw(edit pass: RenderPass, gourds: [Gourd], light: Light) {
  pass.draw_quads(
    gpu.Buffer.of(gourds),
    :alpha,
    gourd => organs.quad(gourd.site, light.time),
    (pixel, gourd) => gourd.color_at(pixel, light),
  )
}

// About how far a point of the picture is outside a fruit. It's negative inside.
pub fn gap_to(point: Vec2, site: Site, time: F32) -> F32 {
  gap_at(organs.local_at(point, site, time), site)
}

fn Gourd.color_at(self, pixel: Fragment, light: Light) -> Rgba? {
  local = organs.local(pixel.uv)
  on_ball = ball_place(local)
  coverage = light.coverage(gap_at(local, @site))
  if coverage == 0 { return none }

  facing = sqrt(saturate(1 - on_ball.length_squared()))
  rib = abs(cos(on_ball.y.atan2(facing + 0.001) * 5))
  skin = @band_color(local.x + (noise(on_ball * 4 + @site.size) - 0.5) * 0.06 + (0.6 - rib) * 0.06)
  at = pixel.position_2d()
  falling = light.ambient(at) * 0.6 + light.direct(at)
  lit = skin * (falling * (1.05 - local.x * 0.7) + facing * facing * @glow)
    * (0.6 + 0.4 * sqrt(rib))
  (lit + falling * (gloss(on_ball) * rib)).with_alpha(coverage * @opacity)
}

// The gourd is a ball whose radius is 1 here, and which is drawn in toward its stalk.
fn ball_place(local: Vec2) -> Vec2 {
  vec2(local.x * 1.94 - 0.94, local.y / (0.3 + 0.17 * smoothstep(0, 0.7, local.x)))
}

fn gap_at(local: Vec2, site: Site) -> F32 { (ball_place(local).length() - 1) * site.size * 0.45 }

fn gloss(on_ball: Vec2) -> F32 {
  smoothstep(0.42, 0, (on_ball - vec2(-0.35, 0.4)).length()).powi(2)
}

// `depth` runs from 0 at the stalk to 1 at the tip.
fn Gourd.band_color(self, depth: F32) -> Rgb {
  var color = black, start: F32 = 0, covered: F32 = 0
  for k in 0..7 {
    end = start + @shares[k]
    weight = smoothstep(-0.05, 0.05, saturate(depth) - start)
      - smoothstep(-0.05, 0.05, saturate(depth) - end)
    color += organs.tint_colors[k] * weight
    (start, covered) = (end, covered + weight)
  }

  if covered > 0.01 { color / covered } else { unripe }
}
