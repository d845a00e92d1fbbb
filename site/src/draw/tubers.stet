// Tubers, cut open to show their stores. Each stored grain is a bead, packed in from the middle.
import gpu
import graphics { Fragment, RenderPass }
import shading { Rgba, Vec2, direction, noise, random, rgb, sin, smoothstep, sqrt, vec2 }
import ../plant/plant { Plant }
import ../plant/vine { Site }
import ../rules/moves { tuber_capacity }
import ./light { Light, gold }
import ./organs

// Half of the length and width that a full store takes up, as shares of the tuber's size.
const store_reach: Vec2 = vec2(0.41, 0.22)
const bead_radius: F32 = 0.13

// Turning by this much for each bead packs them evenly, like a sunflower's seeds.
const golden_angle: F32 = 2.399963

data Tuber { site: Site, fullness: F32 }

pub fn draw(edit pass: RenderPass, plant: Plant, light: Light) {
  for id in plant.vine.all(:tuber) {
    (site, stored) = (plant.vine.sites[id], plant.census.stored[id])
    pass.draw_quads(
      gpu.Buffer.of([Tuber { site, fullness: F32(stored) / tuber_capacity }]),
      :alpha,
      tuber => organs.quad(tuber.site, light.time),
      (pixel, tuber) => tuber.color_at(pixel, light),
    )
    draw_beads(edit pass, site, stored, light)
  }
}

// About how far a point of the picture is outside a tuber. It's negative inside.
pub fn gap_to(point: Vec2, site: Site, time: F32) -> F32 {
  (edge_at(point, organs.local_at(point, site, time) - vec2(0.5, 0)) - 1) * site.size * 0.35
}

fn Tuber.color_at(self, pixel: Fragment, light: Light) -> Rgba {
  (at, offset) = (pixel.position_2d(), organs.local(pixel.uv) - vec2(0.5, 0))
  edge = edge_at(at, offset)
  glow = smoothstep(0.7, -0.2, (offset / store_reach).length() - sqrt(@fullness)) * sqrt(@fullness)
  flesh = rgb(0.045, 0.016, 0.012) * (1 + 0.2 * sin(edge * 30)) + rgb(0.42, 0.13, 0.015) * glow
  skin = rgb(0.3, 0.075, 0.07) * ((0.45 + @fullness * 0.7) * (0.6 + noise(at * 2.5) * 0.6))
  flesh.mix(skin, smoothstep(0.8, 0.92, edge))
    .with_alpha(light.coverage((edge - 1) * @site.size * 0.35))
}

// This runs from about 0 at a tuber's middle to 1 at its lumpy outline.
fn edge_at(at: Vec2, offset: Vec2) -> F32 {
  taper = 1 + offset.x * offset.x * 1.1
  vec2(offset.x / 0.55, offset.y / 0.31 * taper).length() + (noise(at * 0.4) - 0.5) * 0.12
}

fn draw_beads(edit pass: RenderPass, site: Site, count: Size, light: Light) {
  camera = pass.camera
  pass.draw(
    :triangle_strip,
    4,
    count,
    :alpha,
    (corner, k) => {
      packed = direction(F32(k) * golden_angle) * sqrt((F32(k) + 0.5) / tuber_capacity)
      center = site.center() + (packed * store_reach * site.size).rotate(site.heading)
      offset = (vec2(F32(corner % 2), F32(corner / 2)) * 2 - 1) * (bead_radius + light.pixel)
      (camera.project(center + offset), offset)
    },
    (_, offset, k) => {
      twinkle = 1 + 0.3 * sin(light.time * 1.5 + random(k) * 40)
      (gold * twinkle).with_alpha(light.coverage(offset.length() - bead_radius))
    },
  )
}
