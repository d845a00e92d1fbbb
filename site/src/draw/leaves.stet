// Heart-shaped leaves, each with its cane's tint around the edge. A feeder's veins shine gold, and
// pulses run along them the way that the sap does.
import gpu
import graphics { Fragment, RenderPass }
import shading {
  Rgb, Rgba, Vec2, abs, direction, fract, mix, noise, rgb, saturate, sign, sin, smoothstep, sqrt,
  vec2,
}
import ../plant/plant { Plant }
import ../plant/vine { Site }
import ../rules/network { NodeId }
import ./light { Light, gold }
import ./organs

// `flow` is the stalk's, so it's negative while the leaf is a feeder. `outline` is its strength,
// which is 0 unless the leaf is being traced.
data Blade { site: Site, tint: Rgb, vigor: F32, flow: F32, outline: F32 }

// A leaf flutters a little.
fn Blade.new(plant: Plant, id: NodeId, outline: F32, time: F32) -> Blade {
  require id < plant.vine.sites.size

  (site, vigor) = (plant.site(id), plant.conditions[id].firmness())
  Blade {
    site: Site {
      ..site,
      heading: site.heading.rotate(direction(sin(time * 1.1 + F32(id) * 2.3) * 0.05)),
    },
    tint: organs.tint_colors[Int(site.tint)],
    vigor,
    flow: plant.vine.flow(plant.vine.stalk(id)),
    outline,
  }
}

pub fn draw(edit pass: RenderPass, plant: Plant, traced: Map<NodeId, F32>, light: Light) {
  pass.draw_quads(
    gpu.Buffer.of(
      plant.vine.all(:leaf).map(id => Blade(plant, id, traced.get(id) else 0, light.time))
    ),
    :alpha,
    blade => organs.quad(blade.site, light.time),
    (pixel, blade) => blade.color_at(pixel, light),
  )
}

// About how far a point of the picture is outside a leaf. It's negative inside.
pub fn gap_to(point: Vec2, plant: Plant, id: NodeId, time: F32) -> F32 {
  require id < plant.vine.sites.size

  blade = Blade(plant, id, 0, time)
  on_leaf = blade.uncurled(organs.local_at(point, blade.site, time))
  max(-depth_inside(on_leaf), on_leaf.x - 1) * blade.site.size
}

fn Blade.color_at(self, pixel: Fragment, light: Light) -> Rgba? {
  on_leaf = @uncurled(organs.local(pixel.uv))
  inside = depth_inside(on_leaf)
  coverage = light.coverage(-inside * @site.size)
  if coverage == 0 { return none }

  (at, from_vein) = (pixel.position_2d(), distance_to_vein(on_leaf))
  falling = light.ambient(at) * 0.72 + light.direct(at) * 1.5
  quilting = (0.72 + 0.28 * smoothstep(0, 0.07, from_vein)) * (0.9 + sign(on_leaf.y) * 0.14)
  blade = @tissue_color(on_leaf, inside) * falling * quilting
  on_vein = light.coverage((from_vein - 0.011 * (1.2 - on_leaf.length())) * @site.size)
  veined =
    blade.mix(@vein_color(on_leaf, falling, light.time), on_vein * smoothstep(0, 0.06, inside))
  veined.mix(@tint * 2.5 + 0.7, @outline_at(inside)).with_alpha(coverage)
}

// A wilted leaf curls up, and so looks narrower.
fn Blade.uncurled(self, local: Vec2) -> Vec2 { local * vec2(1, mix(1.7, 1, @vigor)) }

// A stronger outline is wider and brighter. Even the weakest shows.
fn Blade.outline_at(self, inside: F32) -> F32 {
  if @outline > 0 and inside < mix(0.015, 0.04, @outline) { mix(0.08, 1, @outline) } else { 0 }
}

fn depth_inside(on_leaf: Vec2) -> F32 {
  t = (on_leaf.x + 0.16) / 1.16
  half_width = 1.2 * sqrt(saturate(t)) * (1 - t) * (1 - 0.5 * smoothstep(0.5, 1, t))
  notch = on_leaf.x + abs(on_leaf.y) * 0.9
  min(half_width - abs(on_leaf.y) + sin(t * 26) * 0.006, notch * 1.5)
}

// The side veins leave the midrib in pairs, and curve toward the tip.
fn distance_to_vein(on_leaf: Vec2) -> F32 {
  side = abs(on_leaf.y)
  rib = (on_leaf.x - side * (0.15 + side * 0.7 + on_leaf.x * 1.5)) * 5.5
  min(side, abs(fract(rib + 0.5) - 0.5) / 6.5)
}

fn Blade.tissue_color(self, on_leaf: Vec2, inside: F32) -> Rgb {
  mottle = noise(on_leaf * 13 + @site.at)
  green = rgb(0.02, 0.12, 0.05).mix(rgb(0.05, 0.19, 0.045), mottle)
  healthy = green.mix(@tint * 0.8, smoothstep(0.3, 0, inside + (mottle - 0.5) * 0.1).powi(2))
  rgb(0.16, 0.09, 0.035).mix(healthy, 0.12 + @vigor * 0.88)
}

fn Blade.vein_color(self, on_leaf: Vec2, falling: Rgb, time: F32) -> Rgb {
  pulse = 0.6 + 0.4 * sin(on_leaf.length() * 16 * sign(@flow) - time * 6)
  rgb(0.22, 0.36, 0.12) * falling * (0.3 + @vigor * pulse)
    + gold * (smoothstep(-0.18, -0.7, @flow) * pulse * 2.6)
}
