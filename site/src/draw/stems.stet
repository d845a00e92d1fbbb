// Stems, drawn as clear tubes. They glow with their pressure, and their color and their chevrons
// show which way the sap runs: amber toward the crown of the vine, and teal away from it.
import gpu
import graphics { RenderPass }
import shading { Rgb, Rgba, Vec2, abs, fract, mix, noise, rgb, saturate, sign, smoothstep, vec2 }
import ../hand { Grip }
import ../plant/vine { Stem, Vine, steps_per_unit }
import ../rules/network { VeinId, max_pressure }
import ../sinkhole
import ./breeze
import ./light { Light, gold }

const inward_color: Rgb = rgb(1.5, 0.33, 0.03)
const outward_color: Rgb = rgb(0.02, 0.55, 0.6)
const graft_color: Rgb = rgb(0.95, 0.6, 1.3)

// Each stem is a strip of this many quads.
const pieces = 20

// The strip is this much wider than the stem, which leaves room for a soft edge.
const margin: F32 = 0.5

// `pressures` are at the start and the end, from 0 to 1. `flow` runs from -1 to 1.
data Tube { stem: Stem, length: F32, pressures: Vec2, flow: F32, is_pinched: Bool = false }

fn Tube.new(vine: Vine, id: VeinId) -> Tube {
  require id < vine.stems.size

  (vein, nodes) = (vine.network.veins[id], vine.network.nodes[..])
  Tube {
    stem: vine.stems[id],
    length: F32(vein.length) / steps_per_unit,
    pressures: vec2(F32(nodes[vein.from].pressure), F32(nodes[vein.to].pressure))
      / F32(max_pressure),
    flow: vine.flow(id),
    is_pinched: vein.is_pinched,
  }
}

// The graft that's being dragged. It stays a thread until it has found a joint that will take it.
fn Tube.offered(vine: Vine, grip: Grip) -> Tube? {
  proved require grip.is_on(vine)

  :grafting(from, to, loose_end) = grip else return none
  will_take = to is some(joint) and vine.graft_refusal(from, joint) is none
  var stem = Stem.graft(vine.sites[from].at, loose_end)
  if not will_take { (stem.start_radius, stem.end_radius) = (0.4, 0.15) }
  Tube { stem, length: stem.curve.length(), pressures: vec2(1, 1), flow: 0 }
}

// The share of its usual width that a stem has at t. A pinch closes it in the middle.
pub fn waist(t: F32, is_pinched: Bool) -> F32 {
  if is_pinched { 0.15 + 0.85 * smoothstep(0, 0.4, abs(t - 0.5)) } else { 1 }
}

// How far a point of the picture is outside a stem, whose ends are cut square. It's negative
// inside.
pub fn gap_to(point: Vec2, vine: Vine, id: VeinId, time: F32) -> F32 {
  require id < vine.stems.size

  (stem, at_rest) = (vine.stems[id], breeze.unsway(point, time))
  t = stem.curve.nearest_to(at_rest).t
  (offset, heading) = (at_rest - stem.curve.at(t), stem.curve.heading(t))
  radius = stem.radius(t) * waist(t, vine.network.veins[id].is_pinched)
  past_end = if t <= 0 { -offset.dot(heading) } else if t >= 1 { offset.dot(heading) } else { 0 }
  if past_end <= 0 { return offset.length() - radius }
  vec2(past_end, max(abs(offset.cross(heading)) - radius, 0)).length()
}

// Branches are drawn before the stems that they come from, which hide their cut ends. Grafts lie
// over them all.
pub fn back_to_front(vine: Vine) -> List<VeinId> {
  claim every id in result { id < vine.stems.size }

  var ids = List<VeinId>()
  for is_graft in [false, true] {
    for id, stem in reverse vine.stems {
      if stem.is_graft == is_graft { ids.push(id) }
    }
  }

  ids
}

pub fn draw(edit pass: RenderPass, vine: Vine, grip: Grip, light: Light) {
  proved require grip.is_on(vine)

  var tubes = back_to_front(vine).map(id => Tube(vine, id))
  if Tube.offered(vine, grip) is some(tube) { tubes.push(tube) }
  draw_tubes(edit pass, gpu.Buffer.of(tubes), light)
}

fn draw_tubes(edit pass: RenderPass, tubes: gpu.Buffer<Tube>, light: Light) {
  camera = pass.camera
  pass.draw(
    :triangle_strip,
    2 * (pieces + 1),
    tubes.size,
    :alpha,
    (corner, k) => {
      spot = strip_corner(tube_at(tubes, k).stem, corner, light.time)
      (camera.project(spot.at), spot)
    },
    (_, spot, k) => tube_at(tubes, k).color_at(spot, light),
  )
}

// No proof can see which instances the GPU is asked for, so this is checked as it draws.
fn tube_at(tubes: gpu.Buffer<Tube>, instance: Size) -> Tube {
  tubes.items().get(instance) else panic("there's a tube for each instance")
}

// A point on a stem, both in the world and measured along and across the stem.
data Spot { at: Vec2, t: F32, off_center: F32 }

fn strip_corner(stem: Stem, corner: Size, time: F32) -> Spot {
  t = F32(corner / 2) / pieces
  off_center = (F32(corner % 2) * 2 - 1) * (stem.radius(t) + margin)
  Spot { at: breeze.sway(stem.beside(t, off_center), time), t, off_center }
}

fn Tube.color_at(self, spot: Spot, light: Light) -> Rgba {
  (radius, along) = (@stem.radius(spot.t) * waist(spot.t, @is_pinched), spot.t * @length)
  across = abs(spot.off_center) / radius
  wall = smoothstep(0.5, 0.85, across)
  color = @sap_color(spot, along, light.time).mix(@skin_color(spot, light), 0.3 + wall * 0.7)
  color.with_alpha(light.coverage(abs(spot.off_center) - radius))
}

// A graft leads neither toward the crown nor away from it, so it has a color of its own.
fn Tube.flow_color(self) -> Rgb {
  if @stem.is_graft { return graft_color }
  (if @flow < 0 { inward_color } else { outward_color }) * smoothstep(0.1, 0.6, abs(@flow))
}

fn Tube.sap_color(self, spot: Spot, along: F32, time: F32) -> Rgb {
  pressure = mix(@pressures.x, @pressures.y, spot.t)
  wave = fract((along * sign(@flow) + abs(spot.off_center) * 1.2) / 2.6 - time * 1.3)
  chevron = smoothstep(0.55, 0.9, wave) * smoothstep(1, 0.92, wave) * abs(sign(@flow))
  gold * (pressure * pressure * 0.6) + @flow_color() * (0.03 + chevron * 0.4)
}

// A stem is green in the air, and pale where it runs underground.
fn Tube.skin_color(self, spot: Spot, light: Light) -> Rgb {
  fibers = 0.65 + 0.7 * noise(vec2(spot.off_center * 6, (spot.at.x + spot.at.y) * 0.4))
  falling = light.ambient(spot.at) + light.direct(spot.at) * 0.5
  buried = saturate(spot.at.y - sinkhole.floor_y(spot.at.x))
  skin = (rgb(0.13, 0.24, 0.07) * falling).mix(
    rgb(0.17, 0.1, 0.055) * (light.skylight * 0.5 + 0.4),
    buried,
  )
  skin * fibers + @flow_color() * 0.2
}
