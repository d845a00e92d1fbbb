// Fine growth that carries no sugar: tendrils and root hairs on the vine, ferns on the floor, and
// creepers that hang from the roof. All of it is made of short strokes.
import gpu
import graphics { RenderPass }
import math { pi }
import shading { Quad, Rgb, Vec2, direction, mix, random, rgb, sign, sin, vec2 }
import ../plant/curve { distance_to_line }
import ../plant/vine { Site, Vine, max_nodes }
import ../sinkhole
import ./breeze
import ./cave
import ./light { Light }

pub data Stroke { start: Vec2, end: Vec2, radius: F32, color: Rgb }

// A thread turns by `curl` radians in all, and most sharply near its tip.
data Thread { start: Vec2, heading: Vec2, length: F32, curl: F32, radius: F32, color: Rgb }

fn Thread.strokes(self, count: Size) -> List<Stroke> {
  var strokes = List<Stroke>(), start = @start
  for k in 0..count {
    t = F32(k) / F32(count)
    turn = @curl * t.powi(3) + sin(t * 9 + @start.x) * 0.14
    end = start + @heading.rotate(direction(turn)) * (@length * (1.5 - t) / F32(count))
    strokes.push(Stroke { start, end, radius: @radius * (1 - t * 0.65), color: @color })
    start = end
  }

  strokes
}

pub fn grow(vine: Vine) -> List<Stroke> {
  var strokes = List<Stroke>()
  for seed in 0..26 { strokes.append(creeper(seed)) }
  for seed in 0..90 { strokes.append(fern(seed)) }
  for id, site in vine.sites {
    if vine.organ(id) is not :joint | :root { continue }
    if site.at.y > sinkhole.floor_y(site.at.x) + 2 {
      for k in 0..4 { strokes.append(root_hair(site, id * 4 + k)) }
    } else if site.size < 0.6 or random(id) < 0.25 {
      strokes.append(tendril(site, id))
    }
  }

  strokes
}

// A number from -1 to 1 that depends on the seed alone.
fn wobble(seed: Size) -> F32 { random(seed + 5000) * 2 - 1 }

fn tendril(joint: Site, seed: Size) -> List<Stroke> {
  side = sign(wobble(seed))
  heading = joint.heading.rotate(direction(side * (joint.size - 0.55) * -2))
  color = rgb(0.17, 0.32, 0.09)
  Thread { start: joint.at, heading, length: 11, curl: side * 13, radius: 0.24, color }.strokes(44)
}

fn root_hair(joint: Site, seed: Size) -> List<Stroke> {
  require seed < max_nodes * 4

  heading = (joint.heading.rotate(direction(wobble(seed) * 1.5)) + vec2(0, 0.5)).normalize_or_zero()
  (length, color) = (2 + random(seed) * 3, rgb(0.4, 0.17, 0.07))
  Thread { start: joint.at, heading, length, curl: wobble(seed + 1), radius: 0.11, color }.strokes(
    6
  )
}

// Ferns grow in clumps of five fronds.
fn fern(seed: Size) -> List<Stroke> {
  x = F32(seed / 5) * 9.5 - 81 + wobble(seed / 5) * 3
  (lean, length) =
    (F32(seed % 5 - 2) * 0.42 + wobble(seed) * 0.2, 2 + random(seed) * 2 + x * x / 1200)
  frond = Thread {
    start: vec2(x, sinkhole.floor_y(x) + 0.4),
    heading: direction(lean - pi / 2),
    length,
    curl: lean * 2,
    radius: 0.1,
    color: rgb(0.035, 0.09, 0.035) * (0.6 + random(seed)),
  }

  with_leaflets(frond.strokes(11), length * 0.19, 0.12)
}

fn creeper(seed: Size) -> List<Stroke> {
  x = (13.5 + random(seed + 100).powi(2) * 38) * F32(seed % 2 * 2 - 1)
  rope = Thread {
    start: vec2(x, cave.roof_y(x) - 0.8),
    heading: vec2(0, 1),
    length: 3 + random(seed + 200) * 190 / x.abs(),
    curl: 0,
    radius: 0.1,
    color: rgb(0.03, 0.075, 0.025) * (0.4 + random(seed)),
  }

  with_leaflets(rope.strokes(9), 0.6, 0.2)
}

// Adds a pair of leaflets to each stroke, which get shorter toward the tip.
fn with_leaflets(spine: [Stroke], length: F32, radius: F32) -> List<Stroke> {
  var strokes = List<Stroke>()
  for k, stroke in spine {
    strokes.push(stroke)
    span = (stroke.end - stroke.start).normalize_or_zero()
      * mix(length, length / 4, F32(k) / F32(spine.size))
    for (start, angle) in [(stroke.end, F32(1.1)), (stroke.start.mix(stroke.end, 0.5), F32(-1.1))] {
      strokes.push(Stroke { ..stroke, start, end: start + span.rotate(direction(angle)), radius })
    }
  }

  strokes
}

pub fn draw(edit pass: RenderPass, strokes: gpu.Buffer<Stroke>, light: Light) {
  pass.draw_quads(
    strokes,
    :alpha,
    stroke => {
      (start, end) = stroke.swayed(light.time)
      Quad.stroke(start, end, stroke.radius + light.pixel)
    },
    (pixel, stroke) => {
      (at, (start, end)) = (pixel.position_2d(), stroke.swayed(light.time))
      coverage = light.coverage(distance_to_line(at, start, end) - stroke.radius)
      (stroke.color * (light.ambient(at) + light.direct(at) * 2.5)).with_alpha(coverage)
    },
  )
}

fn Stroke.swayed(self, time: F32) -> (Vec2, Vec2) {
  (breeze.sway(@start, time), breeze.sway(@end, time))
}
