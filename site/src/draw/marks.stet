// The marks of the hand: a clip on each pinch, twine at each end of a graft, and a faint clip on
// the stem that a click would pinch.
import gpu
import graphics { RenderPass }
import shading { Quad, Rgba, Vec2, abs, clamp, rgb, sin, smoothstep, vec2 }
import ../plant/vine { Stem, Vine }
import ../pointing { Target }
import ./breeze
import ./light { Light }

// `radius` is that of the stem that the mark is on.
data Mark { at: Vec2, heading: Vec2, radius: F32, opacity: F32 }

fn Mark.new(stem: Stem, t: F32, opacity: F32 = 1) -> Mark {
  Mark { at: stem.curve.at(t), heading: stem.curve.heading(t), radius: stem.radius(t), opacity }
}

// Half the width of a mark's quad.
const reach: F32 = 4

// How far a clip's jaws stand out from its stem.
const clip_overhang: F32 = 1.1

// The clip of the stem that the hand is on comes last, so that no other hides it.
fn clips_on(vine: Vine, target: Target) -> List<Mark> {
  var clips = List<Mark>(), chosen: Mark? = none
  for id, stem in vine.stems {
    is_pinched = vine.network.veins[id].is_pinched
    if target == :stem(id) {
      chosen = Mark(stem, 0.5, opacity: if is_pinched { 1 } else { 0.2 })
    } else if is_pinched {
      clips.push(Mark(stem, 0.5))
    }
  }

  if chosen is some(clip) { clips.push(clip) }
  clips
}

pub fn draw(edit pass: RenderPass, vine: Vine, target: Target, light: Light) {
  var twines = List<Mark>()
  for stem in vine.stems {
    if stem.is_graft { twines.extend([Mark(stem, 0), Mark(stem, 1)]) }
  }

  pass.draw_quads(
    gpu.Buffer.of(twines),
    :alpha,
    mark => mark.quad(light.time),
    (pixel, mark) => mark.twine_color((pixel.uv * 2 - 1) * reach, light),
  )
  pass.draw_quads(
    gpu.Buffer.of(clips_on(vine, target)),
    :alpha,
    mark => mark.quad(light.time),
    (pixel, mark) => mark.clip_color((pixel.uv * 2 - 1) * reach, light),
  )
}

fn Mark.quad(self, time: F32) -> Quad {
  Quad {
    center: breeze.sway(@at, time),
    across: @heading * reach,
    down: @heading.perpendicular() * reach,
  }
}

// How far a point of the picture is outside a stem's clip. It's negative inside.
pub fn gap_to_clip(point: Vec2, stem: Stem, time: F32) -> F32 {
  clip = Mark(stem, 0.5)
  clip.outside_clip(clip.offset_of(point, time))
}

// The same for the twine at either end of a graft.
pub fn gap_to_twine(point: Vec2, graft: Stem, time: F32) -> F32 {
  (first, last) = (Mark(graft, 0), Mark(graft, 1))
  min(
    first.outside_twine(first.offset_of(point, time)),
    last.outside_twine(last.offset_of(point, time)),
  )
}

// An offset's x runs along the stem, and its y across it.
fn Mark.offset_of(self, point: Vec2, time: F32) -> Vec2 {
  from_center = point - breeze.sway(@at, time)
  vec2(from_center.dot(@heading), from_center.dot(@heading.perpendicular()))
}

// Two jaws that close on the stem.
fn Mark.outside_clip(self, offset: Vec2) -> F32 {
  along_jaw = clamp(abs(offset.y), 0.3, @radius + clip_overhang)
  vec2(offset.x, abs(offset.y) - along_jaw).length() - along_jaw * 0.4
}

fn Mark.clip_color(self, offset: Vec2, light: Light) -> Rgba {
  outside = @outside_clip(offset)
  steel = rgb(0.8, 0.95, 1.2) * (light.coverage(outside) * (0.5 - outside * 1.2))
  steel.with_alpha(smoothstep(0.45, 0, outside) * @opacity)
}

fn Mark.outside_twine(self, offset: Vec2) -> F32 {
  (offset.abs() - @radius * 0.9).max(Vec2.zero()).length() - 0.6
}

fn Mark.twine_color(self, offset: Vec2, light: Light) -> Rgba {
  outside = @outside_twine(offset)
  turns = 0.35 + 0.65 * abs(sin(offset.x * 7 + offset.y * 2))
  (rgb(0.62, 0.48, 0.3) * (turns * (1.1 - abs(offset.y) * 0.3))).with_alpha(light.coverage(outside))
}
