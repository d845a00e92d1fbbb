// What leaves, fruit and tubers share: each is cut out of a quad at the end of its stalk.
import shading { Quad, Rgb, Vec2, srgb, vec2 }
import ../plant/plan { Tint }
import ../plant/vine { Site }
import ./breeze

pub const tint_colors: List<Rgb> = Tint.all.map(tint => srgb(tint.hex))

// Half of the quad's length and width, as shares of the organ's size.
const reach: Vec2 = vec2(0.68, 0.54)

pub fn quad(site: Site, time: F32) -> Quad {
  span = site.heading * site.size
  Quad {
    center: breeze.sway(site.at, time) + span / 2,
    across: span * reach.x,
    down: span.perpendicular() * reach.y,
  }
}

// A pixel's place on the organ. x runs from 0 at the stalk to 1 at the tip, and y is 0 on its axis.
pub fn local(uv: Vec2) -> Vec2 { (uv * 2 - 1) * reach + vec2(0.5, 0) }

// The same for a point of the picture, which needn't be in the quad.
pub fn local_at(point: Vec2, site: Site, time: F32) -> Vec2 {
  offset = point - breeze.sway(site.at, time)
  vec2(offset.dot(site.heading), offset.dot(site.heading.perpendicular())) / site.size
}
