// Where the vine's canes, fruit and tubers lie. growth.stet fills in the joints and the leaves.
import shading { Vec2, sin, smoothstep, vec2 }
import ./curve { Curve }

// The leaves on each cane have their own tint, so that a fruit can show where its sugar came from.
pub table Tint | hex: u32 {
  red          | 0xff4538
  pink         | 0xff5fb4
  violet       | 0xa565ff
  blue         | 0x4590ff
  teal         | 0x1fdcc4
  lime         | 0x9be836
  orange       | 0xff8a24
}

// `girth` is the radius at the base. A cane with no tint is a root.
pub data Cane { curve: Curve, girth: F32, tint: Tint? }

// A cane winds from side to side around its curve, except where it sprouts.
pub fn Cane.at(self, t: F32) -> Vec2 {
  distance = t * @curve.length()
  winding = sin(distance * 0.27 + @curve.end.x) * smoothstep(0, 12, distance)
  @curve.at(t)
    + @curve.heading(t).perpendicular() * (winding * (if @tint is none { 1 } else { 1.6 }))
}

pub fn Cane.heading(self, t: F32) -> Vec2 { (@at(t + 0.01) - @at(t - 0.01)).normalize_or_zero() }

fn cane(tint: Tint?, girth: F32, points: [(F32, F32); 4]) -> Cane {
  p = points.map(((x, y)) => vec2(x, y))
  Cane { curve: Curve { start: p[0], first_bend: p[1], second_bend: p[2], end: p[3] }, girth, tint }
}

pub const crown: Vec2 = vec2(-1, 71)

// Each cane sprouts from the earlier joint that's nearest to its start.
pub const canes: List<Cane> = [
  cane(:red, 1.25, [(-1, 71), (-20, 54), (-46, 82), (-71, 64)]),
  cane(:orange, 1.25, [(-1, 71), (20, 60), (50, 79), (71, 65)]),
  cane(:blue, 1.1, [(-1, 71), (-7, 56), (10, 46), (3, 27)]),
  cane(:violet, 1, [(-16, 66), (-22, 55), (-8, 34), (-33, 32)]),
  cane(:teal, 1, [(15, 67), (23, 56), (15, 36), (41, 37)]),
  cane(:pink, 0.9, [(-37, 70), (-45, 63), (-36, 44), (-57, 48)]),
  cane(:lime, 0.9, [(38, 70), (42, 60), (42, 47), (61, 51)]),
  cane(none, 1.2, [(-1, 71), (1, 79), (-5, 84), (0, 92)]),
  cane(none, 0.95, [(-1, 76), (-10, 80), (-20, 76), (-33, 86)]),
  cane(none, 0.95, [(-1, 76), (9, 81), (20, 76), (32, 87)]),
  cane(none, 0.85, [(-43, 71), (-48, 80), (-58, 78), (-72, 86)]),
  cane(none, 0.85, [(44, 71), (48, 81), (60, 78), (73, 85)]),
  cane(none, 0.55, [(-47, 76), (-45, 81), (-40, 84), (-42, 91)]),
  cane(none, 0.55, [(48, 76), (46, 82), (40, 84), (42, 91)]),
]

// Where each fruit and each tuber meets its stalk.
pub const fruit: List<Vec2> = [
  vec2(-56, 53),
  vec2(-34, 54),
  vec2(-29, 38),
  vec2(-4, 41),
  vec2(9, 52),
  vec2(32, 42),
  vec2(33, 57),
  vec2(57, 55),
]

pub const tubers: List<Vec2> = [vec2(-54, 85), vec2(-12, 83), vec2(13, 84.5), vec2(55, 84)]
