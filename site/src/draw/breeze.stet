// A draft that rocks the vine. It only moves the picture, by half a unit or so.
import shading { Vec2, sin, smoothstep, vec2 }

// Neighboring points move together, so grains stay in their stems and leaves on their stalks.
pub fn sway(at: Vec2, time: F32) -> Vec2 {
  gust = vec2(sin(time * 0.7 + at.x * 0.05 + at.y * 0.06), sin(time * 0.9 + at.x * 0.11) * 0.45)
  at + gust * (0.5 * smoothstep(70, 28, at.y))
}

// Where the point that has swayed to here is at rest, very nearly.
pub fn unsway(at: Vec2, time: F32) -> Vec2 { at * 2 - sway(at, time) }
