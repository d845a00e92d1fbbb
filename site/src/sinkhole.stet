// The shape of the sinkhole. Places are measured from just above its mouth, with y down.
import shading { Camera2d, Vec2, exp, sin, smoothstep, vec2 }

// This much of the world is always in view.
pub const stage = Camera2d { top_left: vec2(-84, -6), size: vec2(168, 106) }

// The part of the world that a window shows, given its width over its height.
pub fn camera(aspect: F32) -> Camera2d {
  size = vec2(aspect, 1) * max(stage.size.y, stage.size.x / aspect)
  Camera2d { top_left: stage.top_left + (stage.size - size) / 2, size }
}

// The middle of the opening in the roof.
pub const mouth: Vec2 = vec2(0, 10)
pub const mouth_radius: F32 = 12

// The floor is a mound of fallen earth, which is highest under the mouth.
pub fn floor_y(x: F32) -> F32 {
  75.5 - 3.5 * exp(-x * x / 700) + sin(x * 0.13 + 1) * 0.7 + sin(x * 0.37) * 0.25
}

// How far the walls are from the middle at this depth. The chamber is shaped like a bell.
pub fn half_width(y: F32) -> F32 {
  below = max(y - mouth.y, 0)
  mouth_radius + 78 * (1 - exp(-below * below / (below + 5) / 19)) + 9 * smoothstep(mouth.y, 0, y)
}
