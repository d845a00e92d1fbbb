// The shape of the sinkhole. Places are measured from the top middle of the stage, with y down.
import shading { Vec2, exp, sin, smoothstep, vec2 }

// This much of the world is always in view.
pub const stage: Vec2 = vec2(168, 100)

// The middle of the opening in the roof.
pub const mouth: Vec2 = vec2(0, 10)
pub const mouth_radius: F32 = 12

// The floor is a mound of fallen earth, which is highest under the mouth.
pub fn floor_y(x: F32) -> F32 {
  75.5 - 3.5 * exp(-x * x / 700) + sin(x * 0.13 + 1) * 0.7 + sin(x * 0.37) * 0.25
}

// How far the walls are from the middle at this depth. The chamber is shaped like a bell.
pub fn half_width(y: F32) -> F32 {
  below = max(y - mouth.y, 0)
  mouth_radius + 78 * (1 - exp(-below * below / (below + 5) / 19)) + 9 * smoothstep(mouth.y, 0, y)
}
