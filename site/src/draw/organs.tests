// The `uv` that a quad's shader is given at a point, if the quad covers it.
pub fn uv_at(point: Vec2, drawn: Quad) -> Vec2? {
  offset = point - drawn.center
  uv = vec2(
    offset.dot(drawn.across) / drawn.across.length_squared(),
    offset.dot(drawn.down) / drawn.down.length_squared(),
  ) / 2 + 0.5
  if 0 <= uv.x <= 1 and 0 <= uv.y <= 1 { uv } else { none }
}
