// Whether a stem is painted at a point. This blends the corners of its triangles, as the GPU does.
pub fn is_painted_at(point: Vec2, vine: Vine, id: VeinId, light: Light) -> Bool {
  if vine.stems[id].clearance(point) > 2 { return false }
  strip = List.filled_by(2 * (pieces + 1), k => strip_corner(vine.stems[id], k, light.time))
  for k in 0..2 * pieces {
    (a, b, c) = (strip[k], strip[k + 1], strip[k + 2])
    area = (b.at - a.at).cross(c.at - a.at)
    (u, v) = ((point - a.at).cross(c.at - a.at) / area, (b.at - a.at).cross(point - a.at) / area)
    if not (u >= 0 and v >= 0 and u + v <= 1) { continue }
    spot = Spot {
      at: point,
      t: a.t + (b.t - a.t) * u + (c.t - a.t) * v,
      off_center: a.off_center * (1 - u - v) + b.off_center * u + c.off_center * v,
    }

    if Tube(vine, id).color_at(spot, light).a > 0.5 { return true }
  }

  false
}
