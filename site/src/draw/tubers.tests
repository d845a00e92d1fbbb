pub fn is_painted_at(point: Vec2, site: Site, light: Light) -> Bool {
  uv = organs.uv_at(point, organs.quad(site, light.time)) else return false
  edge_at(point, organs.local(uv) - vec2(0.5, 0)) < 1
}
