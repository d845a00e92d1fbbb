import shading { srgb }
import ../plant/plan { Tint }

test "each tint's band is as deep as its share of the fruit's sugar" {
  site = Site { at: vec2(0, 0), heading: vec2(0, 1), size: 8 }
  gourd = Gourd { site, shares: shares_of([10, 0, 0, 30, 0, 0, 0]), glow: 1 }
  (depth, tint) = each((0.1, 0), (0.19, 0), (0.31, 3), (0.9, 3))
  expect gourd.band_color(F32(depth)) == organs.tint_colors[tint]
}

test "each of the seven tints gets its band, in its own color" {
  site = Site { at: vec2(0, 0), heading: vec2(0, 1), size: 8 }
  gourd = Gourd { site, shares: shares_of([9; 7]), glow: 1 }
  for k, tint in Tint.all {
    expect gourd.band_color((F32(k) + 0.5) / 7) == srgb(tint.hex)
  }

  expect Gourd { ..gourd, shares: shares_of([0; 7]) }.band_color(0.5) == unripe
}

pub fn is_painted_at(point: Vec2, site: Site, light: Light) -> Bool {
  uv = organs.uv_at(point, organs.quad(site, light.time)) else return false
  gap_at(organs.local(uv), site) < 0
}
