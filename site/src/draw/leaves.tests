import ../hand { Hand }
import ../pointing { Appearance, Touch }
import ../testing/plants { bask, midnight }

test "a starved leaf droops and turns brown" {
  var plant = Plant(1)
  leaf = plant.vine.all(:leaf).last() else panic("there are no leaves")
  fresh = Blade(plant, leaf, 0, 0)
  bask(edit plant, midnight, 31)
  starved = Blade(plant, leaf, 0, 0)
  expect starved.site.heading.y > fresh.site.heading.y + 0.2

  (green, brown) = (fresh.tissue_color(vec2(0.3, 0), 0.4), starved.tissue_color(vec2(0.3, 0), 0.4))
  expect green.g > green.r and brown.r > brown.g
}

test "a starved leaf is pointed at where it hangs" {
  var plant = Plant(1), hand = Hand()
  bask(edit plant, midnight, 31)
  leaf = plant.vine.all(:leaf).min_by(id => plant.site(id).at.y) else panic("there are no leaves")
  hand.move(Touch { at: Blade(plant, leaf, 0, 0).site.center(), reach: 0.7 }, plant, Appearance {})
  expect hand.target == :organ(leaf)
}

test "each leaf is drawn where the pointer and its grains find it, however far it has wilted" {
  var plant = Plant(1)
  for _ in 0..8 {
    bask(edit plant, midnight, 4)
    for leaf in plant.vine.all(:leaf) {
      drawn = Blade(plant, leaf, 0, 0).site
      expect (drawn.center() - plant.site(leaf).center()).length() < 0.3
    }
  }
}

test "an outline grows wider and brighter with its strength" {
  plant = Plant(1)
  blades = [F32(0), 0.01, 0.5, 1].map(outline => Blade(plant, plant.vine.all(:leaf)[0], outline, 0))
  for k in 1..4 {
    expect blades[k].outline_at(0.01) > blades[k - 1].outline_at(0.01)
  }

  expect blades.map(blade => blade.outline_at(0.035)) == [0, 0, 0, 1]
}

pub fn is_painted_at(point: Vec2, plant: Plant, leaf: NodeId, light: Light) -> Bool {
  blade = Blade(plant, leaf, 0, light.time)
  uv = organs.uv_at(point, organs.quad(blade.site, light.time)) else return false
  depth_inside(blade.uncurled(organs.local(uv))) > 0
}
