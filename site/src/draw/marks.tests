import ../hand { Hand }
import ../plant/plant { Plant }
import ../pointing { Appearance, Touch }
import ../sun
import ./organs

test "each clip takes a click wherever it's drawn, except at another stem's middle" {
  var plant = Plant(1), hand = Hand(), solid_points = 0
  for id in 0..plant.vine.stems.size {
    plant.toggle_pinch(id)
    clip = Mark(plant.vine.stems[id], 0.5)
    for k in 0..45 {
      offset = vec2(F32(k % 5 - 2) * 0.35, F32(k / 5 - 4) * 0.75)
      if clip.clip_color(offset, Light(sun.morning, 0, 0.1)).a < 1 { continue }
      solid_points += 1
      at = clip.quad(0).center + offset.rotate(clip.heading)
      hand.move(Touch { at, reach: 0.3 }, plant, Appearance {})
      owner = plant.vine.stems.find_where(stem => (stem.curve.at(0.5) - at).length() < 0.75)
      expect hand.target == :stem(owner else id)
    }

    plant.toggle_pinch(id)
  }

  expect solid_points > 1000
}

test "the clip of the stem that a click would pinch or let go is drawn over the others" {
  var plant = Plant(1)
  for id in [0, 28] { plant.toggle_pinch(id) }
  (first, faint, last) = (plant.vine.stems[0], plant.vine.stems[1], plant.vine.stems[28])
  expect clips_on(plant.vine, :air) == [Mark(first, 0.5), Mark(last, 0.5)]
  expect clips_on(plant.vine, :stem(0)) == [Mark(last, 0.5), Mark(first, 0.5)]
  expect clips_on(plant.vine, :stem(1))
    == [Mark(first, 0.5), Mark(last, 0.5), Mark(faint, 0.5, opacity: 0.2)]
}

pub fn is_twine_at(point: Vec2, graft: Stem, light: Light) -> Bool {
  [Mark(graft, 0), Mark(graft, 1)].any(twine => {
    uv = organs.uv_at(point, twine.quad(light.time)) else return false
    twine.twine_color((uv * 2 - 1) * reach, light).a > 0.5
  })
}

// The stem whose clip is painted last at a point, if any is. A clip's soft shadow doesn't count.
pub fn clip_at(point: Vec2, vine: Vine, chosen: Target, light: Light) -> Size? {
  front = try clips_on(vine, chosen).last_where(clip => {
    uv = organs.uv_at(point, clip.quad(light.time)) else return false
    clip.clip_color((uv * 2 - 1) * reach, light).a == 1
  })

  vine.stems.find_where(stem => Mark(stem, 0.5) == front)
}
