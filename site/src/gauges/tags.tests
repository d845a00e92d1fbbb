import ../hand { Touch }
import ../world { mouse }

test "a graft's arrow points the way that it was dragged, and a stem has none" {
  var world = World()
  (left, right) = (mouse(521, 376), mouse(672, 508))
  (from, to) = each((left, right), (right, left))
  world.press(from)
  world.move(to)
  world.release()
  for at in [mouse(614, 581), mouse(596, 419)] { world.use_at(:gauge, at) }
  tags = tags_on(world)
  forward = tags[1].forward else panic("the graft has no arrow")
  expect tags[0].forward is none and forward.dot((to.at - from.at).normalize_or_zero()) > 0.9
}

test "the tags of three stems that are side by side don't hide each other" {
  set_time_limit(2m)
  start = World()
  for stem in start.plant.vine.stems {
    var world = copy start
    nearest = start.plant.vine.stems.sorted_by(other => (other.middle() - stem.middle()).length())
    for other in nearest[..3] { world.use_at(:gauge, Touch { at: other.middle(), reach: 1 }) }
    places = tags_on(world).map(tag => tag.middle + tag.offset)
    for k in 0..3 { expect (places[k] - places[(k + 1) % 3]).length() > 2.7 }
  }
}
