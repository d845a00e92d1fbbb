import ../testing/places { graft_end, graft_middle, graft_start, trunk }
import ../testing/worlds { drag, mouse }

test "a graft's arrow points the way that it was dragged, and a stem has none" {
  var world = World()
  (from, to) = each((graft_start, graft_end), (graft_end, graft_start))
  drag(edit world, from, to)
  for at in [trunk, graft_middle] { world.use_at(:gauge, mouse(at)) }
  tags = tags_on(world)
  forward = tags[1].forward else panic("the graft has no arrow")
  expect tags[0].forward is none and forward.dot((to - from).normalize_or_zero()) > 0.9
}

test "the tags of three stems that are side by side don't hide each other" {
  set_time_limit(2m)
  start = World()
  for stem in start.plant.vine.stems {
    var world = copy start
    nearest = start.plant.vine.stems.sorted_by(other => (other.middle() - stem.middle()).length())
    for other in nearest[..3] { world.use_at(:gauge, mouse(other.middle())) }
    places = tags_on(world).map(tag => tag.middle + tag.offset)
    for k in 0..3 { expect (places[k] - places[(k + 1) % 3]).length() > 2.7 }
  }
}
