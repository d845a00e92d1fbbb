import test_tabs { css, wait }
import ../testing/pages
import ../testing/places { graft_end, graft_middle, graft_start, trunk }
import ../testing/worlds { drag, mouse }

test "a graft's arrow points the way that it was dragged, and a stem has none" {
  var world = World()
  (from, to) = each((graft_start, graft_end), (graft_end, graft_start))
  drag(edit world, from, to)
  for at in [trunk, graft_middle] { world.use_at(:gauge, mouse(at)) }
  tags = tags_on(world)
  forward = tags[1].forward else panic("the graft has no arrow")
  expect tags[0].forward is none and forward.dot((to - from).normalize_or_zero()) > 0.9
}

test "the tags of three stems that are side by side don't hide each other" {
  set_time_limit(2m)
  start = World()
  for stem in start.plant.vine.stems {
    var world = copy start
    nearest = start.plant.vine.stems.sorted_by(other => (other.middle() - stem.middle()).length())
    for other in nearest[..3] { world.use_at(:gauge, mouse(other.middle())) }
    places = tags_on(world).map(tag => tag.middle + tag.offset)
    for k in 0..3 { expect (places[k] - places[(k + 1) % 3]).length() > 2.7 }
  }
}

test "a gauge's tag is by its stem and lets a click through, and a graft's has an arrow"
    with test_tabs {
  set_time_limit(8m)
  tab = pages.open_paused()
  pages.make_graft(tab)
  pages.add_gauges(tab, [trunk])
  expect tab.texts(css(".tag text")) == ["A"] and tab.count(css(".arrow")) == 0
  (tag, (x, y)) = (tab.bounding_box(css(".tag text")), pages.screen_of(tab).pixel_at(trunk))
  expect (tag.x - x).abs() < 50.0 and (tag.y - y).abs() < 50.0

  tab.click("Add a gauge")
  pages.point(tab, graft_middle)
  wait(200ms)
  expect tab.texts(css(".tag.faint text")) == ["B"]
  pages.tap(tab, graft_middle)
  expect tab.texts(css(".tag:not(.faint) text")) == ["A", "B"] and tab.count(css(".arrow")) == 1

  pages.hit(tab, :mouse, pages.center_of(tab.bounding_boxes(css(".knot"))[0]))
  expect tab.is_visible("Nothing gets through this pinch. Click to let it go.")
}
