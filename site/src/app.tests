// The GPU is drawn in software here, which is why these tests have long time limits.
import shading { Vec2, vec2 }
import test_tabs { BrowserTab, css, open_tab, wait }
import ./draw/specks
import ./draw/threads
import ./plant/growth
import ./plant/plan
import ./plant/vine { Stem }
import ./testing/pages {
  center_of, click, drag, figures, make_graft, open_world, point, screen_of, start_drag, tap,
  type_keys,
}
import ./testing/pictures {
  brightness, color, colors_along, grains_seen, is_violet, last_leaf, pass_time, stem_near,
  tip_color, wall_color,
}
import ./testing/places { graft_end, graft_middle, graft_start, leaf_stalk }
import ./world { World }

with test_tabs

// Two places in the open air above the vine, clear of the creepers and the top leaves.
const left_air: Vec2 = vec2(-9, 23)
const right_air: Vec2 = vec2(17, 28)

test "the beam crosses a dark chamber, and goes out at night" {
  set_time_limit(32m)
  tab = open_world()
  expect brightness(tab, left_air) > 120 and brightness(tab, right_air) < 70
  (sky, soil) = (color(tab, vec2(-25, -5)), color(tab, vec2(-25, 96)))
  expect sky.b > 150 and sky.b > sky.r and soil.r > soil.g > soil.b

  pass_time(tab, 38s)
  expect brightness(tab, left_air) < 70 and brightness(tab, right_air) > 100

  pass_time(tab, 20s)
  expect brightness(tab, right_air) < 40 and color(tab, vec2(-25, -5)).b < sky.b - 40
}

test "golden grains crowd the trunk, and none are outside it" {
  set_time_limit(8m)
  tab = open_world()
  trunk = stem_near(vec2(-6, 67))
  expect grains_seen(tab, trunk) >= 3 and grains_seen(tab, trunk, off_center: -2) == 0
}

test "a stem turns from teal to amber when its sap turns toward the crown" {
  set_time_limit(8m)
  tab = open_world()
  right_trunk = stem_near(vec2(10, 68))
  morning = wall_color(tab, right_trunk)
  expect morning.g > morning.r and morning.g > 110

  pass_time(tab, 36s)
  afternoon = wall_color(tab, right_trunk)
  expect afternoon.r > afternoon.g and afternoon.r > 150
}

test "leaves show their tints, and light up in the beam" {
  set_time_limit(8m)
  tab = open_world()
  (red, orange) = (tip_color(tab, last_leaf(:red)), tip_color(tab, last_leaf(:orange)))
  expect red.r > red.g + 30 and orange.r > orange.g > orange.b
  shaded = color(tab, last_leaf(:teal).center())
  expect shaded.g > shaded.r and shaded.g > shaded.b

  pass_time(tab, 47s)
  expect color(tab, last_leaf(:teal).center()).r > shaded.r + 60
}

test "a fruit takes the tint of the leaves that feed it, and drops when it's ripe" {
  set_time_limit(8m)
  tab = open_world()

  // This one hangs among the pink leaves, which had the early sun.
  seen = color(tab, plan.fruit[0] + vec2(0.9, 3))
  expect seen.r > 130 and seen.r > seen.b > seen.g

  var twin = World()
  for _ in 0..75 * 60 { twin.tick() }
  landing = twin.plant.orchard.fallen[0].site.center() + vec2(0, 2.8)
  before = color(tab, landing)
  pass_time(tab, 75s)
  after = color(tab, landing)
  expect max(after.r - before.r, max(after.g - before.g, after.b - before.b)) > 20
}

test "a tuber fills with gold by day, and empties overnight" {
  set_time_limit(32m)
  tab = open_world()
  vine = growth.grow()
  tuber = vine.sites[vine.all(:tuber)[2]]
  far_end = tuber.at + tuber.heading * (tuber.size * 0.8)
  skin = color(tab, tuber.at + tuber.heading * (tuber.size * 1.01))
  expect skin.r > 60 and skin.r > skin.g * 3 / 2 and color(tab, far_end).r < 90

  pass_time(tab, 50s)
  expect color(tab, far_end).r > 200 and color(tab, far_end).g > 140

  pass_time(tab, 38s)
  expect color(tab, far_end).r < 130
}

test "the pointer drags the beam" {
  set_time_limit(8m)
  tab = open_world()
  unlit = brightness(tab, right_air)
  start_drag(tab, vec2(-6, 20), right_air)
  pass_time(tab, 1s)
  expect brightness(tab, left_air) < 70 and brightness(tab, right_air) > unlit + 60
}

test "a click puts a clip on a stem, and the stem beyond it runs dry" {
  set_time_limit(8m)
  tab = open_world()

  // The teal cane has no tuber, and the beam stays off it until after noon.
  (pinched, beyond) = (stem_near(vec2(19, 57)), stem_near(vec2(21, 52)))
  jaw = pinched.beside(0.5, -1.9)
  expect color(tab, jaw).b < 120 and grains_seen(tab, beyond) > 0 and pinched != beyond

  click(tab, pinched.middle())
  point(tab, left_air)
  pass_time(tab, 12s)
  expect color(tab, jaw).b > 200 and grains_seen(tab, beyond) == 0
}

test "a graft shows while it's dragged, and then is tied on and carries grains" {
  set_time_limit(8m)
  tab = open_world()
  graft = Stem.graft(stem_near(vec2(-1, 81)).curve.end, stem_near(vec2(47, 80)).curve.end)
  bare = brightness(tab, graft.curve.at(0.75))
  start_drag(tab, graft.curve.start, graft.curve.end)
  wait(200ms)
  expect brightness(tab, graft.curve.at(0.75)) > bare + 60

  twine = graft.beside(0, 1)
  untied = brightness(tab, twine)
  tab.pointer_up()
  pass_time(tab, 8s)
  expect wall_color(tab, graft).b > 80 and brightness(tab, twine) > untied + 20
  expect grains_seen(tab, graft) > 0
}

test "a cut takes a graft out of the picture, with its twine and its clip" {
  set_time_limit(32m)
  tab = open_world()
  tab.click("Pause")
  wait(200ms)
  graft = Stem.graft(stem_near(graft_start).curve.end, stem_near(graft_end).curve.end)
  places = [graft.curve.at(0.6), graft.beside(0, 1), graft.beside(1, 1), graft.beside(0.5, -1.5)]
  bare = places.map(at => color(tab, at))
  drag(tab, graft.curve.start, graft.curve.end)
  click(tab, graft.middle())
  tab.click("Cut a graft")
  wait(200ms)
  for k, at in places { expect color(tab, at) != bare[k] }

  click(tab, graft.middle())
  point(tab, left_air)
  wait(200ms)
  expect places.map(at => color(tab, at)) == bare
}

test "the ledger shows the vine's own figures, which add up by day and by night" {
  set_time_limit(8m)
  tab = open_world()
  tab.set_gpu_drawing(false)
  expect tab.texts(css(".ledger dt")) == ["sugar made", "moving", "stored", "used"]

  // The page has run for a moment longer than this world has.
  first = World().plant.sap.ledger()
  for k, figure in [first.made, first.moving, first.stored, first.used] {
    expect (figures(tab)[k] - figure).abs() < 60
  }

  tab.click("Skip to night")
  wait(3s)
  dusk = figures(tab)
  expect dusk[0] == dusk[1..].sum()
  expect tab.texts(css(".roles")) == ["Leaves: 0 feeders, 53 dependents"]

  wait(15s)
  late = figures(tab)
  expect late[0] == dusk[0] == late[1..].sum() and late[2] < dusk[2] and late[3] > dusk[3]

  tab.click("Start over")
  wait(200ms)
  expect figures(tab)[3] < first.used + 60 and tab.is_visible("Skip to night")
}

test "the keys move the sun, and the guide lists them" {
  set_time_limit(8m)
  tab = open_world()
  tab.set_gpu_drawing(false)
  tab.click("Hold the sun")
  tab.press("n")
  wait(40s)
  expect tab.attribute("Hold the sun", "aria-pressed") == "true"

  tab.click("Skip to morning")
  for _ in 0..12 { tab.press("right") }
  wait(2s)
  expect tab.texts(css(".roles")) == ["Leaves: 10 feeders, 43 dependents"]

  tab.click("How it works")
  expect tab.is_visible("Sap runs both ways") and tab.is_visible("Move the beam left")
  expect tab.is_focused(css("dialog h2"))
  tab.click("Back to the vine")
  expect not tab.is_visible("Sap runs both ways")
}

test "a key that switches something does so once, however long it's held" {
  set_time_limit(8m)
  tab = open_world()
  tab.set_gpu_drawing(false)
  for key in ["h", "n"] {
    tab.key_down(key)
    for _ in 0..3 { tab.key_repeat(key) }
    tab.key_up(key)
  }

  wait(2s)
  expect tab.attribute("Hold the sun", "aria-pressed") == "true"
  expect tab.is_visible("Skip to morning")

  tab.key_down("left")
  for _ in 0..11 { tab.key_repeat("left") }
  tab.key_up("left")
  pass_time(tab, 1s)
  expect brightness(tab, vec2(1, 22)) > 120
}

fn is_ring_at(tab: BrowserTab, at: Vec2) -> Bool {
  (drawn, wanted) = (center_of(tab.bounding_box(css(".ring circle"))), screen_of(tab).pixel_at(at))
  (drawn.0 - wanted.0).abs() < 1.0 and (drawn.1 - wanted.1).abs() < 1.0
}

test "the keyboard alone can point, pinch and graft" {
  set_time_limit(8m)
  tab = open_world()
  tab.set_gpu_drawing(false)

  // The ring starts at the crown, and the taproot is just below that.
  type_keys(tab, "ssp")
  expect tab.has_text(css(".caption"), "Nothing gets through this pinch.")
  expect is_ring_at(tab, plan.crown + vec2(0, 2))

  // This carries a graft from there to the trunk on the right, twice.
  (there, back) = ("w".repeat(5) + "d".repeat(11), "s".repeat(5) + "a".repeat(11))
  type_keys(tab, "g{there}")
  expect tab.is_visible("Let go to graft them together.")
  type_keys(tab, "g{back}g{there}")
  expect tab.is_visible("These two are already joined.")

  tab.press("escape")
  wait(200ms)
  expect tab.has_text(css(".caption"), "Drag the sunbeam.") and tab.count(css(".ring")) == 0
}

test "the caption follows the pointer, and a finger works as a mouse does" {
  set_time_limit(8m)
  tab = open_world()
  tab.set_gpu_drawing(false)
  expect tab.has_text(css(".caption"), "Drag the sunbeam.")

  point(tab, last_leaf(:orange).center())
  wait(200ms)
  expect tab.is_visible(
    "This orange leaf is a dependent, using sugar in the shade. It has 0 grains on the move."
  )

  tap(tab, stem_near(vec2(10, 68)).middle())
  expect tab.is_visible("Nothing gets through this pinch. Click to let it go.")
}

test "a mouse, a finger and the ring all reach a stalk that's under a graft" {
  set_time_limit(8m)
  tab = open_world()
  tab.set_gpu_drawing(false)
  tab.resize(1344, 848)
  caption = css(".caption")
  make_graft(tab)
  point(tab, leaf_stalk)
  wait(200ms)
  expect tab.has_text(caption, "The sap here runs toward the base.")

  click(tab, leaf_stalk)
  expect tab.has_text(caption, "Nothing gets through this pinch.")

  point(tab, graft_middle)
  wait(200ms)
  expect tab.has_text(caption, "The sap here is crossing a graft.")

  tap(tab, leaf_stalk)
  expect tab.has_text(caption, "The sap here runs toward the base.")

  type_keys(tab, "w".repeat(15) + "p")
  expect tab.has_text(caption, "Nothing gets through this pinch.")
  expect is_ring_at(tab, leaf_stalk)
}

test "the faint clip is on the stalk under a graft when the pointer is at its middle" {
  set_time_limit(8m)
  tab = open_world()
  stalk = growth.grow().stems[136]
  make_graft(tab)
  wait(200ms)
  jaw = stalk.beside(0.5, -1.5)
  bare = color(tab, jaw)
  point(tab, stalk.middle())
  wait(200ms)
  expect color(tab, jaw).b > bare.b + 30
}

test "once a click has let go of a clip by its jaw, the caption doesn't offer to pinch the air" {
  set_time_limit(8m)
  tab = open_world()
  tab.set_gpu_drawing(false)
  stem = stem_near(vec2(-2, 86))
  for at in [stem.middle(), stem.beside(0.5, stem.radius(0.5) + 1.65)] {
    start_drag(tab, at, at)
    wait(200ms)
    expect not tab.has_text(css(".caption"), "Drag the sunbeam.")
    tab.pointer_up()
  }

  wait(200ms)
  expect tab.has_text(css(".caption"), "Drag the sunbeam.")
}

test "a second finger can't take over a gesture, and an interrupted one does nothing" {
  set_time_limit(8m)
  tab = open_world()
  tab.set_gpu_drawing(false)
  (x, y) = screen_of(tab).pixel_at(stem_near(vec2(10, 68)).curve.at(0.5))
  (air_x, air_y) = screen_of(tab).pixel_at(left_air)
  tab.finger_down(css("canvas"), x, y)
  tab.cancel_touch()

  tab.finger_down(css("canvas"), x, y)
  tab.finger_down(css("canvas"), air_x, air_y, finger: 2)
  tab.finger_move(css("canvas"), air_x + 60.0, air_y, finger: 2)
  tab.finger_up(finger: 2)
  wait(200ms)
  expect tab.has_text(css(".caption"), "Click to pinch it")

  tab.finger_up()
  wait(200ms)
  expect tab.is_visible("Nothing gets through this pinch. Click to let it go.")
}

test "pointing traces a leaf's grains in its tint, and outlines the leaves that fed a fruit" {
  set_time_limit(8m)
  tab = open_world()
  twin = World().plant
  leaf = twin.vine.all(:leaf).first_where(id => twin.vine.sites[id].tint == :violet)
    else panic("it has none")
  stalk = twin.vine.stems[twin.vine.stalk(leaf)]
  expect not colors_along(tab, stalk).any(is_violet)
  point(tab, twin.vine.sites[leaf].center())
  wait(200ms)
  expect colors_along(tab, stalk).any(is_violet)

  feeder = last_leaf(:pink)
  plain = tip_color(tab, feeder)
  point(tab, plan.fruit[0] + vec2(0, 3))
  wait(200ms)
  expect tip_color(tab, feeder).r > plain.r + 50
}

test "creepers hang from the roof, and glowworms come out at night" {
  set_time_limit(8m)
  tab = open_world()
  leaflet = threads.grow(growth.grow())[13]
  across = List.filled_by(12, k => color(tab, leaflet.start + vec2(F32(k - 6) * 0.2, 0)))
  expect across.any(seen => seen.g > seen.b + 8 and seen.g > seen.r + 8)

  glowworms = specks.scatter().filter(speck => speck.is_glowworm)
  largest = glowworms.max_by(speck => speck.radius) else panic("there are none")
  by_day = color(tab, largest.home)
  tab.click("Skip to night")
  pass_time(tab, 2s)
  expect color(tab, largest.home).b > by_day.b + 50
}

test "a window of another shape shows the same stage" {
  set_time_limit(8m)
  tab = open_world()
  tab.resize(336, 612)
  wait(200ms)
  (sky, soil) =
    (tab.color_at(css("canvas"), 30.0, 190.0), tab.color_at(css("canvas"), 118.0, 404.0))
  expect sky.b > 150 and soil.r > soil.g > soil.b

  // The words fit above and below the vine, which runs from 230 to 400 pixels down.
  for panel in [".accounts", ".controls", ".caption"] {
    box = tab.bounding_box(css(panel))
    expect 0.0 <= box.x and box.x + box.width <= 336.0
    expect box.y + box.height < 230.0 or 400.0 < box.y <= 612.0 - box.height
  }
}

test "the picture comes back after the GPU is lost" {
  set_time_limit(8m)
  tab = open_world()
  tab.lose_gpu(missing_for: 1s)
  wait(2500ms)
  expect brightness(tab, left_air) > 120
}

test "a browser with no GPU is told what it needs" {
  tab = open_tab("/")
  expect tab.is_visible("This page needs a browser that has WebGPU.")
}
