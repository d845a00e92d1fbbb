// Holds the pointer to the picture, by painting one point at a time as scene.stet does.
import shading { Vec2, direction, vec2 }
import ./draw/gourds
import ./draw/leaves
import ./draw/light { Light }
import ./draw/marks
import ./draw/stems
import ./draw/tubers
import ./pointing { Target }
import ./testing/places { pixel_size }
import ./testing/worlds { click, drag, mouse }
import ./world { World, unstarted }

// The last part that's painted at a point. Twine is painted over fruit and tubers, but they keep
// their clicks.
fn painted_at(point: Vec2, world: World) -> Target {
  light = Light(world.sun, world.appearance().time, pixel_size)
  (plant, vine) = (world.plant, world.plant.vine)
  var front = Target.air
  for id in vine.all(:leaf) {
    if leaves.is_painted_at(point, plant, id, light) { front = :organ(id) }
  }

  for id in stems.back_to_front(vine) {
    if stems.is_painted_at(point, vine, id, light) { front = :stem(id) }
  }

  for id, stem in vine.stems {
    if stem.is_graft and marks.is_twine_at(point, stem, light) { front = :stem(id) }
  }

  for id, fruit in plant.orchard.hanging {
    if gourds.is_painted_at(point, fruit.grown_site(), light) { front = :organ(id) }
  }

  for id in vine.all(:tuber) {
    if tubers.is_painted_at(point, vine.sites[id], light) { front = :organ(id) }
  }

  if marks.clip_at(point, vine, world.appearance().chosen, light) is some(id) {
    :stem(id)
  } else {
    front
  }
}

// Presses at a point, and expects to get what was painted there, unless that's a stem's middle or
// within 2 pixels of an edge.
fn press_and_compare(edit world: World, point: Vec2) {
  seen = painted_at(point, world)
  if seen == :air { return }
  is_fruit_or_tuber = seen is :organ(id) and world.plant.vine.organ(id) != :leaf
  is_middle = world.plant.vine.stems.any(stem => (stem.middle() - point).length() < 6 * pixel_size)
  around = List.filled_by(8, k => point + direction(F32(k) * 0.785) * (2 * pixel_size))
  if (is_middle and not is_fruit_or_tuber) or around.any(at => painted_at(at, world) != seen) {
    return
  }

  world.press(mouse(point))
  expect (point, world.hand.target) == (point, seen)
}

test "the pointer finds the part that's painted in front, however the vine has swayed or wilted" (
  place: u8,
  seconds: u8,
  grafts: [(u8, u8); 4],
  pinched: [u8; 4],
  points: [(i8, i8); 40],
  has_tool: Bool,
) {
  set_time_limit(8m)
  var world = unstarted()
  for _ in 0..Int(seconds) * 7 { world.tick() }

  // Everything happens around one place, so that the parts overlap.
  vine = copy world.plant.vine
  center = vine.sites[(Int(place) * 7 + seconds) % vine.sites.size].center()
  joints = vine.all(:joint).map(id => vine.sites[id].at).sorted_by(at => (at - center).length())
  for k, (from, to) in grafts {
    drag(edit world, joints[(Int(from) + k) % 6], joints[(Int(to) + k * 3 + 4) % 16])
  }

  middles =
    world.plant.vine.stems.map(stem => stem.middle()).sorted_by(at => (at - center).length())
  for k, pinch in pinched { click(edit world, middles[(Int(pinch) + k) % 8]) }
  if has_tool { world.obey(:cut_graft) }
  for k, (x, y) in points {
    scatter = direction(F32(k) * 2.4) * (F32(k).sqrt() * 0.8)
    press_and_compare(edit world, center + scatter + vec2(F32(x), F32(y)) / 40)
  }
}
