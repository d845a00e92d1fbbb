// Helpers for tests that work on a World, with no page. pages.tests does the same jobs on the page,
// by the same names.
import shading { Vec2 }
import ../gauges/gauges { Gauge, Letter }
import ../gauges/readings
import ../hand { Hand }
import ../plant/plan
import ../plant/plant { ticks_per_second }
import ../plant/vine { Stem }
import ../pointing { Target, Touch }
import ../ring { Ring }
import ../world { World, force_graft }
import ./places { graft_end, graft_start, pixel_size }

// The world after Pause and Start over, where each ticket's cases begin.
pub fn paused() -> World {
  var world = World()
  world.obey(:pause)
  world.obey(:start_over)
  world
}

// Lets the page's clock run, which does nothing during a pause.
pub fn run(edit world: World, seconds: Size) {
  for _ in 0..seconds * ticks_per_second { world.keep_time() }
}

pub fn step(edit world: World, seconds: Size) {
  for _ in 0..seconds { world.obey(:step) }
}

// A mouse in a window of 1344 by 848.
pub fn mouse(at: Vec2) -> Touch { Touch { at, reach: 7 * pixel_size } }

pub fn point(edit world: World, at: Vec2) { world.move(mouse(at)) }

pub fn click(edit world: World, at: Vec2) {
  world.press(mouse(at))
  world.release()
}

// This leaves the pointer down.
pub fn start_drag(edit world: World, from: Vec2, to: Vec2) {
  world.press(mouse(from))
  point(edit world, from.mix(to, 0.5))
  point(edit world, to)
}

pub fn drag(edit world: World, from: Vec2, to: Vec2) {
  start_drag(edit world, from, to)
  world.release()
}

pub fn make_graft(edit world: World) { drag(edit world, graft_start, graft_end) }

pub fn add_gauges(edit world: World, places: [Vec2]) {
  for place in places {
    world.obey(:add_gauge)
    click(edit world, place)
  }
}

pub fn cut(edit world: World, at: Vec2) {
  world.obey(:cut_graft)
  click(edit world, at)
}

// Takes the ring from the crown to the stop that's nearest to a place.
pub fn ring_near(edit world: World, place: Vec2) -> Ring {
  var ring = Ring()
  steps = (place - plan.crown).map(x => x.round())
  for _ in 0..steps.x.abs().to_int_clamped(0, 168) {
    ring.obey(if steps.x < 0 { :left } else { :right }, edit world)
  }

  for _ in 0..steps.y.abs().to_int_clamped(0, 106) {
    ring.obey(if steps.y < 0 { :up } else { :down }, edit world)
  }

  ring
}

// Ties on the graft whose middle is the nearest to a place, of those that the vine would take.
pub fn graft_near(edit world: World, place: Vec2) {
  vine = copy world.plant.vine
  joints = vine.all(:joint)
  (from, to) = joints
      .flat_map(a => joints.filter(b => a < b).map(b => (a, b)))
      .sorted_by(((a, b)) => {
        graft = Stem.graft(vine.sites[a].at, vine.sites[b].at)
        (graft.middle() - place).length()
      })
      .first_where(((a, b)) => vine.graft_refusal(a, b) is none)
    else panic("the vine takes no more grafts")
  force_graft(edit world, from, to)
}

pub fn middle_of(world: World, stem: Size) -> Vec2 { world.plant.vine.stems[stem].middle() }

// What a mouse would be on there.
pub fn target_at(world: World, at: Vec2) -> Target {
  var hand = Hand()
  hand.move(mouse(at), world.plant, world.appearance())
  hand.target
}

// The ids of the stems that are pinched.
pub fn pinches(world: World) -> List<Int> {
  var found = List<Int>()
  for id, vein in world.plant.vine.network.veins {
    if vein.is_pinched { found.push(id) }
  }

  found
}

pub fn graft_count(world: World) -> Int { world.plant.vine.stems.count(stem => stem.is_graft) }

pub fn gauge(world: World, letter: Letter) -> Gauge {
  world.gauges.by_letter.get(letter) else panic("there's no gauge {letter.label}")
}

// Toward the base, toward the tips, and turns.
pub fn counts(world: World, letter: Letter) -> (Int, Int, Int) {
  tally = gauge(world, letter).tally
  (tally.counts.toward_base, tally.counts.toward_tips, tally.turns)
}

pub fn pressures(world: World, letter: Letter) -> Text {
  read = gauge(world, letter).pressures(world.plant.vine.network)
  "{read.base} and {read.tip}"
}

// What Save readings would save, without its heading.
pub fn rows(world: World) -> List<Text> {
  readings.to_csv(world.gauges).lines()[1..].map(row => "{row}")
}

// Whether the sun, the sugar and the plumbing are the same.
pub fn are_alike(world: World, other: World) -> Bool {
  world.sun == other.sun
    and world.plant.sap.grains == other.plant.sap.grains
    and world.plant.sap.ledger() == other.plant.sap.ledger()
    and world.plant.vine.network == other.plant.vine.network
}
