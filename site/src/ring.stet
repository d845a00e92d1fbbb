// The keyboard's pointer: a ring that keys move over the vine. It makes the same gestures as a
// mouse does, so the world holds it to the same laws.
import shading { Vec2, vec2 }
import ./commands { RingKey }
import ./plant/plan
import ./plant/vine { Vine }
import ./pointing { Touch }
import ./sinkhole { stage }
import ./world { World }

// A key moves the ring by one unit, so this leaves no point out of its reach.
const reach: F32 = 0.75

// The keys move `stop` over a grid of whole units, and the ring is `at` that or a stem's middle.
pub type Ring {
  pub readonly at: Vec2 = plan.crown,
  pub readonly is_shown: Bool = false,
  stop: Vec2 = plan.crown,
}

pub fn Ring.new() -> Ring { Ring {} }

pub fn Ring.hide(edit self) { @is_shown = false }

pub fn Ring.obey(edit self, key: RingKey, edit world: World) {
  match key {
    :up => @step(vec2(0, -1), world.plant.vine)
    :left => @step(vec2(-1, 0), world.plant.vine)
    :down => @step(vec2(0, 1), world.plant.vine)
    :right => @step(vec2(1, 0), world.plant.vine)

    // A hidden ring shows itself first, so that no key changes a stem that nobody chose.
    :pinch | :graft | :cut | :gauge if not @is_shown => @step(Vec2.zero(), world.plant.vine)
    :pinch => {
      world.put_tool_down()
      world.press(@touch())
      world.release()
    }
    :graft => @graft(edit world)
    :cut => world.use_at(:knife, @touch())
    :gauge => world.use_at(:gauge, @touch())
    :put_away => {
      @hide()
      world.put_tool_down()
      world.withdraw()
    }
  }

  // Even if it hasn't moved, a pinch, a graft or a cut may have changed what it's on.
  if @is_shown { world.move(@touch()) }
}

fn Ring.touch(self) -> Touch { Touch { at: @at, reach } }

fn Ring.step(edit self, by: Vec2, vine: Vine) {
  @stop = (@stop + by).max(stage.top_left).min(stage.top_left + stage.size)
  @at = middle_for(@stop, vine) else @stop
  @is_shown = true
}

// Middles can be closer together than the stops are, so each has a stop that leads right to it.
// That's the nearest, or if an older stem has taken that, the next free one on its right.
fn middle_for(stop: Vec2, vine: Vine) -> Vec2? {
  var taken = List<F32>()
  for stem in vine.stems {
    middle = stem.middle()
    if middle.y.round() != stop.y { continue }
    var x = middle.x.round()
    while taken.has(x) { x += 1 }
    if x == stop.x { return middle }
    taken.push(x)
  }

  none
}

// Takes hold of a stem, or lets go. Letting go without having moved would be a click, and pinch it.
fn Ring.graft(self, edit world: World) {
  world.move(@touch())
  match world.hand.grip {
    :open => if world.hand.target is :stem(_) { world.press(@touch()) }
    :pressing(_) => world.withdraw()
    else => world.release()
  }
}
