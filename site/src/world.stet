// Everything that changes as time passes. None of it is on the GPU, so it outlasts the loss of one.
import ./commands { Command }
import ./hand { Hand, Touch }
import ./plant/plant { Plant, tick_seconds, ticks_per_second }
import ./plant/tick_laws
import ./rules/network { Network }
import ./rules/sap { Sap }
import ./sun { Sun }

// The sun hurries to `sun_goal` if it has one, and otherwise keeps its own pace unless it's held.
pub type World {
  pub readonly plant: Plant,
  pub readonly sun: Sun,
  pub readonly hand: Hand,
  pub readonly ticks: Int = 0,
  pub readonly is_sun_held: Bool = false,
  sun_goal: Sun? = none,
}
  // The census goes stale partway through a tick, but the page never sees it then.
  claim @plant.census.counts(@plant.sap.grains)
  claim @hand.is_on(@plant.vine)
  // Only time or starting over changes the sugar, and only those or a finished gesture change the
  // vine. Each of the exceptions has claims of its own.
  claim every method except [tick, obey] { @plant.has_sugar_of(old @plant) }
  claim every method except [tick, obey, release] { identical(@plant, old @plant) }

// The vine has been awake since sunrise, so that sap is already running in the first picture.
const head_start_seconds = 28

pub fn World.new() -> World {
  claim never panics except [World.tick, Sap.make]

  var world = World { plant: Plant(1), sun: Sun { clock: 0 }, hand: Hand() }
  for _ in 0..head_start_seconds * ticks_per_second { world.tick() }
  world
}

pub fn World.tick(edit self) {
  claim tick_laws.is_lawful(old @plant, @plant, @sun.beam())

  // The pressures settle once, by the sugar that each node began with, and the sap runs once.
  claim Network.settle.calls.size == 1 and Sap.flow.calls.size == 1
  claim before Network.settle(_, sugar) { sugar == old @plant.census.resting }

  // The exceptions, here and in `new` and `obey`, are for two counts that would overflow at 2^63.
  claim never panics except [World.tick, Sap.make]
  claim terminates

  @ticks += 1
  @move_sun()
  @plant.tick(@sun.beam())
}

fn World.follow_hand(edit self) {
  if @hand.grip is :on_beam(aim) { @sun_goal = Sun.shining_on(aim) }
}

fn World.move_sun(edit self) {
  @follow_hand()
  if @sun_goal is some(goal) {
    @sun = @sun.toward(goal)
    if @sun == goal { @sun_goal = none }
  } else if not @is_sun_held {
    @sun = @sun.after(tick_seconds)
  }
}

// An arrow key moves the sun by this many seconds of its day.
const nudge_seconds: F32 = 3

pub fn World.obey(edit self, command: Command) {
  claim command == :start_over or identical(@plant, old @plant)
  claim never panics except [World.tick, Sap.make]

  bound_for = @sun_goal else @sun
  match command {
    :beam_left => @sun_goal = Sun.shining_at(bound_for.clock - nudge_seconds)
    :beam_right => @sun_goal = Sun.shining_at(bound_for.clock + nudge_seconds)
    :hold_sun => @is_sun_held = not @is_sun_held
    :skip => @sun_goal = if bound_for.is_up() { sun.nightfall } else { sun.morning }
    :start_over => self = World()
  }
}

pub fn World.press(edit self, touch: Touch) {
  claim never panics

  @hand.press(touch, @plant)
}

pub fn World.move(edit self, touch: Touch) {
  claim never panics

  @hand.move(touch, @plant)
  @follow_hand()  // It may let go before the next tick.
}

pub fn World.release(edit self) {
  // A click changes just the stem that was clicked, and a drag between joints adds just that graft.
  claim match (old @hand.grip, old @hand.target) {
    (:pressing(_), :stem(id)) => @plant.vine.is_toggled(old @plant.vine, id)
    (:grafting(from, some(to), _), _) => @plant.vine.is_grafted(old @plant.vine, from, to)
    else => identical(@plant, old @plant)
  }

  claim never panics

  match @hand.release() {
    some(:pinch(vein)) => @plant.toggle_pinch(vein)
    some(:graft(from, to)) => @plant.graft(from, to)
    none => {}
  }
}

// The pointer has gone, so whatever it had begun comes to nothing.
pub fn World.withdraw(edit self) { @hand = Hand() }
