// Everything that changes as time passes. None of it is on the GPU, so it outlasts the loss of one.
import ./commands { Command }
import ./hand { Hand, Touch }
import ./plant/plant { Plant, tick_seconds, ticks_per_second }
import ./plant/tick_laws
import ./rules/network { Network }
import ./rules/sap { Sap }
import ./sun { Sun }

// The sun hurries to `sun_goal` if it has one, and otherwise keeps its own pace unless it's held.
pub type World {
  pub readonly plant: Plant,
  pub readonly sun: Sun,
  pub readonly hand: Hand,
  pub readonly ticks: Int = 0,
  pub readonly is_sun_held: Bool = false,
  pub readonly is_paused: Bool = false,
  sun_goal: Sun? = none,
}
  // The census goes stale partway through a tick, but the page never sees it then.
  claim @plant.census.counts(@plant.sap.grains)
  claim @hand.is_on(@plant.vine)
  // Only time or starting over changes the sugar, and only those or a finished gesture change the
  // vine. Each of the exceptions has claims of its own.
  claim every method except [tick, keep_time, step, obey] { @plant.has_sugar_of(old @plant) }
  claim every method except [tick, keep_time, step, obey, release] { identical(@plant, old @plant) }

// The vine has been awake since sunrise, so that sap is already running in the first picture.
const head_start_seconds = 28

pub fn World.new() -> World {
  claim never panics except [World.tick, Sap.make]

  var world = World { plant: Plant(1), sun: Sun { clock: 0 }, hand: Hand() }
  for _ in 0..head_start_seconds * ticks_per_second { world.tick() }
  world
}

pub fn World.tick(edit self) {
  claim tick_laws.is_lawful(old @plant, @plant, @sun.beam())

  // The pressures settle once, by the sugar that each node began with, and the sap runs once.
  claim Network.settle.calls.size == 1 and Sap.flow.calls.size == 1
  claim before Network.settle(_, sugar) { sugar == old @plant.census.resting }

  // The exceptions, here and in `new` and `obey`, are for two counts that would overflow at 2^63.
  claim never panics except [World.tick, Sap.make]
  claim terminates

  @ticks += 1
  @move_sun()
  @plant.tick(@sun.beam())
}

// The page calls this 60 times a second. A pause only withholds ticks, so it can't change one.
pub fn World.keep_time(edit self) {
  claim World.tick.calls.size == (if old @is_paused { 0 } else { 1 })
  claim if old @is_paused { identical(self, old self) }

  if not @is_paused { @tick() }
}

fn World.step(edit self) {
  claim @ticks == old @ticks + 60 and @is_paused

  for _ in 0..ticks_per_second { @tick() }
  @is_paused = true
}

// Whether the sun has been sent somewhere that it can't go until time runs.
pub fn World.is_sun_waiting(self) -> Bool { @is_paused and @sun_goal is not none }

// Where the sun is, or will be once it has hurried there.
pub fn World.bound_for(self) -> Sun { @sun_goal else @sun }

fn World.follow_hand(edit self) {
  if @hand.grip is :on_beam(aim) { @sun_goal = Sun.shining_on(aim) }
}

fn World.move_sun(edit self) {
  @follow_hand()
  if @sun_goal is some(goal) {
    @sun = @sun.toward(goal)
    if @sun == goal { @sun_goal = none }
  } else if not @is_sun_held {
    @sun = @sun.after(tick_seconds)
  }
}

// An arrow key moves the sun by this many seconds of its day.
const nudge_seconds: F32 = 3

pub fn World.obey(edit self, command: Command) {
  claim command is :start_over | :step or identical(@plant, old @plant)
  claim never panics except [World.tick, Sap.make]

  bound_for = @bound_for()
  match command {
    :beam_left => @sun_goal = Sun.shining_at(bound_for.clock - nudge_seconds)
    :beam_right => @sun_goal = Sun.shining_at(bound_for.clock + nudge_seconds)
    :hold_sun => @is_sun_held = not @is_sun_held
    :skip => @sun_goal = if bound_for.is_up() { sun.nightfall } else { sun.morning }
    :pause => @is_paused = not @is_paused
    :step => @step()
    :start_over => self = World { ..World(), is_paused: @is_paused }
  }
}

pub fn World.press(edit self, touch: Touch) {
  claim never panics

  @hand.press(touch, @plant)
}

pub fn World.move(edit self, touch: Touch) {
  claim never panics

  @hand.move(touch, @plant)
  @follow_hand()  // It may let go before the next tick.
}

pub fn World.release(edit self) {
  // A click changes just the stem that was clicked, and a drag between joints adds just that graft.
  claim match (old @hand.grip, old @hand.target) {
    (:pressing(_), :stem(id)) => @plant.vine.is_toggled(old @plant.vine, id)
    (:grafting(from, some(to), _), _) => @plant.vine.is_grafted(old @plant.vine, from, to)
    else => identical(@plant, old @plant)
  }

  claim never panics

  match @hand.release() {
    some(:pinch(vein)) => @plant.toggle_pinch(vein)
    some(:graft(from, to)) => @plant.graft(from, to)
    none => {}
  }
}

// The pointer has gone, so whatever it had begun comes to nothing.
pub fn World.withdraw(edit self) { @hand = Hand() }
