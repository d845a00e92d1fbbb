// Everything that changes as time passes. None of it is on the GPU, so it outlasts the loss of one.
import shading { Vec2 }
import ./commands { Command }
import ./gauges/diary { Diary }
import ./gauges/gauges { Gauges, Letter }
import ./gauges/tally { Counts, Tally }
import ./hand { Hand }
import ./plant/plant { Plant, tick_seconds, ticks_per_second }
import ./plant/tick_laws
import ./pointing { Appearance, Target, Touch, target_of }
import ./rules/books
import ./rules/network { Network, NodeId, VeinId }
import ./rules/parts { Part }
import ./rules/sap { Sap }
import ./sun { Sun }

// What the next click on a stem can be meant for, in place of a pinch.
pub type Tool = gauge | knife

pub type Attempt = tool(Tool, Target) | graft(from: NodeId, to: NodeId)

// An attempt that has just been turned down, and where the pointer was then.
pub data Refusal { attempt: Attempt, at: Vec2 }

// Its reason shows until the pointer is out of reach of that place, and on some other part.
fn Refusal.is_left(self, hand: Hand, reach: F32) -> Bool {
  is_on_same = @attempt is :tool(_, target) and target == hand.target
  (hand.at - @at).length() >= reach and hand.target != :air and not is_on_same
}

// The sun hurries to `sun_goal` if it has one, and otherwise keeps its own pace unless it's held.
// While it has a `tool`, a click uses that.
pub type World {
  pub readonly plant: Plant,
  pub readonly sun: Sun,
  pub readonly hand: Hand,
  pub readonly ticks: Int = 0,
  pub readonly is_sun_held: Bool = false,
  pub readonly is_paused: Bool = false,
  pub readonly gauges: Gauges = Gauges(),
  pub readonly diary: Diary = Diary(),
  pub readonly tool: Tool? = none,
  pub readonly refused: Refusal? = none,
  sun_goal: Sun? = none,
}
  // The census goes stale partway through a tick, but the page never sees it then.
  claim @plant.census.counts(@plant.sap.grains)
  claim @hand.is_on(@plant.vine) and @gauges.are_within(@plant.vine.stems.size)
  claim if @refused is some(refusal) and refusal.attempt is :tool(_, target) {
    target.is_on(@plant.vine)
  }
  // Only time, starting over or a finished gesture changes the plant. Each of the exceptions has
  // claims of its own.
  claim every method except [tick, keep_time, step, obey, release, use_at, use_on] {
    identical(@plant, old @plant)
  }
  // Nothing that's done to a gauge touches the sun, or the clock.
  claim every method except [tick, keep_time, step, obey, move, follow_hand, move_sun] {
    @has_sky_of(old self)
  }

spec fn World.has_sky_of(self, other: World) -> Bool {
  identical(@sun, other.sun)
    and identical(@sun_goal, other.sun_goal)
    and @is_sun_held == other.is_sun_held
    and @ticks == other.ticks
}

// Whether nothing differs but what has to do with gauges and pausing.
spec fn World.has_vine_of(self, other: World) -> Bool {
  identical(@plant, other.plant) and identical(@hand, other.hand) and @has_sky_of(other)
}

// The vine has been awake since sunrise, so that sap is already running in the first picture.
const head_start_seconds = 28

pub fn World.new() -> World {
  claim never panics except [World.tick, Sap.make, Diary.tick, Tally.add, Counts.add]

  var world = World { plant: Plant(1), sun: Sun { clock: 0 }, hand: Hand() }
  for _ in 0..head_start_seconds * ticks_per_second { world.tick() }
  world.diary = Diary()  // The charts begin when the page does.
  world
}

pub fn World.tick(edit self) {
  claim tick_laws.is_lawful(old @plant, @plant, @sun.beam())

  // The pressures settle once, by the sugar that each node began with, and the sap runs once.
  claim Network.settle.calls.size == 1 and Sap.flow.calls.size == 1
  claim before Network.settle(_, sugar) { sugar == old @plant.census.resting }

  // Each gauge counts the grains that the sap carried past it.
  claim every letter, was in old @gauges.by_letter {
    @gauges.by_letter.get(letter) is some(now) and now.has_counted(was, @plant.sap.passings)
  }

  // So where its stem is the only way into a part of the vine, grains in less grains out is what
  // that part gained, plus what it used, less what it made.
  spec veins = old @plant.vine.network.veins
  claim every letter, was in old @gauges.by_letter {
    every part: Part {
      if books.is_only_way(veins, part, was.stem) and @gauges.by_letter.get(letter) is some(now) {
        inward = now.tally.counts.toward_base - was.tally.counts.toward_base
        outward = now.tally.counts.toward_tips - was.tally.counts.toward_tips
        books.net_in(veins, part, was.stem, inward, outward)
          == books.imports(@plant.sap, veins, part) - books.imports(old @plant.sap, veins, part)
      }
    }
  }

  // The exceptions, here and elsewhere in this file, are for counts that would overflow at 2^63.
  claim never panics except [World.tick, Sap.make, Diary.tick, Tally.add, Counts.add]
  claim terminates

  @ticks += 1
  @move_sun()
  @plant.tick(@sun.beam())
  @gauges.watch(@plant.sap.passings)
  if @diary.tick(not @sun.is_up()) is some(second) {
    @gauges.finish_second(second, @plant.vine.network)
  }
}

// Two worlds that differ only in their gauges and their pauses are still alike after a tick.
pub fn gauges_change_no_tick(take first: World, take second: World) -> ProofOnly<Bool> {
  claim result

  spec were_alike = first.has_vine_of(second)
  first.tick()
  second.tick()
  proof_only(if were_alike { first.has_vine_of(second) })
}

// What a world becomes after this many whole ticks, and nothing else.
spec fn World.after_ticks(self, count: Int) -> World {
  if count <= 0 { self } else { @after_ticks(count - 1).ticked() }
}

// A claim can't call a method that edits, so it calls this.
fn World.ticked(take self) -> World {
  @tick()
  self
}

// The page calls this 60 times a second. A pause only withholds ticks, so it can't change one.
pub fn World.keep_time(edit self) {
  claim World.tick.calls.size == (if old @is_paused { 0 } else { 1 })
  claim identical(self, if old @is_paused { old self } else { old @ticked() })
  claim never panics except [World.tick, Sap.make, Diary.tick, Tally.add, Counts.add]

  if not @is_paused { @tick() }
}

fn World.step(edit self) {
  claim @ticks == old @ticks + 60 and @is_paused
  claim identical(self, World { ..old @after_ticks(60), is_paused: true })

  for done in 0..ticks_per_second {
    invariant identical(self, (old self).after_ticks(done))

    @tick()
  }

  @is_paused = true
}

// Whether the sun has been sent somewhere that it can't go until time runs.
pub fn World.is_sun_waiting(self) -> Bool { @is_paused and @sun_goal is not none }

// Where the sun is, or will be once it has hurried there.
pub fn World.bound_for(self) -> Sun { @sun_goal else @sun }

fn World.follow_hand(edit self) {
  if @hand.grip is :on_beam(aim) { @sun_goal = Sun.shining_on(aim) }
}

fn World.move_sun(edit self) {
  @follow_hand()
  if @sun_goal is some(goal) {
    @sun = @sun.toward(goal)
    if @sun == goal { @sun_goal = none }
  } else if not @is_sun_held {
    @sun = @sun.after(tick_seconds)
  }
}

// An arrow key moves the sun by this many seconds of its day.
const nudge_seconds: F32 = 3

pub fn World.obey(edit self, command: Command) {
  claim command is :start_over | :step or identical(@plant, old @plant)
  claim if command == :step {
    identical(self, World {
      ..World { ..old self, refused: none }.after_ticks(60),
      is_paused: true,
    })
  }

  claim if command == :start_over {
    @gauges.by_letter.is_empty() and @is_paused == old @is_paused
  }

  claim if command is :pause | :add_gauge | :cut_graft { @has_sky_of(old self) }
  claim never panics except [World.tick, Sap.make, Diary.tick, Tally.add, Counts.add]

  @refused = none
  bound_for = @bound_for()
  match command {
    :beam_left => @sun_goal = Sun.shining_at(bound_for.clock - nudge_seconds)
    :beam_right => @sun_goal = Sun.shining_at(bound_for.clock + nudge_seconds)
    :hold_sun => @is_sun_held = not @is_sun_held
    :skip => @sun_goal = if bound_for.is_up() { sun.nightfall } else { sun.morning }
    :pause => @is_paused = not @is_paused
    :step => @step()
    :add_gauge => @toggle_tool(:gauge)
    :cut_graft => @toggle_tool(:knife)
    :start_over => self = World { ..World(), is_paused: @is_paused }
  }
}

pub fn World.press(edit self, touch: Touch) {
  claim never panics

  @hand.press(touch, @plant, @appearance())
  @refused = none
}

pub fn World.move(edit self, touch: Touch) {
  claim never panics

  @hand.move(touch, @plant, @appearance())
  @follow_hand()  // It may let go before the next tick.
  if @refused is some(refusal) and refusal.is_left(@hand, touch.reach) { @refused = none }
}

pub fn World.refresh_target(edit self) {
  claim never panics

  @hand.refresh_target(@plant, @appearance())
}

pub fn World.release(edit self) {
  // A click changes just the stem that was clicked, and a drag between joints adds just that graft.
  // A click that's meant for a tool pinches nothing, even if it's refused.
  claim match (old @hand.grip, old @hand.target) {
    (:pressing(_), :stem(id)) if old @tool is none => @plant.vine.is_toggled(old @plant.vine, id)
    (:pressing(_), :stem(id)) if old @tool == :knife => @is_cut(old self, id)
    (:grafting(from, some(to), _), _) => @plant.vine.is_grafted(old @plant.vine, from, to)
    else => identical(@plant, old @plant)
  }

  // Only a cut changes any sugar.
  claim (old @tool == :knife and old @hand.grip is :pressing(_)) or @plant.has_sugar_of(old @plant)
  claim never panics

  match @hand.release() {
    // Any click uses up the tool, wherever it lands.
    some(:click(target)) => match (@tool.take(), target) {
      (some(tool), :stem(id)) => @use_on(tool, id)
      (none, :stem(id)) => {
        @diary.mark(if @plant.vine.network.veins[id].is_pinched { :letting_go } else { :pinch })
        @plant.toggle_pinch(id)
      }
      (_, :air | :organ(_)) => {}
    }
    some(:graft(from, to)) => {
      has_taken = @plant.graft(from, to)
      if has_taken { @diary.mark(:graft) } else { @refuse(:graft(from, to)) }
    }
    none => {}
  }
}

// The pointer has gone, so whatever it had begun comes to nothing.
pub fn World.withdraw(edit self) { @hand = Hand() }

// Uses a tool without a click, as M and X do, in place of any gesture that had begun.
pub fn World.use_at(edit self, tool: Tool, touch: Touch) {
  claim match (tool, target_of(touch, old @plant, old @appearance())) {
    (:knife, :stem(id)) => @is_cut(old self, id)
    else => identical(@plant, old @plant)
  }

  claim never panics

  appearance = @appearance()
  (@hand, @tool) = (Hand(), none)
  @hand.move(touch, @plant, appearance)
  if @hand.target is :stem(id) { @use_on(tool, id) } else { @refuse(:tool(tool, @hand.target)) }
}

fn World.use_on(edit self, tool: Tool, stem: VeinId) {
  proved require stem < @plant.vine.stems.size
  claim if tool == :knife { @is_cut(old self, stem) } else { identical(@plant, old @plant) }

  // Whatever has been renumbered, each gauge is still on the very stem that it was set on.
  claim every letter, was in old @gauges.by_letter {
    @gauges.by_letter.get(letter) is some(now)
      and @plant.vine.network.veins[now.stem] == (old @plant).vine.network.veins[was.stem]
      and identical(@plant.vine.stems[now.stem], (old @plant).vine.stems[was.stem])
  }

  @refused = none
  attempt = Attempt.tool(tool, :stem(stem))
  match tool {
    :gauge => if @gauges.set(stem) is not :free(_) { @refuse(attempt) }
    :knife => if @cut_refusal(stem) is not none {
      @refuse(attempt)
    } else {
      @hand = Hand()  // What it was on has gone.
      @diary.mark(:cut)
      @gauges.renumber(stem)
      @plant.cut(stem)
    }
  }
}

fn World.refuse(edit self, attempt: Attempt) {
  proved require if attempt is :tool(_, target) { target.is_on(@plant.vine) }

  @refused = Refusal { attempt, at: @hand.at }
}

// Whether just this graft has come off, if it could be cut. Otherwise all is as it was.
spec fn World.is_cut(self, earlier: World, stem: VeinId) -> Bool {
  if earlier.can_cut(stem) {
    @plant.is_cut(earlier.plant, stem) and @gauges.survive_cut(earlier.gauges, stem)
  } else {
    identical(@plant, earlier.plant) and identical(@gauges, earlier.gauges)
  }
}

spec fn World.can_cut(self, stem: VeinId) -> Bool {
  is_empty = every grain in @plant.sap.grains {
    if grain.place is :flowing(id, _) { id != stem }
  }

  @plant.vine.stems[stem].is_graft
    and (every _, gauge in @gauges.by_letter { gauge.stem != stem })
    and (is_empty or not @plant.vine.network.veins[stem].is_pinched)
}

pub type CutRefusal = own_stem | has_gauge(Letter) | traps_grains

pub fn World.cut_refusal(self, stem: VeinId) -> CutRefusal? {
  require stem < @plant.vine.stems.size
  claim (result is none) == @can_cut(stem)

  if not @plant.vine.stems[stem].is_graft { return :own_stem }
  if @gauges.offer(stem) is :already_has(letter) { return :has_gauge(letter) }
  if @plant.sap.is_trapped_in(@plant.vine.network, stem) { :traps_grains } else { none }
}

fn World.toggle_tool(edit self, tool: Tool) {
  if @tool == tool { return @put_tool_down() }

  // The stem that a finger last tapped stays chosen, but it isn't what this tool is meant for.
  if @hand.grip == :open { @withdraw() }
  @tool = tool
}

// A click that has already begun was meant for the tool, so it mustn't end as a pinch.
pub fn World.put_tool_down(edit self) {
  claim never panics

  if @tool is not none and @hand.grip is :pressing(_) { @withdraw() }
  (@tool, @refused) = (none, none)
}

pub fn World.zero_gauge(edit self, letter: Letter) {
  claim never panics

  @gauges.zero(letter)
}

pub fn World.remove_gauge(edit self, letter: Letter) {
  claim never panics

  @gauges.remove(letter)
  @refused = none
}

// What a click would pinch, if it's a stem.
pub fn World.pinch_target(self) -> Target {
  if @tool is none { @hand.target } else { :air }
}

// The picture's clock starts again each hour, before an F32 gets too coarse to animate by.
const ticks_per_hour = 3600 * ticks_per_second

// The picture and the pointer both go by this.
pub fn World.appearance(self) -> Appearance {
  Appearance { time: F32(@ticks % ticks_per_hour) * tick_seconds, chosen: @pinch_target() }
}
