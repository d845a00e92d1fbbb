// The page: it passes the pointer to the world, ticks it 60 times a second, and draws it.
must only panic explicitly
must be proved

import browser
import gpu
import graphics
import shading { vec2 }
import widgets/shortcuts
import ./clicks { IgnoreStrays }
import ./commands { Command }
import ./draw/scene { Scene }
import ./gauges/cards { Cards }
import ./gauges/gauges { Letter }
import ./gauges/readings
import ./gauges/tags { Tags }
import ./hand { Grip }
import ./panels { Accounts, Controls, RingMark }
import ./plant/plant { ticks_per_second }
import ./pointing { Target, Touch }
import ./readout { Readout }
import ./ring { Ring }
import ./sinkhole
import ./tools { PutsToolDown }
import ./world { World }

// A hidden tab gets no frames, so the world doesn't try to catch up by more than this.
const most_ticks_per_frame = 6.25

var screen: HTMLCanvasElement? = none
var has_gpu: Bool? = none
var world = World()
var readout = Readout(@world)
var ring = Ring()
var keys = shortcuts.Listener()

// The pointer that's down, if any. Other fingers and the ring are ignored until it lifts.
var pressed_pointer: Int? = none

// A browser may take its GPU away, as after a long sleep, and then have none for a while.
task find_gpu {
  loop {
    @has_gpu = await gpu.start()
    if @has_gpu == true {
      await gpu.lost()
      @has_gpu = none
    }

    await sleep(2s)
  }
}

task play {
  run while @has_gpu == true and @screen is some(canvas)

  var scene = Scene(@world.plant.vine)
  var last_frame = await Window.next_frame(), ticks_due = 0.25
  loop {
    now = await Window.next_frame()
    ticks_due =
      min(ticks_due + (now - last_frame) / 1000.0 * F64(ticks_per_second), most_ticks_per_frame)
    last_frame = now
    while ticks_due >= 1.0 {
      @world.keep_time()
      ticks_due -= 1.0
    }

    graphics.resize_to_display(canvas)
    scene.draw(canvas, @world)
  }
}

// Figures that changed on every frame would be too quick to read.
task refresh_readout {
  run while @has_gpu == true

  loop {
    await sleep(125ms)
    @world.refresh_target()
    @readout = Readout(@world)
  }
}

// A button's effect shows at once, so that the figures of a paused vine are never out of date.
fn obey(command: Command) {
  @world.obey(command)
  @readout = Readout(@world)
}

fn zero_gauge(letter: Letter) {
  @world.zero_gauge(letter)
  @readout = Readout(@world)
}

// The button that had the focus goes with its card.
fn remove_gauge(letter: Letter) {
  @world.remove_gauge(letter)
  @readout = Readout(@world)
  Window.focus("add-gauge")
}

fn save_readings() {
  Files.download(File([readings.to_csv(@world.gauges)], "sap-readings.csv"))
}

fn touch_of(event: PointerEvent) -> Touch {
  window = vec2(F32(max(event.width, 1.0)), F32(max(event.height, 1.0)))
  camera = sinkhole.camera(window.x / window.y)
  pixel = camera.size.y / window.y
  at = camera.top_left + vec2(F32(event.x), F32(event.y)) * pixel
  Touch { at, reach: pixel * (if event.touch { 14 } else { 7 }) }
}

fn is_followed(event: PointerEvent) -> Bool { (@pressed_pointer else event.id) == event.id }

fn press(event: PointerEvent) {
  if not clicks.admit(event) or event.button != 0 or not is_followed(event) { return }
  @pressed_pointer = event.id
  @ring.hide()
  @world.press(touch_of(event))
}

fn release(event: PointerEvent) {
  if @pressed_pointer != event.id { return }
  @pressed_pointer = none
  @world.move(touch_of(event))
  @world.release()

  // A pinch, a graft or a cut may have changed what's under a mouse. A finger has gone.
  if not event.touch { @world.move(touch_of(event)) }
}

fn withdraw(event: PointerEvent) {
  if not is_followed(event) { return }
  @pressed_pointer = none
  @world.withdraw()
}

fn press_key(event: KeyEvent) {
  shortcut = @keys.press(event, commands.key_bindings()) else return
  if event.repeat and not shortcut.repeats() { return }
  match shortcut {
    :command(command) => obey(command)
    :ring(key) if @pressed_pointer is none => @ring.obey(key, edit @world)
    :ring(:put_away) => @world.put_tool_down()
    :ring(_) => {}
  }
}

table cursor(grip: Grip, target: Target) -> Literal {
  :on_beam(_)        | _        => "holding"
  :grafting(_, _, _) | _        => "aiming"
  _                  | :stem(_) => "pointing"
  _                  | _        => "reaching"
}

view Page() {
  <main class="dark" on.keydown={press_key(event)}>
    <IgnoreStrays>
      <canvas
        class={
          if @world.tool is none { cursor(@world.hand.grip, @world.hand.target) } else { "aiming" }
        }
        role="img"
        aria-label="A vine in a sinkhole, crossed by a sunbeam."
        on.mount={@screen = element}
        on.pointerdown={press(event)}
        on.pointermove={if is_followed(event) { @world.move(touch_of(event)) }}
        on.pointerup={release(event)}
        on.pointercancel={withdraw(event)}
        // A finger leaves as soon as it lifts, and what it tapped should stay chosen.
        on.pointerleave={if not event.touch { withdraw(event) }}
      ></canvas>
      if @has_gpu == false {
        <p class="caption" role="alert">"This page needs a browser that has WebGPU."</p>
      } else {
        <Tags tags={@readout.tags}/>
        if @ring.is_shown { <RingMark at={@ring.at}/> }
        <Accounts readout={@readout}/>
        <p class="caption">{@readout.caption}</p>
        <PutsToolDown on.put_down={@world.put_tool_down()}>
          <Controls readout={@readout} on.command={obey(value)} on.save={save_readings()}/>
          <Cards
            cards={@readout.cards}
            on.zero={zero_gauge(value)}
            on.remove={remove_gauge(value)}
          />
        </PutsToolDown>
      }
    </IgnoreStrays>
  </main>
}
