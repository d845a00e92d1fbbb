// The page: it ticks the world 60 times a second, and draws it on each frame.
import browser
import gpu
import graphics
import ./draw/cave { Cave }
import ./draw/scene
import ./plant/plant { ticks_per_second }
import ./world { World }

// A hidden tab gets no frames, so the world doesn't try to catch up by more than this.
const most_ticks_per_frame = 6.25

var screen: HTMLCanvasElement? = none
var has_gpu: Bool? = none
var world = World()

// A browser may take its GPU away, as after a long sleep, and then have none for a while.
task find_gpu {
  loop {
    @has_gpu = await gpu.start()
    if @has_gpu == true {
      await gpu.lost()
      @has_gpu = none
    }

    await sleep(2s)
  }
}

task play {
  run while @has_gpu == true and @screen is some(canvas)

  var cave: Cave? = none
  var last_frame = await Window.next_frame(), ticks_due = 0.25
  loop {
    now = await Window.next_frame()
    ticks_due =
      min(ticks_due + (now - last_frame) / 1000.0 * F64(ticks_per_second), most_ticks_per_frame)
    last_frame = now
    while ticks_due >= 1.0 {
      @world.tick()
      ticks_due -= 1.0
    }

    graphics.resize_to_display(canvas)
    scene.draw(canvas, @world, edit cave)
  }
}

view Page() {
  <main>
    <canvas
      role="img"
      aria-label="A vine in a sinkhole, crossed by a sunbeam."
      on.mount={@screen = element}
    ></canvas>
    if @has_gpu == false { <p>"This page needs a browser that has WebGPU."</p> }
  </main>
}
