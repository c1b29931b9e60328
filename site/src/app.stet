// The page. It finds a GPU, and draws the valley on each frame.
import browser
import gpu
import graphics
import extra/gestures
import ./scene/painter { Painter }
import ./ui/camera { Camera }
import ./valley { Valley }

var screen: HTMLCanvasElement? = none
var has_gpu: Bool? = none
var valley = Valley(1)
var lens = Camera(1200, 750)
var pointers = gestures.Pointers()

// A browser may take its GPU away, as after a long sleep, and then have none for a while.
task find_gpu {
  loop {
    @has_gpu = await gpu.start()
    if @has_gpu == true {
      await gpu.lost()
      @has_gpu = none
    }

    await sleep(2s)
  }
}

task play {
  run while @has_gpu == true and @screen is some(canvas)

  var painter = Painter(), last_frame = await Window.next_frame()
  @lens = Camera(max(F64(canvas.client_width), 1), max(F64(canvas.client_height), 1))
  loop {
    now = await Window.next_frame()
    graphics.resize_to_display(canvas)
    @lens.resize(max(F64(canvas.client_width), 1), max(F64(canvas.client_height), 1))

    // A hidden tab gets no frames, so the gap is limited.
    @valley.advance(min(now - last_frame, 250) / 1000)
    last_frame = now
    fresh_tracks = @valley.scenery.take_fresh_tracks()
    painter.follow(@valley.world.network, fresh_tracks)
    painter.draw(canvas, @valley.stage(), @lens.shown(), F32(@valley.scenery.time))
  }
}

view Page() {
  <main>
    <canvas
      role="img"
      aria-label="A snowy valley at dusk"
      on.mount={@screen = element}
      on.pointerdown={@pointers.press(event)}
      on.pointermove={if @pointers.move(event) is some(motion) { @lens.follow(motion) }}
      on.pointerup={@pointers.lift(event)}
      on.pointercancel={@pointers.cancel(event)}
      on.wheel.prevent={@lens.follow(gestures.wheel(event, always_zooms: true))}
    ></canvas>
    if @has_gpu == false { <p>"This page needs WebGPU."</p> }
  </main>
}
