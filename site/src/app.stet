// The page. It finds a GPU, and then moves the valley on and draws it on each frame.
import browser
import gpu
import graphics
import extra/zoomable/buttons
import widgets/dialog
import widgets/toasts
import widgets/tooltips
import ./scene/painter { Painter }
import ./ui/controls { Controls }
import ./ui/drawing
import ./ui/frames
import ./ui/inspector { Inspector }
import ./ui/keys
import ./ui/labels { Labels }
import ./ui/ledger { Ledger }
import ./ui/lens
import ./ui/pointer
import ./ui/presses
import ./ui/reports
import ./ui/saving
import ./ui/serum_runs { SerumClock }
import ./ui/session
import ./ui/side

// A hidden tab gets no frames, so the gap between two is limited.
const longest_frame_ms = 250

var screen: HTMLCanvasElement? = none
var has_gpu: Bool? = none

// A browser may take its GPU away, as after a long sleep, and then have none for a while.
task find_gpu {
  loop {
    @has_gpu = await gpu.start()
    if @has_gpu == true {
      await gpu.lost()
      @has_gpu = none
    }

    await sleep(2s)
  }
}

task play {
  run while @has_gpu == true and @screen is some(canvas)

  var painter = Painter()
  var starts_seen = session.fresh_starts
  var last_frame = await Window.next_frame()
  loop {
    now = await Window.next_frame()
    graphics.resize_to_display(canvas)
    lens.fit(max(F64(canvas.client_width), 1), max(F64(canvas.client_height), 1))
    fresh_tracks = frames.advance(min(now - last_frame, longest_frame_ms) / 1000)
    last_frame = now
    if starts_seen != session.fresh_starts { painter.start_again() }
    starts_seen = session.fresh_starts
    painter.follow(session.valley.world.network, fresh_tracks)
    painter.draw(canvas, frames.stage(), lens.camera.shown(), F32(session.valley.scenery.time))
  }
}

view Page() {
  <main class="dark" on.mount={presses.keep_to_their_aims()} on.keydown={keys.press(event)}>
    <canvas
      id="map"
      role="img"
      aria-label="A snowy valley at dusk, where dog teams relay sleds of mail from cabin to cabin"
      tabindex="0"
      autofocus
      on.blur={drawing.stop()}
      on.mount={@screen = element}
      on.pointerdown={pointer.press(event)}
      on.pointermove={pointer.move(event)}
      on.pointerup={pointer.lift(event)}
      on.pointercancel={pointer.cancel(event)}
      on.wheel.prevent={pointer.turn_wheel(event)}
    ></canvas>
    if @has_gpu == true { <Overlay/> }
    if @has_gpu == false { <p class="panel apology">"This page needs WebGPU."</p> }
    <dialog.ConfirmDialog/>
    if saving.is_open_elsewhere { <Stopped/> }
    <toasts.ToastList/>
    <tooltips.Tooltips/>
  </main>
}

// This can't be dismissed, since nothing that's done behind it would be kept.
view Stopped() {
  <dialog.AlertDialog aria-label="The valley is open elsewhere" on.close={}>
    <h2>"The valley is open elsewhere"</h2>
    <p>"It has been opened in another tab, so this one has stopped. Reload to carry on here."</p>
  </dialog.AlertDialog>
}

view Overlay() {
  <Labels/>
  <header class="masthead">
    <h1>"Fresh Dogs at Every Cabin"</h1>
    if keys.is_drawing {
      <p>
        "The arrows move the trail's end. Space makes a bend, Enter builds it, and Escape gives up."
      </p>
    } else if not session.valley.has_postmaster {
      <p>{reports.advice(session.valley.world)}</p>
    }
    <label>
      <input
        type="checkbox"
        role="switch"
        checked={session.valley.has_postmaster}
        on.change={session.hire_postmaster(checked)}
      />
      "Let the postmaster run things"
    </label>
    <button class="small" on.click={controls.ask_to_start_again()}>"Start again"</button>
    <div class="serum">
      <button
        id="serum-runs"
        class="small"
        aria-expanded={side.showing is :serum_runs}
        on.click={side.toggle_runs()}
      >
        "Serum runs"
      </button>
      <SerumClock/>
    </div>
    <div role="status">
      if saving.has_failed {
        <p class="unsaved">"The valley isn't being saved, since this browser won't keep it."</p>
      }
    </div>
  </header>
  <div class="dock">
    <Inspector/>
    <div class="zoom">
      <buttons.Buttons
        can_zoom_in={lens.camera.can_zoom_in()}
        can_zoom_out={lens.camera.can_zoom_out()}
        on.zoom={lens.zoom(value)}
      />
    </div>
    <footer class="panel ledger"><Ledger/><Controls/></footer>
  </div>
}
