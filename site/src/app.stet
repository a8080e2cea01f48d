// The page: it finds a GPU, and draws the valley on each frame.
import browser
import gpu
import graphics
import shading { vec2 }
import extra/gestures
import widgets/toasts
import widgets/tooltips
import ./game { Game }
import ./keys
import ./panels/ending { Ending }
import ./panels/heights { Heights }
import ./panels/labels { Labels }
import ./panels/menu { Menu }
import ./panels/tally { Advice, Tally }
import ./panels/toolbar { Toolbar }
import ./picture/scene { Scene }
import ./pointer
import ./session
import ./session/gaze
import ./session/readings

// Nothing else on the page lays track or takes it up, and `tick` does neither in a pause.
claim never uses Game.lay_draft except [
  Game.opening,
  session.lay_stroke,
  session.toggle_surveyor,
  session.tick,
]

claim never uses Game.undo except [session.undo, session.toggle_surveyor, session.tick]

var screen: HTMLCanvasElement? = none
var has_gpu: Bool? = none

// A browser may take its GPU away, as after a long sleep, and then have none for a while.
task find_gpu {
  loop {
    @has_gpu = await gpu.start()
    if @has_gpu == true {
      await gpu.lost()
      @has_gpu = none
    }

    await sleep(2s)
  }
}

task play {
  run while @has_gpu == true and @screen is some(canvas)
  restart on session.games_started

  var scenery = Scene(session.game), last_frame = await Window.next_frame()
  loop {
    now = await Window.next_frame()
    graphics.resize_to_display(canvas)
    size = vec2(F32(max(canvas.client_width, 1)), F32(max(canvas.client_height, 1)))

    // A hidden tab gets no frames, so the gap is limited.
    session.tick(min(now - last_frame, 250.0) / 1000.0, size)
    last_frame = now
    scenery.update(session.game, F32(now / 1000.0))
    scenery.draw(canvas, session.game, gaze.camera, session.reading?.place, F32(now / 1000.0))
  }
}

view Page() {
  <main class="dark" on.keydown={keys.press(event)}>
    <canvas
      role="application"
      tabindex="0"
      aria-label="A mountain valley, seen from above, with a very long train coiling into it."
      on.mount={@screen = element}
      on.keydown={keys.press_on_map(event)}
      on.blur={pointer.put_away_cross()}
      on.pointerdown={pointer.press(event)}
      on.pointermove={pointer.move(event)}
      on.pointerup={pointer.lift(event)}
      on.pointercancel={pointer.cancel(event)}
      on.pointerleave={pointer.leave(event)}
      on.contextmenu={event.prevent_default()}
      on.wheel.prevent={gaze.move_camera(gestures.wheel(event, always_zooms: true))}
    ></canvas>
    if @has_gpu == false {
      <p class="panel no-gpu">"This page needs WebGPU."</p>
    } else {
      <Labels/>
      <Tally/>
      <Menu/>
      <Ending/>
      <footer>
        <Advice/>
        if readings.shows_heights { <Heights/> }
        <Toolbar/>
      </footer>
    }
    <toasts.ToastList/>
    <tooltips.Tooltips/>
  </main>
}
