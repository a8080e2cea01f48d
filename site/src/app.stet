// The page: it finds a GPU, and draws the valley on each frame.
import browser
import gpu
import graphics
import shading { vec2 }
import extra/gestures
import ./camera { Camera }
import ./picture/scene { Scene }
import ./game { Game }

var screen: HTMLCanvasElement? = none
var has_gpu: Bool? = none
var current = Game.opening()
var lens = Camera {}

// A browser may take its GPU away, as after a long sleep, and then have none for a while.
task find_gpu {
  loop {
    @has_gpu = await gpu.start()
    if @has_gpu == true {
      await gpu.lost()
      @has_gpu = none
    }

    await sleep(2s)
  }
}

task play {
  run while @has_gpu == true and @screen is some(canvas)

  var scenery = Scene(@current)
  var last_frame = await Window.next_frame()
  loop {
    now = await Window.next_frame()
    graphics.resize_to_display(canvas)
    @lens.window = vec2(F32(max(canvas.client_width, 1)), F32(max(canvas.client_height, 1)))
    @current.run(min(now - last_frame, 250.0) / 10.0)
    last_frame = now
    scenery.update(@current)
    scenery.draw(canvas, @current, @lens, F32(now / 1000.0))
  }
}

view Page() {
  <main>
    <canvas
      role="img"
      aria-label="A mountain valley, seen from above."
      on.mount={@screen = element}
      on.wheel.prevent={@lens.follow(gestures.wheel(event, always_zooms: true))}
    ></canvas>
    if @has_gpu == false { <p>"This page needs WebGPU."</p> }
  </main>
}
