// The side view, which plots height against distance along the line.
import browser
import shading { vec2 }
import extra/gestures
import ../keys
import ../picture/side { draw_side_view }
import ../session
import ../session/toolbox
import ../side_view { SideView, share_along }
import ../words

pub view Heights() {
  var screen: HTMLCanvasElement? = none
  var pointers = gestures.Pointers.new()
  var taps = gestures.Taps.new()
  var was_tap = false
  live aim = if toolbox.grade is :aim(meters) { some(meters * 100) } else { none }
  live said = if session.reading is some(reading) {
    words.about_reading(reading)
  } else {
    "Point to read. Double-click to send the engine."
  }

  fn point(event: PointerEvent) {
    session.read_plot_at(share_along(F32(event.x), F32(event.width)))
  }

  fn press(event: PointerEvent) {
    if event.button == 0 { @pointers.press(event) }
    point(event)
  }

  fn move(event: PointerEvent) {
    _ = @pointers.move(event)
    point(event)
  }

  fn lift(event: PointerEvent) {
    @was_tap = @pointers.lift(event)
    if @was_tap and @taps.is_double(event) { session.send_engine_to_reading() }
  }

  // The player's system may allow a slower double click than `taps` does. Sending the engine to the
  // same place twice does no harm.
  fn double_click() {
    if @was_tap { session.send_engine_to_reading() }
  }

  task draw {
    run while @screen is some(canvas)
    restart on session.games_started

    var side = SideView(session.game)
    loop {
      _ = await Window.next_frame()
      size = vec2(F32(max(canvas.client_width, 1)), F32(max(canvas.client_height, 1)))
      side.update(session.game)
      draw_side_view(canvas, side.figure(session.game, size, @aim, session.reading?.place))
    }
  }

  <section class="panel heights" aria-label="Heights along the line">
    <p class="reading" class.muted={session.reading is none}>{@said}</p>
    <ul>
      <li class="exit">"Far tunnel, {words.height(session.game.railway.exit.z)}"</li>
      if @aim is some(height) { <li class="aimed">"Aim, {words.height(height)}"</li> }
      if session.game.meeting is some(meeting) {
        <li class="meeting">"Meeting, {words.length(meeting.place)}"</li>
      }
    </ul>
    <canvas
      role="slider"
      tabindex="0"
      aria-label="Side view"
      aria-valuemin="0"
      aria-valuemax={session.game.railway.opened - 1}
      aria-valuenow={session.reading?.place else 0}
      aria-valuetext={@said}
      on.mount={@screen = element}
      on.keydown={keys.press_on_plot(event)}
      on.pointerdown={press(event)}
      on.pointermove={move(event)}
      on.pointerup={lift(event)}
      on.pointercancel={@pointers.cancel(event)}
      on.dblclick={double_click()}
    ></canvas>
  </section>
}
