// The side view, which plots height against distance along the line.
import browser
import shading { vec2 }
import ../picture/side { draw_side_view }
import ../session
import ../side_view { SideView }
import ../words

pub view Heights() {
  var screen: HTMLCanvasElement? = none
  live aim = if session.grade is :aim(meters) { some(meters * 100) } else { none }

  task draw {
    run while @screen is some(canvas)
    restart on session.games_started

    var side = SideView(session.game)
    loop {
      _ = await Window.next_frame()
      size = vec2(F32(max(canvas.client_width, 1)), F32(max(canvas.client_height, 1)))
      side.update(session.game)
      draw_side_view(canvas, side.figure(session.game, size, @aim))
    }
  }

  <section class="panel heights" aria-label="Heights along the line">
    <ul>
      <li class="exit">"Far tunnel, {words.height(session.game.railway.exit.z)}"</li>
      if @aim is some(height) { <li class="aimed">"Aim, {words.height(height)}"</li> }
      if session.game.meeting is some(meeting) {
        <li class="meeting">"Meeting, {words.length(meeting.place)}"</li>
      }
    </ul>
    <canvas role="img" aria-label="Side view" on.mount={@screen = element}></canvas>
  </section>
}
