// Words that are pinned to places on the map.
import shading { Vec2, smoothstep }
import ../session
import ../valley { on_map }
import ../words

pub view Labels() {
  live exit = session.game.valley.exit.at
  live exit_height = words.height(session.game.railway.exit.z)

  <div class="labels">
    if not session.game.railway.is_through() {
      <Label at={@exit} kind="exit">"Far tunnel, {@exit_height}"</Label>
    }
    if session.game.meeting is some(meeting) {
      <Label at={on_map(session.game.railway.track.at(meeting.place))} kind="meeting">
        "Meets wagon {meeting.wagon.with_commas()}"
      </Label>
    }
    if session.inspected is some(crossing) {
      <Label at={session.game.spot_of_crossing(crossing)} kind="crossing">
        <strong>{words.kind_of(crossing)}</strong>
        <span>{words.occupancy(session.game, crossing)}</span>
      </Label>
    }
  </div>
}

view Label(at: Vec2, kind: Literal, children: view()) {
  live pixel = session.camera.to_window(at)

  // Near the side of the window, a label leans inward so that it isn't cut off.
  live lean =
    50 * (smoothstep(0, 80, @pixel.x) + smoothstep(-80, 0, @pixel.x - session.camera.window.x))

  <p
    class="panel pin {kind}"
    style.transform="translateX({50 - @lean}%)"
    style.left="{@pixel.x}px"
    style.top="{@pixel.y}px"
  >
    children()
  </p>
}
