// Words that are pinned to places on the map.
import browser
import icons { Icon }
import shading { Vec2, smoothstep, vec2 }
import ../labeling { place_label }
import ../pointer
import ../rules/railway { Meeting }
import ../session
import ../words

pub view Labels() {
  live exit = session.game.valley.exit.at
  live exit_height = words.height(session.game.railway.exit.z)

  <div class="labels">
    if not session.game.railway.is_through() {
      <Label at={@exit} kind="exit">"Far tunnel, {@exit_height}"</Label>
    }
    if session.game.meeting is some(meeting) { <MeetingLabel meeting={meeting}/> }
    if session.inspected is some(crossing) {
      <Label at={session.game.spot_of_crossing(crossing)} kind="crossing">
        <strong>{words.kind_of(crossing)}</strong>
        <span>{words.occupancy(session.game, crossing)}</span>
        if session.game.is_time_held(crossing) {
          <span>"The train is waiting for more track."</span>
        }
      </Label>
    }
    if pointer.cross is some(pixel) {
      <span class="cross" style.left="{pixel.x}px" style.top="{pixel.y}px">
        <Icon name={icons.crosshair}/>
      </span>
    }
  </div>
}

view MeetingLabel(meeting: Meeting) {
  var size = Vec2.zero()
  live middle = place_label(@size, meeting, session.game, session.camera, session.inspected)

  // The size depends on the wagon's number and on the browser's font.
  fn measure(label: HTMLElement) {
    ResizeObserver(_ => @size = vec2(F32(label.offset_width), F32(label.offset_height)))
      .observe(label)
  }

  <p
    class="panel pin meeting"
    style.left="{@middle.x}px"
    style.top="{@middle.y}px"
    on.mount={measure(element)}
  >
    "Meets wagon {meeting.wagon.with_commas()}"
  </p>
}

view Label(at: Vec2, kind: Literal, children: view()) {
  live pixel = session.camera.to_window(at)

  // Near the side of the window, a label leans inward so that it isn't cut off.
  live lean =
    50 * (smoothstep(0, 80, @pixel.x) + smoothstep(-80, 0, @pixel.x - session.camera.window.x))

  <p
    class="panel pin {kind}"
    style.transform="translateX({50 - @lean}%)"
    style.left="{@pixel.x}px"
    style.top="{@pixel.y}px"
  >
    children()
  </p>
}
