// Words that are pinned to places on the map.
import browser
import icons { Icon }
import shading { Vec2, smoothstep, vec2 }
import ../labeling { pin_crossing_label, place_meeting_label }
import ../pointer
import ../rules/crossing { Crossing }
import ../rules/railway { Meeting }
import ../session
import ../session/gaze
import ../words

pub view Labels() {
  <div class="labels">
    if not session.game.railway.is_through() { <ExitLabel/> }
    if session.game.meeting is some(meeting) { <MeetingLabel meeting={meeting}/> }
    if session.inspected is some(crossing) { <CrossingLabel crossing={crossing}/> }
    if pointer.cross is some(pixel) {
      <span class="cross" style.left="{pixel.x}px" style.top="{pixel.y}px">
        <Icon name={icons.crosshair}/>
      </span>
    }
  </div>
}

view MeetingLabel(meeting: Meeting) {
  var size = Vec2.zero()
  live middle = place_meeting_label(@size, meeting, session.game, gaze.camera, session.inspected)

  // The size depends on the wagon's number and on the browser's font.
  fn measure(label: HTMLElement) {
    ResizeObserver(_ => @size = vec2(F32(label.offset_width), F32(label.offset_height)))
      .observe(label)
  }

  <p
    class="panel pin meeting"
    style.left="{@middle.x}px"
    style.top="{@middle.y}px"
    on.mount={measure(element)}
  >
    "Meets wagon {meeting.wagon.with_commas()}"
  </p>
}

view CrossingLabel(crossing: Crossing) {
  live pin = pin_crossing_label(crossing, session.game, gaze.camera)

  <p
    class="panel pin crossing"
    class.above={@pin.is_above}
    style.transform="translateX({-100 * @pin.share}%)"
    style.left="{@pin.at.x}px"
    style.top="{@pin.at.y}px"
  >
    <strong>{words.kind_of(crossing)}</strong>
    <span>{words.occupancy(session.game, crossing)}</span>
    if session.game.is_time_held(crossing) {
      <span>"The train is waiting for more track."</span>
    }
  </p>
}

view ExitLabel() {
  live pixel = gaze.camera.to_window(session.game.valley.exit.at)
  live height = words.height(session.game.railway.exit.z)

  // Near the side of the window, the label leans inward so that it isn't cut off.
  live lean =
    50 * (smoothstep(0, 80, @pixel.x) + smoothstep(-80, 0, @pixel.x - gaze.camera.window.x))

  <p
    class="panel pin exit"
    style.transform="translateX({50 - @lean}%)"
    style.left="{@pixel.x}px"
    style.top="{@pixel.y}px"
  >
    "Far tunnel, {@height}"
  </p>
}
