// The keyboard's shortcuts.
import shading { Vec2, vec2 }
import extra/gestures
import widgets/shortcuts { Command }
import ./pointer
import ./session
import ./session/gaze
import ./session/pace
import ./session/readings
import ./session/toolbox { GradeChoice }
import ./tools { Tool }

pub type Action =
  | tool(Tool)
  | grade(GradeChoice)
  | undo
  | drop
  | pause
  | survey
  | ride
  | overview
  | heights

pub const commands: List<Command<Action>> = [
  Command { id: :tool(:coil), label: "Coil", keys: "1" },
  Command { id: :tool(:bridge), label: "Bridge", keys: "2" },
  Command { id: :tool(:flat), label: "Flat", keys: "3" },
  Command { id: :tool(:look), label: "Look", keys: "4" },
  Command { id: :grade(:descend), label: "Descend", keys: "d" },
  Command { id: :grade(:level), label: "Level", keys: "l" },
  Command { id: :grade(:climb), label: "Climb", keys: "c" },
  Command { id: :grade(:aim), label: "Aim", keys: "a" },
  Command { id: :undo, label: "Undo", keys: "mod+z" },
  Command { id: :drop, label: "Drop the stroke", keys: "escape" },
  Command { id: :pause, label: "Pause", keys: "p" },
  Command { id: :survey, label: "Surveyor", keys: "s" },
  Command { id: :ride, label: "Ride", keys: "r" },
  Command { id: :overview, label: "Whole valley", keys: "v" },
  Command { id: :heights, label: "Heights", keys: "h" },
]

pub type MapAction = point(Vec2) | begin_drag | lay

// These work while the map has the focus, so that the buttons keep their Enter and Space.
pub const map_commands: List<Command<MapAction>> = [
  Command { id: :point(vec2(-1, 0)), label: "Point west", keys: "shift+left" },
  Command { id: :point(vec2(1, 0)), label: "Point east", keys: "shift+right" },
  Command { id: :point(vec2(0, -1)), label: "Point north", keys: "shift+up" },
  Command { id: :point(vec2(0, 1)), label: "Point south", keys: "shift+down" },
  Command { id: :begin_drag, label: "Begin a drag", keys: "space" },
  Command { id: :lay, label: "Lay the draft", keys: "enter" },
]

pub type PlotAction = first | last | move(places: Int) | send

// These work while the side view has the focus.
pub const plot_commands: List<Command<PlotAction>> = [
  Command { id: :first, label: "Read the start", keys: "home" },
  Command { id: :last, label: "Read the end", keys: "end" },
  Command { id: :move(-25), label: "Back 100 m", keys: "left" },
  Command { id: :move(25), label: "On 100 m", keys: "right" },
  Command { id: :send, label: "Send the engine", keys: "enter" },
]

var listener = shortcuts.Listener()
var map_listener = shortcuts.Listener()
var plot_listener = shortcuts.Listener()

pub fn press(event: KeyEvent) {
  if @listener.press(event, commands) is some(action) { return perform(action) }
  move_camera(event)
}

pub fn press_on_map(event: KeyEvent) {
  action = @map_listener.press(event, map_commands) else return move_camera(event)
  match action {
    :point(way) => pointer.move_cross(way)
    :begin_drag => pointer.drag_from_cross()
    :lay => pointer.lay_draft()
  }
}

pub fn press_on_plot(event: KeyEvent) {
  action = @plot_listener.press(event, plot_commands) else return
  match action {
    :first => readings.read_nearest(0, session.game)
    :last => readings.read_nearest(session.game.railway.opened - 1, session.game)
    :move(places) => readings.move(places, session.game)
    :send => session.send_engine_to_reading()
  }
}

fn move_camera(event: KeyEvent) {
  window = gaze.camera.window
  if gestures.key(event, F64(window.x), F64(window.y)) is some(motion) { gaze.move_camera(motion) }
}

fn perform(action: Action) {
  match action {
    :tool(tool) => toolbox.choose_tool(tool)
    :grade(grade) => toolbox.choose_grade(grade)
    :undo => session.undo()
    :drop => pointer.drop_stroke()
    :pause => pace.toggle_pause()
    :survey => session.toggle_surveyor()
    :ride => session.toggle_ride()
    :overview => gaze.see_whole_valley()
    :heights => readings.toggle_heights()
  }
}
