// The page's state: the game, the view of it, and what the player has chosen.
import shading { Vec2 }
import extra/gestures { Motion }
import ./camera { Camera }
import ./game { Game }
import ./planning/piece { Grade }
import ./tools { Tool }

// How many of the valley's seconds pass in each of ours.
pub table Pace | label: Str | speed: F64 {
  paused       | "Pause"    | 0.0
  slow         | "5×"       | 5.0
  brisk        | "100×"     | 100.0
  headlong     | "700×"     | 700.0
}

pub var game = Game.opening()
pub var camera = Camera {}
pub var tool = Tool.coil
pub var grade = Grade.climb
pub var pace = Pace.brisk

// The pointer's path on the map. The draft follows it at most once a frame.
var stroke: List<Vec2> = []
var is_draft_stale = false

// The crossing that's under the pointer.
pub live inspected = if @stroke.last() is some(at) {
  @game.crossing_near(at, 14 * @camera.meters_per_pixel())
} else {
  none
}

// Called for each frame, with the seconds since the last one and the window's size.
pub fn tick(seconds: F64, window: Vec2) {
  if @camera.window != window { @camera.window = window }
  refresh_draft()
  @game.run(seconds * @pace.speed)
}

// ## Building

pub fn choose_tool(chosen: Tool) { (@tool, @is_draft_stale) = (chosen, true) }
pub fn choose_grade(chosen: Grade) { (@grade, @is_draft_stale) = (chosen, true) }

// Starts a new stroke here, or has none.
pub fn aim(at: Vec2?) {
  @stroke = if at is some(start) { [start] } else { [] }
  @is_draft_stale = true
}

pub fn extend_stroke(to: Vec2) {
  @stroke.push(to)
  @is_draft_stale = true
}

fn refresh_draft() {
  if not replace(edit @is_draft_stale, false) { return }
  if @tool.piece_for(@stroke, @grade, @game) is some(piece) {
    @game.draft(piece)
  } else {
    @game.erase_draft()
  }
}

// A draft that can't be laid stays, so that the player can read why.
pub fn lay_stroke() {
  refresh_draft()
  if @game.lay_draft() { @stroke = [] }
}

pub fn undo() {
  @game.undo()
  aim(none)
}

// ## Watching

pub fn choose_pace(chosen: Pace) { @pace = chosen }
pub fn move_camera(motion: Motion) { @camera.follow(motion) }
