// What the player is pointing at on the map, and the draft that follows it.
import shading { Vec2 }
import ../game { Game }
import ../planning/piece { Grade }
import ../rules/crossing { Crossing }
import ../tools { Tool }
import ./gaze

// A glide never quite ends, so a drift of less than this many pixels isn't worth a new draft.
const least_drift: F32 = 0.05

// Drafting a great coil takes a few frames' time, so the train is given a while to run in between.
const rest_per_place = 0.00002

// The pointer's path on the map. The draft follows it on a later frame.
var path: List<Vec2> = []
var is_draft_stale = false
var seconds_until_draft = 0.0

// The window's pixel that the pointer is over, if it isn't pressed. The map can move under it.
var hovered: Vec2? = none

// The crossing that was chosen from the list, until the player points somewhere.
var chosen_crossing: Crossing? = none

// ## Pointing

// Starts a new stroke here, or has none.
pub fn point_at(at: Vec2?) {
  @path = if at is some(start) { [start] } else { [] }
  (@is_draft_stale, @hovered, @chosen_crossing) = (true, none, none)
}

pub fn hover(pixel: Vec2) {
  point_at(gaze.camera.to_map(pixel))
  @hovered = pixel
}

pub fn keep_under_pointer() {
  if @hovered is some(pixel)
      and @path.last() is some(at)
      and (gaze.camera.to_window(at) - pixel).length() > least_drift {
    hover(pixel)
  }
}

// The rest of a drag whose stroke has been dropped doesn't begin another.
pub fn extend(to: Vec2) {
  if @path.is_empty() { return }
  @path.push(to)
  @is_draft_stale = true
}

// The stroke's piece has been laid, which leaves no draft to bring up to date.
pub fn finish() { @path = [] }

pub fn choose_crossing(crossing: Crossing) {
  point_at(none)
  @chosen_crossing = crossing
}

// The crossing that was chosen, unless it has been taken up, or else the one under the pointer.
pub fn inspected_in(game: Game) -> Crossing? {
  if @chosen_crossing is some(chosen) {
    return game.crossings.first_where(crossing => crossing == chosen)
  }

  game.crossing_near(try @path.last(), 14 * gaze.camera.meters_per_pixel())
}

// ## Drafting

// Something other than the path has changed what the stroke would lay.
pub fn ask_for_new_draft() { @is_draft_stale = true }

// Lets some seconds pass, and returns whether it has been long enough since the last draft.
pub fn rest(seconds: F64) -> Bool {
  @seconds_until_draft -= seconds
  @seconds_until_draft <= 0.0
}

pub fn refresh_draft(edit game: Game, tool: Tool, grade: Grade) {
  if not replace(edit @is_draft_stale, false) { return }
  if tool.piece_for(@path, grade, game) is some(piece) {
    game.draft(piece)
    @seconds_until_draft = F64(game.draft_size()) * rest_per_place
  } else {
    game.erase_draft()
  }
}
