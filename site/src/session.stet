// The page's state: the game, the view of it, and what the player has chosen.
import shading { Vec2 }
import widgets/toasts
import ./game { Game }
import ./planning/piece { AimHeight, Grade }
import ./rules/crossing { Crossing }
import ./session/gaze
import ./session/pace
import ./surveyor
import ./tools { Tool }
import ./valley { Valley }

pub var game = Game.opening()
pub var valley_number = 0
pub var games_started = 0
pub var is_surveying = false
var tool = Tool.coil

// Coils and lines each keep their own grade, since a line that climbs does it so much faster.
var coil_grade = Grade.climb
var line_grade = Grade.level
pub live grade = if @tool == :coil { @coil_grade } else { @line_grade }

// They share the height that Aim makes for, and keep it while another grade is chosen.
pub var aim_height = height_of_far_tunnel(Valley.numbered(0))

fn height_of_far_tunnel(valley: Valley) -> AimHeight { AimHeight(valley.exit.point().z / 100) }

// A passenger can't lay track.
pub live tool_in_hand = if gaze.is_riding { Tool.look } else { @tool }

// The pointer's path on the map. The draft follows it on a later frame.
var stroke: List<Vec2> = []
var is_draft_stale = false

// The window's pixel that the pointer is over, if it isn't pressed. The map can move under it.
var hovered: Vec2? = none

// Drafting a great coil takes a few frames' time, so the train is given a while to run in between.
const rest_per_place = 0.00002
var seconds_until_draft = 0.0

// The crossing that was chosen from the list, until the player points somewhere.
var chosen_crossing: Crossing? = none

// That one, unless it has been taken up, or else the one that's under the pointer.
pub live inspected = if @chosen_crossing is some(chosen) {
  @game.crossings.first_where(crossing => crossing == chosen)
} else if @stroke.last() is some(at) {
  @game.crossing_near(at, 14 * gaze.camera.meters_per_pixel())
} else {
  none
}

// Called for each frame, with the seconds since the last one and the window's size.
pub fn tick(seconds: F64, window: Vec2) {
  // In a pause, no track is laid or taken up by itself.
  claim if old pace.is_paused { Game.lay_draft never called and Game.undo never called }

  gaze.fit_window(window)
  if @is_surveying and not pace.is_paused and @game.clear_track_ahead() < surveyors_lead {
    survey()
  }

  keep_under_pointer()
  @seconds_until_draft -= seconds
  if @seconds_until_draft <= 0.0 { refresh_draft() }

  run_train(seconds * pace.current.speed)
  gaze.steer(F32(seconds), @game.spot_to_ride())
}

fn run_train(seconds: F64) {
  (was_whole, seat) = (@game.has_been_whole(), @game.spot_to_ride())
  @game.run(seconds)
  gaze.carry_rider(by: @game.spot_to_ride() - seat)
  announce_last_wagon(was_whole)
}

fn announce_last_wagon(was_whole: Bool) {
  if @game.has_been_whole() and not was_whole {
    toasts.show("There's the last wagon. The whole train is in view!", kind: :success)
  }
}

pub fn start(number: Int) {
  (@game, @valley_number) = (Game(Valley.numbered(number)), number)
  @games_started += 1
  (@is_surveying, @place_read) = (false, none)
  set_aim_height(height_of_far_tunnel(@game.valley))
  gaze.see_whole_valley()
  point_at(none)
}

pub fn run_again() { @game.run_again() }

// ## Building

pub fn choose_tool(chosen: Tool) {
  (@tool, @is_draft_stale) = (chosen, true)
  if gaze.is_riding { gaze.see_whole_valley() }
}

pub fn choose_grade(chosen: Grade) {
  if @tool == :coil { @coil_grade = chosen } else { @line_grade = chosen }
  @is_draft_stale = true
}

pub fn choose_aim() { choose_grade(:aim(@aim_height)) }

pub fn set_aim_height(meters: AimHeight) {
  (@aim_height, @is_draft_stale) = (meters, true)
  if @coil_grade is :aim(_) { @coil_grade = :aim(meters) }
  if @line_grade is :aim(_) { @line_grade = :aim(meters) }
}

// Starts a new stroke here, or has none.
pub fn point_at(at: Vec2?) {
  @stroke = if at is some(start) { [start] } else { [] }
  (@is_draft_stale, @hovered, @chosen_crossing) = (true, none, none)
}

pub fn hover(pixel: Vec2) {
  point_at(gaze.camera.to_map(pixel))
  @hovered = pixel
}

// A glide never quite ends, so a drift of less than this many pixels isn't worth a new draft.
const least_drift: F32 = 0.05

fn keep_under_pointer() {
  if @hovered is some(pixel)
      and @stroke.last() is some(at)
      and (gaze.camera.to_window(at) - pixel).length() > least_drift {
    hover(pixel)
  }
}

// The rest of a drag whose stroke has been dropped doesn't begin another.
pub fn extend_stroke(to: Vec2) {
  if @stroke.is_empty() { return }
  @stroke.push(to)
  @is_draft_stale = true
}

fn refresh_draft() {
  if not replace(edit @is_draft_stale, false) { return }
  if @tool_in_hand.piece_for(@stroke, @grade, @game) is some(piece) {
    @game.draft(piece)
    @seconds_until_draft = F64(@game.draft_size()) * rest_per_place
  } else {
    @game.erase_draft()
  }
}

// A draft that can't be laid stays, so that the player can read why.
pub fn lay_stroke() {
  refresh_draft()
  if @game.lay_draft() { @stroke = [] }
}

// The surveyor would only lay the track again, so this sends it home.
pub fn undo() {
  @is_surveying = false
  @game.undo()
  forget_reading_from(@game.railway.opened)
  point_at(none)
}

// The surveyor lays a piece at once, and then another whenever the engine is this many places from
// having to stop, unless the clock is paused.
const surveyors_lead = 600

pub fn toggle_surveyor() {
  @is_surveying = not @is_surveying
  if @is_surveying { survey() }
}

fn survey() {
  if @game.railway.is_through() and @game.meeting is none { return }
  @is_draft_stale = true
  work = surveyor.lay_next_piece(edit @game, Random.below(1_000_000)) else {
    @is_surveying = false
    return toasts.show(
      "The surveyor can't find a way on from here. Undo a piece, and ask again.",
      kind: :warning,
    )
  }

  forget_reading_from(work.joint)
  if work.pieces_taken_up > 0 {
    lost = if work.pieces_taken_up == 1 { "piece" } else { "{work.pieces_taken_up} pieces" }
    toasts.show("The surveyor took up your last {lost}, to get rid of a meeting.", kind: :warning)
  }
}

// ## Watching

pub fn show_crossing(crossing: Crossing) {
  gaze.see_close_up(@game.spot_of_crossing(crossing))
  @tool = :look
  point_at(none)
  @chosen_crossing = crossing
}

pub fn toggle_ride() {
  if gaze.is_riding { return gaze.see_whole_valley() }
  gaze.ride()
  point_at(none)
}

// ## The side view

pub var shows_heights = false
var place_read: Size? = none
pub live reading = @place_read.map(place => @game.railway.reading_at(place))

pub fn toggle_heights() { (@shows_heights, @place_read) = (not @shows_heights, none) }

// Reads the laid place that's nearest to this one.
pub fn take_reading(place: Int) { @place_read = Size(place.clamp(0, @game.railway.opened - 1)) }

pub fn move_reading(places: Int) { take_reading((@place_read else 0) + places) }

// The plot runs to the end of any draft. The pointer may have just left the map and dropped one.
pub fn read_plot_at(share: F32) {
  refresh_draft()
  take_reading((share * F32(@game.railway.track.size() - 1)).round().to_int_clamped())
}

pub fn send_engine_to_reading() {
  was_whole = @game.has_been_whole()
  @game.send_engine(@place_read else return)
  gaze.put_rider_at(@game.spot_to_ride())
  announce_last_wagon(was_whole)
}

fn forget_reading_from(taken_up: Size) {
  if @place_read is some(place) and place >= taken_up { @place_read = none }
}
