// The page's state: the game, the view of it, and what the player has chosen.
import shading { Vec2 }
import widgets/toasts
import ./game { Game }
import ./planning/piece { AimHeight, Grade }
import ./rules/crossing { Crossing }
import ./session/gaze
import ./session/pace
import ./session/stroke
import ./session/toolbox
import ./surveyor
import ./tools { Tool }
import ./valley { Valley }

pub var game = Game.opening()
pub var valley_number = 0
pub var games_started = 0
pub var is_surveying = false

pub live inspected = stroke.inspected_in(@game)

// Called for each frame, with the seconds since the last one and the window's size.
pub fn tick(seconds: F64, window: Vec2) {
  // In a pause, no track is laid or taken up by itself.
  claim if old pace.is_paused { Game.lay_draft never called and Game.undo never called }

  gaze.fit_window(window)
  if @is_surveying and not pace.is_paused and @game.clear_track_ahead() < surveyors_lead {
    survey()
  }

  stroke.keep_under_pointer()
  if stroke.rest(seconds) { refresh_draft() }

  run_train(seconds * pace.current.speed)
  gaze.steer(F32(seconds), @game.spot_to_ride())
}

fn run_train(seconds: F64) {
  (was_whole, seat) = (@game.has_been_whole(), @game.spot_to_ride())
  @game.run(seconds)
  gaze.carry_rider(by: @game.spot_to_ride() - seat)
  announce_last_wagon(was_whole)
}

fn announce_last_wagon(was_whole: Bool) {
  if @game.has_been_whole() and not was_whole {
    toasts.show("There's the last wagon. The whole train is in view!", kind: :success)
  }
}

pub fn start(number: Int) {
  (@game, @valley_number) = (Game(Valley.numbered(number)), number)
  @games_started += 1
  (@is_surveying, @place_read) = (false, none)
  toolbox.set_aim_height(toolbox.height_of_far_tunnel(@game.valley))
  gaze.see_whole_valley()
  stroke.point_at(none)
}

pub fn run_again() { @game.run_again() }

// ## Building

fn refresh_draft() {
  stroke.refresh_draft(edit @game, toolbox.tool_in_hand, toolbox.grade)
}

// A draft that can't be laid stays, so that the player can read why.
pub fn lay_stroke() {
  refresh_draft()
  if @game.lay_draft() { stroke.finish() }
}

// The surveyor would only lay the track again, so this sends it home.
pub fn undo() {
  @is_surveying = false
  @game.undo()
  forget_reading_from(@game.railway.opened)
  stroke.point_at(none)
}

// The surveyor lays a piece at once, and then another whenever the engine is this many places from
// having to stop, unless the clock is paused.
const surveyors_lead = 600

pub fn toggle_surveyor() {
  @is_surveying = not @is_surveying
  if @is_surveying { survey() }
}

fn survey() {
  if @game.railway.is_through() and @game.meeting is none { return }
  stroke.ask_for_new_draft()
  work = surveyor.lay_next_piece(edit @game, Random.below(1_000_000)) else {
    @is_surveying = false
    return toasts.show(
      "The surveyor can't find a way on from here. Undo a piece, and ask again.",
      kind: :warning,
    )
  }

  forget_reading_from(work.joint)
  if work.pieces_taken_up > 0 {
    lost = if work.pieces_taken_up == 1 { "piece" } else { "{work.pieces_taken_up} pieces" }
    toasts.show("The surveyor took up your last {lost}, to get rid of a meeting.", kind: :warning)
  }
}

// ## Watching

pub fn show_crossing(crossing: Crossing) {
  gaze.see_close_up(@game.spot_of_crossing(crossing))
  toolbox.choose_tool(:look)
  stroke.choose_crossing(crossing)
}

pub fn toggle_ride() {
  if gaze.is_riding { return gaze.see_whole_valley() }
  gaze.ride()
  stroke.point_at(none)
}

// ## The side view

pub var shows_heights = false
var place_read: Size? = none
pub live reading = @place_read.map(place => @game.railway.reading_at(place))

pub fn toggle_heights() { (@shows_heights, @place_read) = (not @shows_heights, none) }

// Reads the laid place that's nearest to this one.
pub fn take_reading(place: Int) { @place_read = Size(place.clamp(0, @game.railway.opened - 1)) }

pub fn move_reading(places: Int) { take_reading((@place_read else 0) + places) }

// The plot runs to the end of any draft. The pointer may have just left the map and dropped one.
pub fn read_plot_at(share: F32) {
  refresh_draft()
  take_reading((share * F32(@game.railway.track.size() - 1)).round().to_int_clamped())
}

pub fn send_engine_to_reading() {
  was_whole = @game.has_been_whole()
  @game.send_engine(@place_read else return)
  gaze.put_rider_at(@game.spot_to_ride())
  announce_last_wagon(was_whole)
}

fn forget_reading_from(taken_up: Size) {
  if @place_read is some(place) and place >= taken_up { @place_read = none }
}
