// The game that's being played, and whatever changes it or takes in several parts of the page's
// state. Each of those parts has a module in session/, and none of them can reach the game unless
// it's passed to them.
import shading { Vec2 }
import widgets/toasts
import ./game { Game }
import ./rules/crossing { Crossing }
import ./session/gaze
import ./session/pace
import ./session/readings
import ./session/stroke
import ./session/surveying
import ./session/toolbox
import ./valley { Valley }

pub var game = Game.opening()
pub var valley_number = 0
pub var games_started = 0

pub live inspected = stroke.inspected_in(@game)
pub live reading = readings.place.map(place => @game.railway.reading_at(place))

pub fn start(number: Int) {
  (@game, @valley_number) = (Game(Valley.numbered(number)), number)
  @games_started += 1
  surveying.turn_off()
  readings.forget_from(0)
  toolbox.set_aim_height(toolbox.height_of_far_tunnel(@game.valley))
  gaze.see_whole_valley()
  stroke.point_at(none)
}

// Called for each frame, with the seconds since the last one and the window's size.
pub fn tick(seconds: F64, window: Vec2) {
  // In a pause, no track is laid or taken up by itself.
  claim if old pace.is_paused { Game.lay_draft never called and Game.undo never called }

  gaze.fit_window(window)
  if not pace.is_paused { surveying.keep_ahead(edit @game) }
  stroke.keep_under_pointer()
  if stroke.rest(seconds) { refresh_draft() }

  run_train(seconds * pace.current.speed)
  gaze.steer(F32(seconds), @game.spot_to_ride())
}

// ## Building

fn refresh_draft() {
  stroke.refresh_draft(edit @game, toolbox.tool_in_hand, toolbox.grade)
}

// A draft that can't be laid stays, so that the player can read why.
pub fn lay_stroke() {
  refresh_draft()
  if @game.lay_draft() { stroke.finish() }
}

// The surveyor would only lay the track again, so this sends it home.
pub fn undo() {
  surveying.turn_off()
  @game.undo()
  readings.forget_from(@game.railway.opened)
  stroke.point_at(none)
}

pub fn toggle_surveyor() { surveying.toggle(edit @game) }

// ## Running

fn run_train(seconds: F64) {
  (was_whole, seat) = (@game.has_been_whole(), @game.spot_to_ride())
  @game.run(seconds)
  gaze.carry_rider(by: @game.spot_to_ride() - seat)
  announce_last_wagon(was_whole)
}

pub fn run_again() { @game.run_again() }

pub fn send_engine_to_reading() {
  was_whole = @game.has_been_whole()
  @game.send_engine(readings.place else return)
  gaze.put_rider_at(@game.spot_to_ride())
  announce_last_wagon(was_whole)
}

fn announce_last_wagon(was_whole: Bool) {
  if @game.has_been_whole() and not was_whole {
    toasts.show("There's the last wagon. The whole train is in view!", kind: :success)
  }
}

// ## Watching

pub fn show_crossing(crossing: Crossing) {
  gaze.see_close_up(@game.spot_of_crossing(crossing))
  toolbox.choose_tool(:look)
  stroke.choose_crossing(crossing)
}

pub fn toggle_ride() {
  if gaze.is_riding { return gaze.see_whole_valley() }
  gaze.ride()
  stroke.point_at(none)
}

// The plot runs to the end of any draft. The pointer may have just left the map and dropped one.
pub fn read_plot_at(share: F32) {
  refresh_draft()
  readings.read_nearest(
    (share * F32(@game.railway.track.size() - 1)).round().to_int_clamped(),
    @game,
  )
}
