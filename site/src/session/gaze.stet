// The camera, and where it's going.
import shading { Vec2 }
import extra/gestures { Motion }
import ../camera { Camera }
import ./pace

// The camera stays where the player put it, rides with the train, or glides to a place.
type Course = free | riding | gliding(center: Vec2, zoom: F32)

pub var camera = Camera {}
var course = Course.free
pub live is_riding = @course == :riding

pub fn fit_window(window: Vec2) {
  if @camera.window != window { @camera.window = window }
}

pub fn move_camera(motion: Motion) {
  @course = :free
  @camera.follow(motion)
}

pub fn see_whole_valley() {
  if @is_riding and pace.current == :slow { pace.choose(:brisk) }
  @course = :gliding(Vec2.zero(), 1)
}

pub fn see_close_up(at: Vec2) { @course = :gliding(at, @camera.close_up()) }

pub fn ride() {
  @course = :riding
  pace.choose(:slow)
}

// A glide alone would fall behind a fast train, so a rider is also moved as far as the train has.
pub fn carry_rider(by: Vec2) {
  if @is_riding { @camera.center += by }
}

pub fn put_rider_at(seat: Vec2) {
  if @is_riding { @camera.center = seat }
}

// Goes on along the course for a frame. `seat` is where a rider would be.
pub fn steer(seconds: F32, seat: Vec2) {
  match @course {
    :free => {}
    :gliding(center, zoom) => @camera.glide(center, zoom, seconds)
    :riding => @camera.glide(seat, @camera.close_up(), seconds)
  }
}
