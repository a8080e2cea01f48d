// What the meeting's label has to leave in sight, for the tests of where it goes.
import shading { Vec2, vec2 }
import ../camera { Camera }
import ../game { Game }
import ../valley { on_map }

// A box in the window, by its top left corner.
pub data Area { at: Vec2, size: Vec2 }

pub fn Area.distance_to(self, pixel: Vec2) -> F32 {
  (pixel - pixel.max(@at).min(@at + @size)).length()
}

pub fn Area.overlaps(self, other: Area) -> Bool {
  shared = (@at + @size).min(other.at + other.size) - @at.max(other.at)
  shared.x > 0 and shared.y > 0
}

pub fn Area.is_inside(self, window: Vec2) -> Bool {
  @at.x >= 0 and @at.y >= 0 and @at.x + @size.x <= window.x and @at.y + @size.y <= window.y
}

// The view that Ride settles on.
pub fn riding_camera(game: Game, window: Vec2) -> Camera {
  Camera { center: game.spot_to_ride(), zoom: Camera { window }.close_up(), window }
}

pub fn stop_sign(game: Game, camera: Camera) -> Vec2 {
  meeting = game.meeting else panic("There should be a meeting.")
  camera.to_window(on_map(game.railway.track.at(meeting.place)))
}

// The names of the things that a label covers any part of. A vehicle's corners are 2.2 m from its
// middle, and the ring and the sign are 15.5 and 10.5 pixels in radius with their outlines.
pub fn covered_by(label: Area, game: Game, camera: Camera) -> List<Text> {
  meeting = game.meeting else panic("There should be a meeting.")
  var covered = List<Text>()
  if label.distance_to(stop_sign(game, camera)) < 10.5 { covered.push("the stop sign") }

  vehicle = 2.2 / camera.meters_per_pixel()
  if game.spot_of(0) is some(at) and label.distance_to(camera.to_window(at)) < vehicle {
    covered.push("the engine")
  }

  if game.spot_of(meeting.wagon) is some(at)
      and label.distance_to(camera.to_window(at)) < max(vehicle, 15.5) {
    covered.push("the wagon")
  }

  // The roads cross somewhere along the second one's step, whose deck is 2.2 m to each side.
  for crossing in game.crossings.filter(crossing => crossing.is_flat) {
    from = camera.to_window(on_map(game.railway.track.at(crossing.second - 1)))
    to = camera.to_window(on_map(game.railway.track.at(crossing.second)))
    if [0, 1, 2, 3, 4].any(k => label.distance_to(from.mix(to, F32(k) / 4)) < vehicle) {
      covered.push("the crossing")
    }
  }

  covered
}
