// Routes on the map, which have no heights yet. Whatever it's asked for, a route is made of steps
// that are a wagon long, and never turns too sharply.
import math { pi, tau }
import shading { Vec2, clamp, direction, modulo, sign }
import ../rules/point { Point }
import ../valley { centimeters, on_map }

// A step that's this long is still a legal one after it has been rounded to centimeters.
pub const step_meters: F32 = 4.015
pub const tightest_radius: F32 = 20

// The rings of a coil are just far enough apart for wagons to pass, and wind in as far as its eye.
pub const ring_spacing: F32 = 6.4
pub const eye_radius: F32 = 36

// No way across the valley takes more steps than this.
const longest_leg = 1500

// `end` is the last of the `spots`, or the start if there are none yet.
pub type Route { pub readonly spots: List<Point> = [], end: Point, heading: F32 }

pub fn Route.new(start: Point, heading: F32) -> Route { Route { end: start, heading } }

pub fn angle_of(way: Vec2) -> F32 { way.y.atan2(way.x) }

fn Route.position(self) -> Vec2 { on_map(@end) }
fn Route.distance_to(self, target: Vec2) -> F32 { (target - @position()).length() }
fn Route.bearing_of(self, target: Vec2) -> F32 { angle_of(target - @position()) }

// The shorter turn onto a heading, which is positive for a turn to the right.
fn Route.turn_onto(self, heading: F32) -> F32 { modulo(heading - @heading + pi, tau) - pi }

fn Route.step(edit self, wanted_heading: F32, radius: F32 = tightest_radius) {
  sharpest = step_meters / radius
  @heading = modulo(@heading + clamp(@turn_onto(wanted_heading), -sharpest, sharpest), tau)
  move = direction(@heading) * step_meters
  @end = Point { x: @end.x + centimeters(move.x), y: @end.y + centimeters(move.y), z: 0 }
  @spots.push(@end)
}

// Heads for a place until it's nearly there, which rounds off the corners of a stroke.
pub fn Route.pass(edit self, target: Vec2) {
  radius = clamp(@distance_to(target) / 6, tightest_radius, 60)
  for _ in 0..longest_leg {
    if @distance_to(target) <= 2 * tightest_radius { return }
    @step(@bearing_of(target), radius)
  }
}

// Goes all the way to a place, unless that's too near to turn toward.
pub fn Route.reach(edit self, target: Vec2) {
  @pass(target)
  for _ in 0..longest_leg {
    if @distance_to(target) < step_meters or @turn_onto(@bearing_of(target)).abs() > 1 { return }
    @step(@bearing_of(target))
  }
}

// Lines up with a tunnel that runs at the angle `inward`, and goes to its mouth. If it isn't lined
// up in time, it goes round and tries again.
pub fn Route.enter(edit self, mouth: Vec2, inward: F32) {
  for _ in 0..3 {
    @pass(mouth - direction(inward) * 150)
    for _ in 0..longest_leg {
      to_go = (mouth - @position()).dot(direction(inward))
      if to_go < step_meters { break }
      @step(@bearing_of(mouth - direction(inward) * max(to_go - 24, -8)))
    }

    if @distance_to(mouth) < 5 { return }
  }
}

// Goes to the circle of this radius, and winds inward from there.
pub fn Route.coil(edit self, center: Vec2, radius: F32) {
  side: F32 = if @turn_onto(@bearing_of(center)) < 0 { -1 } else { 1 }
  @join_circle(center, radius, side)

  var ring = min(@distance_to(center), radius + 2)
  while ring > eye_radius {
    sweep = step_meters / ring
    ring -= ring_spacing * sweep / tau
    @step(@bearing_of(center + direction(angle_of(@position() - center) + side * sweep) * ring))
  }
}

// `side` is 1 to keep the center on the right, and -1 to keep it on the left.
fn Route.join_circle(edit self, center: Vec2, radius: F32, side: F32) {
  for _ in 0..longest_leg {
    distance = @distance_to(center)

    // From outside it takes the tangent, and from inside it works its way out.
    away = if distance > radius {
      (radius / distance).asin()
    } else {
      pi / 2 + min((radius - distance) / 35, 1.2)
    }

    heading = @bearing_of(center) - side * away
    if (distance - radius).abs() < 1.5 and @turn_onto(heading).abs() < 0.1 { return }
    @step(heading)
  }
}

// About how many wagons a coil of this radius holds.
pub fn coil_capacity(radius: F32) -> F32 {
  pi * (radius * radius - eye_radius * eye_radius) / (ring_spacing * step_meters)
}
