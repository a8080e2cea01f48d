// Points on the track, in whole centimeters, and what it means for two of them to be in each
// other's way.

// The track has a point for each wagon's length. A step can't be exact in whole centimeters, so it
// may be a little longer.
pub const wagon_length = 400
pub const longest_step = 403

// The track gains or loses at most 1 in 25.
pub const run_per_rise = 25
pub const steepest_rise = wagon_length / run_per_rise

// Two vehicles need this much room between their centers, unless one is `headroom` above the other.
pub const elbow_room = 600
pub const headroom = 500

// Ten kilometers each way is far beyond the mountains.
pub const farthest = 1_000_000
pub type Centimeters = Int where -farthest <= it <= farthest

// x runs east, y runs south and z is the height.
pub data Point { x: Centimeters, y: Centimeters, z: Centimeters }

// The square of the distance on the map, which leaves out height.
pub fn distance_squared(a: Point, b: Point) -> Int {
  (a.x - b.x) * (a.x - b.x) + (a.y - b.y) * (a.y - b.y)
}

pub fn are_close(a: Point, b: Point) -> Bool {
  claim if result {
    (a.x - b.x).abs() < elbow_room and (a.y - b.y).abs() < elbow_room
  }

  distance_squared(a, b) < elbow_room * elbow_room
}

pub fn are_level(a: Point, b: Point) -> Bool { (a.z - b.z).abs() < headroom }

// Whether vehicles at these two points would be in each other's way.
pub fn collide(a: Point, b: Point) -> Bool {
  claim result == (distance_squared(a, b) < 600 * 600 and -500 < a.z - b.z < 500)

  are_close(a, b) and are_level(a, b)
}

// Whether the track may run from one point straight to the other.
pub fn is_step(from: Point, to: Point) -> Bool {
  wagon_length * wagon_length <= distance_squared(from, to) <= longest_step * longest_step
    and (to.z - from.z).abs() <= steepest_rise
}

expect is_step(Point { x: 0, y: 0, z: 0 }, Point { x: 240, y: -320, z: -16 })
expect not is_step(Point { x: 0, y: 0, z: 0 }, Point { x: 400, y: 0, z: 17 })
expect not is_step(Point { x: 0, y: 0, z: 0 }, Point { x: 399, y: 0, z: 0 })
expect not is_step(Point { x: 0, y: 0, z: 0 }, Point { x: 404, y: 0, z: 0 })
