import math
import vectors { Vec3, vec3 }
import ./searching { slow_search }
import ./shapes { legs, origin, square_loop }

// The crossings whose second road is at place `from` or later, all found afresh.
pub fn crossings_from(track: Track, from: Size) -> List<Crossing> {
  crossings_within(track, from, track.size())
}

fn crossings_of(points: [Point], from: Size = 0) -> List<Crossing> {
  var track = Track(origin, 50)
  for point in points { expect track.lay(point) }
  crossings_from(track, from)
}

test "a loop has one crossing, which is a bridge if there's headroom" {
  expect crossings_of(square_loop(0)) == [Crossing { first: 9, second: 98, gap: 0, is_flat: true }]

  // The roads cross 8.6 and 97.4 steps along, so they're 88.8 rises apart.
  expect crossings_of(square_loop(6))
    == [Crossing { first: 9, second: 98, gap: 532, is_flat: false }]
}

// A level road from (-2, 0) to (2, 0) at 10 m, and a square loop that climbs round to a second road
// from (0, -1) to (0, 3), which has these heights at its ends.
fn crossing_by_road(from: Int, to: Int) -> Crossing {
  var track = Track(Point { x: -200, y: 0, z: 1000 }, 50), end = Point { x: 200, y: 0, z: 1000 }
  expect track.lay(end)
  for (dx, dy) in [(400, 0), (0, -401), (-402, 0), (0, 400)] {
    for _ in 0..100 {
      end = Point { x: end.x + dx, y: end.y + dy, z: min(end.z + 16, from) }
      expect track.lay(end)
    }
  }

  expect end == Point { x: 0, y: -100, z: from } and track.lay(Point { x: 0, y: 300, z: to })
  [crossing] = crossings_from(track, 0)[..] else panic("There should be one.")
  crossing
}

test "a crossing's height is taken at the spot where its roads cross" {
  expect crossing_by_road(1504, 1488)
    == Crossing { first: 1, second: 402, gap: 500, is_flat: false }
  expect crossing_by_road(1492, 1508) == Crossing { first: 1, second: 402, gap: 496, is_flat: true }
}

type Degrees = Int where 200 <= it <= 340
type Slope = Int where -16 <= it <= 16
type Leeway = Int where -2 <= it <= 2

// A line that turns through `degrees` and crosses itself. A few steps of `straight` halfway round
// shift the spot where it does. The steps that cross have these slopes, and their ends are `apart`.
data Teardrop { degrees: Degrees, straight: u8, slopes: (Slope, Slope), apart: Int }

fn Teardrop.level_points(self) -> List<Point> {
  var points: List<Point> = [origin], heading = 0.0
  turn = F64(@degrees) * math.pi / 180.0 / 60.0
  bends = [(110, 0.0), (20, turn), (Int(@straight) % 5, 0.0), (40, turn), (130, 0.0)]
  for (steps, bend) in bends {
    for _ in 0..steps {
      heading += bend
      last = points[points.size - 1]
      points.push(Point {
        x: last.x + (heading.cos() * 401.5).round().to_int_clamped(-403, 403),
        y: last.y + (heading.sin() * 401.5).round().to_int_clamped(-403, 403),
        z: 0,
      })
    }
  }

  points
}

// The train is `leeway` wagons longer than the loop.
fn Teardrop.railway(self, leeway: Leeway) -> Railway {
  var points = @level_points()
  [Crossing { first, second, .. }] =
    crossings_of(points[1..])[..] else panic("There should be one.")
  for place in 0..points.size {
    points[place].z = if place <= first {
      (place - first) * @slopes.0
    } else if place >= second - 1 {
      @apart + (place - second) * @slopes.1
    } else {
      (@apart - @slopes.1) * (place - first) / (second - 1 - first)
    }
  }

  var railway = Railway(points[0], points[points.size - 1], second - first + leeway)
  for point in points[1..] { expect railway.draft(point) }
  railway.open_draft()
  railway
}

// This slides along the first road until it's on the second's line, and measures there.
fn measured_gap(track: Track, crossing: Crossing) -> F64 {
  (a, b) = (track.at(crossing.first - 1), track.at(crossing.first))
  (c, d) = (track.at(crossing.second - 1), track.at(crossing.second))
  (start, way) = (exact(c).xy(), (exact(d) - exact(c)).xy())
  var near = exact(a), far = exact(b)
  for _ in 0..50 {
    middle = near.mix(far, 0.5)
    is_short = way.cross(near.xy() - start) * way.cross(middle.xy() - start) > 0.0
    if is_short { near = middle } else { far = middle }
  }

  (exact(c).mix(exact(d), (near.xy() - start).length() / way.length()).z - near.z).abs()
}

fn exact(point: Point) -> Vec3<F64> { vec3(F64(point.x), F64(point.y), F64(point.z)) }

type Apart = Int where 465 <= it <= 535

test "at any angle and slope, the gap is what's measured, and a flat crossing is never shared" (
  degrees: Degrees,
  straight: u8,
  slopes: (Slope, Slope),
  apart: Apart,
  is_under: Bool,
  leeway: Leeway,
) {
  teardrop = Teardrop { degrees, straight, slopes, apart: if is_under { -apart } else { apart } }
  var railway = teardrop.railway(leeway)
  [crossing] = crossings_from(railway.track, 0)[..] else panic("There should be one.")
  expect -0.000001 < measured_gap(railway.track, crossing) - F64(crossing.gap) < 0.999999

  railway.advance(crossing.second)
  is_shared = railway.engine == crossing.second
    and railway.position_of(crossing.second - crossing.first) is not none
  expect not (is_shared and crossing.is_flat)
}

test "the engine doesn't pass the last wagon on a crossing that's called flat" {
  teardrop = Teardrop { degrees: 256, straight: 0, slopes: (1, 1), apart: -500 }
  var railway = teardrop.railway(leeway: 0)
  [crossing] = crossings_from(railway.track, 0)[..] else panic("There should be one.")
  railway.advance(crossing.second)

  // They're 5 m apart in height, so there's no meeting, though the roads cross at a little less.
  expect railway.position_of(0) == railway.track.at(crossing.second)
  expect railway.position_of(railway.wagons()) == railway.track.at(crossing.first)
  expect crossing.gap == 499 and not crossing.is_flat

  // With one wagon fewer the tail has cleared it, and with one more there's a meeting.
  for leeway in [-1, 1] {
    other = teardrop.railway(Leeway(leeway))
    expect crossings_from(other.track, 0).map(one => one.is_flat) == [true]
    expect (other.first_meeting_with_any_draft() is none) == (leeway < 0)
  }
}

test "only the crossings of the later track are listed" {
  expect crossings_of(square_loop(0), from: 98).size == 1
  expect crossings_of(square_loop(0), from: 99).is_empty()
}

test "track that comes close without crossing makes no crossing" {
  expect crossings_of(legs([(:east, 30), (:south, 20), (:west, 20), (:north, 21)])).is_empty()
}

test "a line across a zigzag crosses each of its three runs" {
  zigzag = legs([
    (:east, 20),
    (:south, 2),
    (:west, 20),
    (:south, 2),
    (:east, 20),
    (:south, 2),
    (:west, 8),
    (:north, 30),
  ])
  expect crossings_of(zigzag).map(crossing => crossing.first) == [63, 36, 11]
}

// Steps of these kinds often meet at a joint, or run along each other.
const strides = [(400, 0), (320, 240), (240, 320), (0, 400), (-240, 320), (-320, 240)]

test "on a tangle, the crossings are just those of a slow search" (moves: [(u8, Bool); 40]) {
  var points: List<Point> = [origin]
  for (kind, is_back) in moves {
    ((dx, dy), way) = (strides[Int(kind) % strides.size], if is_back { -1 } else { 1 })
    last = points[points.size - 1]
    points.push(Point { x: last.x + dx * way, y: last.y + dy * way, z: 0 })
  }

  found = crossings_of(points[1..]).map(crossing => (Int(crossing.first), Int(crossing.second)))
  expect found.sorted() == slow_search(points).sorted()
}

type Drift = Int where -2 <= it <= 2

// Counts the crossings of two roads that run east together. `first` and `second` have the y of each
// of their joints. If `is_staggered`, the second's joints are 80 cm further east than the first's.
fn crossings_between(first: [Int], second: [Int], is_staggered: Bool) -> Int {
  var spots = List<(Int, Int)>()
  for step, y in [0, 0] + first + [0, 0] { spots.push((400 + 400 * step, y)) }
  first_end = spots.size

  // The track doubles back, to start the second road beside the first.
  for step in reverse 1..first_end { spots.push((400 * step, 0)) }
  if is_staggered { spots += [(640, 320), (880, 0)] } else { spots.push((800, 0)) }
  (x_before, second_start) = (spots[spots.size - 1].0, spots.size + 1)
  for step, y in second { spots.push((x_before + 400 + 400 * step, y)) }

  crossings_of(spots.map(((x, y)) => Point { x, y, z: 0 }))
    .count(crossing => crossing.first <= first_end and crossing.second > second_start)
}

test "a road that ends up on the other side of another has crossed it an odd number of times" (
  first: [Drift; 4],
  second: [Drift; 4],
  starts_north: Bool,
  ends_north: Bool,
  is_staggered: Bool,
) {
  (start, end) = (if starts_north { -9 } else { 9 }, if ends_north { -9 } else { 9 })
  count = crossings_between(
    [0] + first.map(y => Int(y)) + [0],
    [start] + second.map(y => Int(y)) + [end],
    is_staggered,
  )
  expect (count % 2 == 1) == (starts_north != ends_north)
}

test "two bends that cross at a joint of each aren't missed" {
  side = each(1, -1)
  expect crossings_between([-6 * side, 0, 12 * side], [-8 * side, 0, 14 * side], false) == 1

  // If both turn through due east there, the hair runs along them, and they cross back and forth.
  expect crossings_between([4 * side, 0, 2 * side], [2 * side, 0, 4 * side], false) == 3
}

test "roads that share a stretch, and part on the other side, make one crossing" {
  side = each(1, -1)
  expect crossings_between([0, 0, 0, 9 * side], [9 * side, 0, 0, 0], true) == 1
}

test "a short loop keeps its crossing occupied for one long spell" {
  crossing = Crossing { first: 10, second: 90, gap: 600, is_flat: false }
  expect crossing.occupancy(100, 0) == :due(10, 181)
  expect crossing.occupancy(100, 10) == :occupied(181)
  expect crossing.occupancy(100, 190) == :occupied(1)
  expect crossing.occupancy(100, 191) == :cleared
}

test "a loop that's longer than the train leaves its crossing free in between" {
  crossing = Crossing { first: 10, second: 90, gap: 0, is_flat: true }
  expect crossing.occupancy(50, 20) == :occupied(41)
  expect crossing.occupancy(50, 61) == :due(29, 51)
  expect crossing.occupancy(50, 141) == :cleared
}
