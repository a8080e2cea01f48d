// Slow searches for meetings and crossings, which try every place against every earlier one. They
// share nothing with the real ones.
import ./point { Point }

// This drives a train blindly, one place at a time, and looks at every wagon for the first bump.
pub fn first_bump(points: [Point], wagons: Int) -> Int? {
  for engine in 0..points.size {
    for wagon in 2..=min(wagons, engine) {
      (a, b) = (points[engine], points[engine - wagon])
      if F64(a.x - b.x).hypot(F64(a.y - b.y)) < 600.0 and (a.z - b.z).abs() < 500 { return engine }
    }
  }

  none
}

// The places at which each crossing's two steps end, in the order of the later one.
pub fn slow_search(points: [Point]) -> List<(Int, Int)> {
  var found = List<(Int, Int)>()
  for second in 1..points.size {
    for first in 1..second - 1 {
      (b, d) = (points[first], points[second])
      if (b.x - d.x).abs() > 1000 or (b.y - d.y).abs() > 1000 { continue }
      if share_a_spot(points[first - 1], b, points[second - 1], d) { found.push((first, second)) }
    }
  }

  found
}

// Solves for the share of each step that comes before the spot, with the later one moved by a hair.
fn share_a_spot(a: Point, b: Point, c: Point, d: Point) -> Bool {
  (ux, uy, vx, vy) = (F64(b.x - a.x), F64(b.y - a.y), F64(d.x - c.x), F64(d.y - c.y))
  (wx, wy) = (F64(c.x - a.x) + 0.001, F64(c.y - a.y) + 0.000001)
  area = ux * vy - uy * vx
  area != 0.0 and 0.0 < (wx * vy - wy * vx) / area < 1.0 and 0.0 < (wx * uy - wy * ux) / area < 1.0
}
