// Simple shapes of track for the rules' tests, whose crossings can be worked out by hand.
import ./point { Point }

pub table Way | dx: Int | dy: Int {
  east        | 400     | 0
  south       | 0       | 400
  west        | -400    | 0
  north       | 0       | -400
}

pub const origin = Point { x: 0, y: 0, z: 0 }

// The points after the origin of a track that goes so many steps each way, and rises by `rise` at
// each step. Between two legs at right angles, a corner of two more steps covers 560 cm each way.
pub fn legs(moves: [(Way, Int)], rise: Int = 0) -> List<Point> {
  var points: List<Point> = [origin]
  for leg, (way, steps) in moves {
    before = if leg == 0 { way } else { moves[leg - 1].0 }
    if before.dx * way.dx + before.dy * way.dy == 0 {
      for (a, b) in [(4, 3), (3, 4)] {
        add_step(
          edit points,
          (before.dx * a + way.dx * b) / 5,
          (before.dy * a + way.dy * b) / 5,
          rise,
        )
      }
    }

    for _ in 0..steps { add_step(edit points, way.dx, way.dy, rise) }
  }

  points[1..]
}

fn add_step(edit points: List<Point>, dx: Int, dy: Int, rise: Int) {
  last = points[points.size - 1]
  points.push(Point { x: last.x + dx, y: last.y + dy, z: last.z + rise })
}

// A loop that ends at place 106. It crosses itself at x = 3440, which is just before place 9, on
// its way from place 97 (y = 160) to place 98 (y = -240).
pub fn square_loop(rise: Int) -> List<Point> {
  legs([(:east, 30), (:south, 20), (:west, 20), (:north, 30)], rise)
}
