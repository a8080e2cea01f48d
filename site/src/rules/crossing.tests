import ./shapes { legs, origin, square_loop }

fn crossings_of(points: [Point], from: Size = 0) -> List<Crossing> {
  var track = Track(origin, 50)
  for point in points { expect track.lay(point) }
  crossings_from(track, from)
}

test "a loop has one crossing, which is a bridge if there's headroom" {
  expect crossings_of(square_loop(0)) == [Crossing { first: 9, second: 98, gap: 0, is_flat: true }]
  expect crossings_of(square_loop(6))
    == [Crossing { first: 9, second: 98, gap: 534, is_flat: false }]
}

// A level road from (-2, 0) to (2, 0) at 10 m, and a square loop that climbs round to a second road
// from (0, -1) to (0, 3), which has these heights at its ends.
fn crossing_by_road(from: Int, to: Int) -> Crossing {
  var track = Track(Point { x: -200, y: 0, z: 1000 }, 50), end = Point { x: 200, y: 0, z: 1000 }
  expect track.lay(end)
  for (dx, dy) in [(400, 0), (0, -401), (-402, 0), (0, 400)] {
    for _ in 0..100 {
      end = Point { x: end.x + dx, y: end.y + dy, z: min(end.z + 16, from) }
      expect track.lay(end)
    }
  }

  expect end == Point { x: 0, y: -100, z: from } and track.lay(Point { x: 0, y: 300, z: to })
  [crossing] = crossings_from(track, 0)[..] else panic("There should be one.")
  crossing
}

test "a crossing's height is taken at the spot where its roads cross" {
  expect crossing_by_road(1504, 1488)
    == Crossing { first: 1, second: 402, gap: 500, is_flat: false }
  expect crossing_by_road(1492, 1508) == Crossing { first: 1, second: 402, gap: 496, is_flat: true }
}

test "only the crossings of the later track are listed" {
  expect crossings_of(square_loop(0), from: 98).size == 1
  expect crossings_of(square_loop(0), from: 99).is_empty()
}

test "track that comes close without crossing makes no crossing" {
  expect crossings_of(legs([(:east, 30), (:south, 20), (:west, 20), (:north, 21)])).is_empty()
}

test "a line across a zigzag crosses each of its three runs" {
  zigzag = legs([
    (:east, 20),
    (:south, 2),
    (:west, 20),
    (:south, 2),
    (:east, 20),
    (:south, 2),
    (:west, 8),
    (:north, 30),
  ])
  expect crossings_of(zigzag).map(crossing => crossing.first) == [63, 36, 11]
}

test "a short loop keeps its crossing occupied for one long spell" {
  crossing = Crossing { first: 10, second: 90, gap: 600, is_flat: false }
  expect crossing.occupancy(100, 0) == :due(10, 181)
  expect crossing.occupancy(100, 10) == :occupied(181)
  expect crossing.occupancy(100, 190) == :occupied(1)
  expect crossing.occupancy(100, 191) == :cleared
}

test "a loop that's longer than the train leaves its crossing free in between" {
  crossing = Crossing { first: 10, second: 90, gap: 0, is_flat: true }
  expect crossing.occupancy(50, 20) == :occupied(41)
  expect crossing.occupancy(50, 61) == :due(29, 51)
  expect crossing.occupancy(50, 141) == :cleared
}
