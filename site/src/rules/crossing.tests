import ./shapes { legs, origin, square_loop }

fn crossings_of(points: [Point], from: Size = 0) -> List<Crossing> {
  var track = Track(origin, 50)
  for point in points { expect track.lay(point) }
  crossings_from(track, from)
}

test "a loop has one crossing, which is a bridge if there's headroom" {
  expect crossings_of(square_loop(0)) == [Crossing { first: 9, second: 98, gap: 0, is_flat: true }]
  expect crossings_of(square_loop(6))
    == [Crossing { first: 9, second: 98, gap: 534, is_flat: false }]
}

test "only the crossings of the later track are listed" {
  expect crossings_of(square_loop(0), from: 98).size == 1
  expect crossings_of(square_loop(0), from: 99).is_empty()
}

test "track that comes close without crossing makes no crossing" {
  expect crossings_of(legs([(:east, 30), (:south, 20), (:west, 20), (:north, 21)])).is_empty()
}

test "a line across a zigzag crosses each of its three runs" {
  zigzag = legs([
    (:east, 20),
    (:south, 2),
    (:west, 20),
    (:south, 2),
    (:east, 20),
    (:south, 2),
    (:west, 8),
    (:north, 30),
  ])
  expect crossings_of(zigzag).map(crossing => crossing.first) == [63, 36, 11]
}

test "a short loop keeps its crossing occupied for one long spell" {
  crossing = Crossing { first: 10, second: 90, gap: 600, is_flat: false }
  expect crossing.occupancy(100, 0) == :due(10, 181)
  expect crossing.occupancy(100, 10) == :occupied(181)
  expect crossing.occupancy(100, 190) == :occupied(1)
  expect crossing.occupancy(100, 191) == :cleared
}

test "a loop that's longer than the train leaves its crossing free in between" {
  crossing = Crossing { first: 10, second: 90, gap: 0, is_flat: true }
  expect crossing.occupancy(50, 20) == :occupied(41)
  expect crossing.occupancy(50, 61) == :due(29, 51)
  expect crossing.occupancy(50, 141) == :cleared
}
