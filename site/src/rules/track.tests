import ./shapes { Way, legs, origin, square_loop }

fn laid(points: [Point], wagons: Size) -> Track {
  var track = Track(origin, wagons)
  for point in points { expect track.lay(point) }
  track
}

test "a step that's too steep or the wrong length is refused" {
  var track = Track(origin, 10)
  expect not track.lay(Point { x: 400, y: 0, z: 17 })
  expect not track.lay(Point { x: 800, y: 0, z: 0 })
  expect track.lay(Point { x: 400, y: 0, z: 16 }) and track.size() == 2
}

test "on a flat crossing, the wagon in the way is as far back as the loop is long" {
  track = laid(square_loop(0), 200)
  expect track.forecasts[96..=98] == [some(87), some(88), some(89)]
  expect track.forecasts.count(wagon => wagon is not none) == 3
}

test "nothing is in the way once the tail has cleared the crossing" {
  expect laid(square_loop(0), 87).forecasts[96] == 87
  expect laid(square_loop(0), 86).forecasts.all(wagon => wagon is none)
}

test "a bridge needs five meters of headroom" {
  expect laid(square_loop(5), 200).forecasts[96] == 87
  expect laid(square_loop(6), 200).forecasts.all(wagon => wagon is none)
}

test "track that's taken up leaves no forecast behind" (ways: List<Way>, keep: u8) {
  points = legs(ways.map(way => (way, 2)))
  var relaid = laid(square_loop(0), 30)
  relaid.take_up(1)
  for point in points { expect relaid.lay(point) }
  relaid.take_up(Int(keep) + 1)
  expect relaid.forecasts == laid(points[..min(Int(keep), points.size)], 30).forecasts
}
