import ./searching { first_bump }
import ./shapes { Way, legs, origin, square_loop }

const far_away = Point { x: 900_000, y: 0, z: 0 }

// Unless there's another exit, the far tunnel is at the last point.
fn built(points: [Point], wagons: Size, exit: Point? = none) -> Railway {
  var railway = Railway(origin, exit else points[points.size - 1], wagons)
  for point in points { expect railway.draft(point) }
  railway.open_draft()
  railway
}

test "the engine stops short of the wagon that was forecast, and stays there" {
  var railway = built(square_loop(0), 200)
  expect railway.first_meeting_with_any_draft() == Meeting { place: 96, wagon: 87 }
  railway.advance(1000)
  expect railway.engine == 95 and not railway.can_advance()
  expect railway.position_of(86) == Point { x: 3600, y: 0, z: 0 }
}

test "over a bridge, the whole train comes into view and leaves" {
  var railway = built(square_loop(6), 100)
  railway.advance(40)
  expect railway.census() == Census { waiting: 60, in_view: 40, gone: 0 }
  railway.advance(66)
  expect railway.census() == Census { waiting: 0, in_view: 100, gone: 0 }
  railway.advance(100)
  expect railway.census() == Census { waiting: 0, in_view: 1, gone: 99 } and not railway.has_left()
  railway.advance(100)
  expect railway.has_left() and railway.engine == 207
}

test "a draft is forecast, but the train keeps off it until it's opened" {
  var railway = Railway(origin, far_away, 200)
  for point in square_loop(0) { expect railway.draft(point) }
  railway.advance(10)
  expect railway.engine == 0 and railway.first_meeting_with_any_draft()?.wagon == 87

  railway.erase_draft(keep: 50)
  railway.open_draft()
  railway.advance(1000)
  expect railway.engine == 50 and railway.first_meeting_with_any_draft() is none
}

test "track that ends above the far tunnel isn't through" {
  var railway = Railway(origin, Point { x: 800, y: 0, z: 0 }, 5)
  for point in legs([(:east, 2)], rise: 1) { expect railway.draft(point) }
  railway.open_draft()
  expect not railway.is_through()
}

test "taking up track backs the train off it" {
  var railway = built(square_loop(6), 100)
  railway.advance(150)
  railway.take_up(20)
  expect railway.engine == 19 and not railway.is_through()
}

test "the forecast is where a blind driver would crash" (
  turns: List<(Bool, u8)>,
  rise: u8,
  wagons: u8,
) {
  var moves: List<(Way, Int)> = [(:east, 3)]
  for (is_right, length) in turns {
    way = Way.all[(Int(moves[moves.size - 1].0) + if is_right { 1 } else { 3 }) % 4]
    moves.push((way, Int(length) % 12))
  }

  points = legs(moves, Int(rise) % 17)
  railway = built(points, wagons, far_away)
  expect railway.first_meeting_with_any_draft()?.place == first_bump([origin] + points, wagons)
}
