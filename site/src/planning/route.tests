import shading { vec2 }
import ../rules/point { is_step }
import ../rules/track { Track }

const start = Point { x: 0, y: 0, z: 0 }

type Meters = Int where -900 <= it <= 900

fn place(x: Int, y: Int) -> Vec2 { vec2(F32(x), F32(y)) }

fn expect_smooth(route: Route) {
  points = [start] + route.spots
  for k in 1..points.size {
    expect is_step(points[k - 1], points[k])
    if k > 1 {
      expect (on_map(points[k]) - on_map(points[k - 2])).length() > 7.95
    }
  }
}

test "any stroke becomes smooth steps of the right length" (stroke: List<(Meters, Meters)>) {
  var route = Route(start, 0)
  for (x, y) in stroke[..min(stroke.size, 4)] { route.reach(place(x, y)) }
  expect_smooth(route)
}

test "a route gets to any place that isn't right beside it" (x: Meters, y: Meters) {
  var route = Route(start, 0)
  route.reach(place(x, y))
  if place(x, y).length() > 90 { expect route.distance_to(place(x, y)) < step_meters }
}

test "a route enters a tunnel head on, from anywhere" (x: Meters, y: Meters, heading: u8) {
  var route = Route(start, F32(heading))
  route.enter(place(x, y), 0)
  expect route.distance_to(place(x, y)) < 5 and route.turn_onto(0).abs() < 0.3
}

test "a coil's rings leave room for wagons to pass" {
  (center, radius) = (place(each(-400, 250), each(-300, 0, 90)), F32(each(60, 150)))
  var route = Route(start, 0), track = Track(start, 20_000)
  route.coil(center, radius)
  expect_smooth(route)
  for spot in route.spots { expect track.lay(spot) }

  expect track.forecasts.all(wagon => wagon is none)
  expect (route.distance_to(center) - eye_radius).abs() < 1
  expect 0 < F32(route.spots.size) - coil_capacity(radius) < 170
}
