type Nearby = Int where -1300 <= it <= 1300

test "it finds just what a search of every point finds" (spots: List<(Nearby, Nearby)>, pops: u8) {
  var atlas = Atlas()
  for (x, y) in spots { atlas.push(Point { x, y, z: 0 }) }
  for _ in 0..min(Int(pops) % 4, spots.size) { atlas.pop() }

  for (x, y) in spots {
    point = Point { x, y, z: 0 }
    var expected = List<Size>()
    for place, other in atlas.points {
      if are_close(other, point) { expected.push(place) }
    }

    expect atlas.places_close_to(point).sorted() == expected
  }
}
