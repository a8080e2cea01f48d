// A list of points that can quickly say which of them are close to a given one. A point's position
// in the list is called its place.
import ./point { Point, are_close, elbow_room }

// The map is cut into squares, and each square lists the places that are in it.
pub type Atlas { pub readonly points: List<Point> = [], squares: Map<Int, List<Size>> = Map() }
  claim every place in 0..@points.size { @lists(square_of(@points[place]), place) }

pub fn Atlas.new() -> Atlas { Atlas {} }

spec fn Atlas.lists(self, square: Int, place: Int) -> Bool {
  @squares.get(square) is some(places) and places.has(place)
}

// Squares are numbered in rows of this many, which is more than the map is wide.
const row_length = 4096

fn square_of(point: Point) -> Int {
  point.y.floor_div(elbow_room) * row_length + point.x.floor_div(elbow_room)
}

pub fn Atlas.push(edit self, point: Point) {
  claim @points == old @points + [point]

  @squares.get_or_insert(square_of(point), []).push(@points.size)
  @points.push(point)
}

pub fn Atlas.truncate(edit self, size: Size) {
  claim @points == (old @points)[..min(size, old @points.size)]

  while @points.size > size { @pop() }
}

fn Atlas.pop(edit self) {
  require @points.size > 0
  claim @points == (old @points)[..old @points.size - 1]

  last = @points.size - 1
  @squares.get_or_insert(square_of(@points[last]), []).retain(place => place != last)
  @points.truncate(last)
}

// A square is as wide as the room that a vehicle needs, so only the nine around a point can hold
// anything that's close to it.
pub fn Atlas.places_close_to(self, point: Point) -> List<Size> {
  claim every place in result { place < @points.size and are_close(@points[place], point) }
  claim every place in 0..@points.size {
    if are_close(@points[place], point) { result.has(place) }
  }

  middle = square_of(point)
  prove every place in 0..@points.size {
    if are_close(@points[place], point) { is_beside(square_of(@points[place]), middle) }
  } by {
    close_points_are_in_neighboring_squares(@points[place], point)
  }

  var found = List<Size>()
  for at, offset in neighbors {
    invariant every place in 0..@points.size {
      if are_close(@points[place], point)
          and neighbors[..at].has(square_of(@points[place]) - middle) {
        found.has(place)
      }
    }

    found.extend(@close_in(middle + offset, point))
  }

  found
}

const neighbors = [
  -row_length - 1,
  -row_length,
  -row_length + 1,
  -1,
  0,
  1,
  row_length - 1,
  row_length,
  row_length + 1,
]

spec fn is_beside(square: Int, middle: Int) -> Bool { neighbors.has(square - middle) }

proof fn close_points_are_in_neighboring_squares(a: Point, b: Point) {
  claim if are_close(a, b) { is_beside(square_of(a), square_of(b)) }
}

fn Atlas.close_in(self, square: Int, point: Point) -> List<Size> {
  claim every place in result { place < @points.size and are_close(@points[place], point) }
  claim every place in 0..@points.size {
    if square_of(@points[place]) == square and are_close(@points[place], point) {
      result.has(place)
    }
  }

  places = @squares.get(square) else return []
  places.filter(place => place < @points.size and are_close(@points[place], point))
}
