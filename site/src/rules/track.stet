// The track, which is one unbroken line, and the forecast of where the engine would meet its train.
//
// Vehicles are numbered from the engine, which is 0. They stand one to a place, so when the engine
// is at place `p`, wagon `n` is at place `p - n`.
import ./atlas { Atlas }
import ./point { Point, collide, distance_squared, is_step }

// Whether a wagon would be in the way of the engine at `place`. The first wagon is coupled to the
// engine, so it never counts.
pub spec fn is_in_the_way(points: [Point], wagons: Int, place: Int, wagon: Int) -> Bool {
  2 <= wagon <= wagons
    and wagon <= place < points.size
    and collide(points[place - wagon], points[place])
}

// A forecast is none if no wagon would be in the way. Otherwise it names the nearest that would.
pub spec fn is_right(points: [Point], wagons: Int, place: Int, forecast: Size?) -> Bool {
  match forecast {
    none => every wagon in 2..=place { not is_in_the_way(points, wagons, place, wagon) }
    some(named) => is_in_the_way(points, wagons, place, named) and every wagon in 2..=place {
      if is_in_the_way(points, wagons, place, wagon) {
        distance_squared(points[place - named], points[place])
          <= distance_squared(points[place - wagon], points[place])
      }
    }
  }
}

// `wagons` is the length of the train that the forecasts are for.
pub type Track {
  pub readonly wagons: Size,
  pub readonly atlas: Atlas,
  pub readonly forecasts: List<Size?>,
}
  claim @forecasts.size == @atlas.points.size > 0
  // Each step is a wagon long, and keeps to the slope limit.
  claim every place in 1..@atlas.points.size {
    is_step(@atlas.points[place - 1], @atlas.points[place])
  }
  claim every place in 0..@atlas.points.size {
    is_right(@atlas.points, @wagons, place, @forecasts[place])
  }

pub fn Track.new(start: Point, wagons: Size) -> Track {
  claim result.atlas.points == [start] and result.wagons == wagons

  var atlas = Atlas()
  atlas.push(start)
  Track { wagons, atlas, forecasts: [none] }
}

pub fn Track.size(self) -> Size { @atlas.points.size }
pub fn Track.at(self, place: Int) -> Point { @atlas.points[place] }

// Whether two tracks are for the same train, and have the same first `size` places.
pub spec fn Track.starts_like(self, other: Track, size: Int) -> Bool {
  @wagons == other.wagons and size <= @size() and size <= other.size() and every place in 0..size {
    @at(place) == other.at(place) and @forecasts[place] == other.forecasts[place]
  }
}

// Adds a point at the end. Returns false if that would be too steep, or the wrong distance away.
pub fn Track.lay(edit self, point: Point) -> Bool {
  claim result == is_step(old @at(@size() - 1), point)
  claim @atlas.points == if result { old @atlas.points + [point] } else { old @atlas.points }
  claim @wagons == old @wagons

  if not is_step(@at(@size() - 1), point) { return false }
  @atlas.push(point)
  @forecasts.push(wagon_in_the_way(@atlas, @wagons, @atlas.points.size - 1))
  true
}

// Takes up the end of the track, so that at most `size` points are left.
pub fn Track.take_up(edit self, size: Size) {
  require size > 0
  claim @atlas.points == (old @atlas.points)[..min(size, old @size())]
  claim @wagons == old @wagons

  @atlas.truncate(size)
  @forecasts.truncate(size)
}

fn wagon_in_the_way(atlas: Atlas, wagons: Size, place: Size) -> Size? {
  require place < atlas.points.size
  claim is_right(atlas.points, wagons, place, result)

  engine = atlas.points[place]
  nearest = try atlas.places_close_to(engine)
    .filter(other => 2 <= place - other <= wagons and collide(atlas.points[other], engine))
    .min_by(other => distance_squared(atlas.points[other], engine))
  place - nearest
}
