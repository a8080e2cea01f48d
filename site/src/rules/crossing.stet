// Places where the track crosses itself, and how long the train occupies them. The train moves one
// place in each second of the valley's time, so a count of places is also a count of seconds.
import ./point { Point, collide, distance_squared, headroom, is_step }
import ./railway { Railway }
import ./track { Track }

part proofs/crossing

// The track passes here twice, on the steps that end at places `first` and `second`. `gap` is the
// difference in height at the very spot where they cross, rounded down to whole centimeters.
pub data Crossing { first: Size, second: Size, gap: Size, is_flat: Bool }

// The crossings whose second road is at place `from` or later.
pub fn crossings_from(track: Track, from: Size) -> List<Crossing> {
  claim every crossing in result { crossing.is_true_of(track) }

  var found = List<Crossing>()
  for second in max(from, 1)..track.size() {
    for first in earlier_steps_near(track, second) {
      (a, b) = (track.at(first - 1), track.at(first))
      (c, d) = (track.at(second - 1), track.at(second))
      if steps_cross(a, b, c, d) {
        gap = gap_between(a, b, c, d)
        is_flat = gap < headroom and not passes_last_wagon(track, first, second)
        found.push(Crossing { first, second, gap, is_flat })
      }
    }
  }

  found
}

// Whether the engine gets onto the second road while just the last wagon is still on the first. On
// a slope, those two can have their headroom though the roads cross at a little less. The train is
// then on both roads at once, so the crossing can't be called flat.
fn passes_last_wagon(track: Track, first: Size, second: Size) -> Bool {
  second - first == track.wagons and not has_meeting_on(track, second)
}

fn has_meeting_on(track: Track, step: Size) -> Bool {
  track.forecasts[step - 1] is not none or track.forecasts[step] is not none
}

spec fn Crossing.is_true_of(self, track: Track) -> Bool {
  points = track.atlas.points
  1 <= @first < @second - 1
    and @second < points.size
    and is_gap(@gap, points[@first - 1], points[@first], points[@second - 1], points[@second])
    and @is_flat
      == (@gap < 500 and (@second - @first != track.wagons or has_meeting_on(track, @second)))
}

// Whether the step from `a` to `b` and the one from `c` to `d` pass through the same spot on the
// map, and their heights there differ by `gap` and less than a centimeter more.
spec fn is_gap(gap: Int, a: Point, b: Point, c: Point, d: Point) -> Bool {
  any spot: Spot {
    spot.is_on_both(a, b, c, d)
      and gap * spot.parts <= spot.difference(a.z, b.z, c.z, d.z).abs() < (gap + 1) * spot.parts
  }
}

// With two steps each cut into equal `parts`, this is so many parts along the first and the second.
spec data Spot { parts: Int, first: Int, second: Int }

spec fn Spot.is_on_both(self, a: Point, b: Point, c: Point, d: Point) -> Bool {
  @parts > 0
    and 0 <= @first <= @parts
    and 0 <= @second <= @parts
    and @difference(a.x, b.x, c.x, d.x) == 0
    and @difference(a.y, b.y, c.y, d.y) == 0
}

// `parts` times the difference here between a number that goes evenly from `a` to `b` along the
// first step, and one that goes evenly from `c` to `d` along the second.
spec fn Spot.difference(self, a: Int, b: Int, c: Int, d: Int) -> Int {
  (a * (@parts - @first) + b * @first) - (c * (@parts - @second) + d * @second)
}

// If the engine has got onto a flat crossing's second road, the last wagon was past the first by
// then. So the train is never on both, and a train that has left took each one in that way.
pub proof fn a_flat_crossing_is_taken_only_after_the_tail(railway: Railway, from: Size) {
  claim every crossing in crossings_from(railway.track, from) {
    if crossing.is_flat and (railway.engine >= crossing.second or railway.has_left()) {
      railway.engine >= crossing.second and crossing.second - railway.wagons() > crossing.first
    }
  }

  prove every crossing in crossings_from(railway.track, from) {
    if crossing.is_flat and crossing.second - crossing.first < railway.wagons() {
      has_meeting_on(railway.track, crossing.second)
    }
  } by {
    short_flat_loop_has_a_meeting(railway.track, crossing)
  }
}

// If two steps cross, one end of the first is close to the middle of the second.
fn earlier_steps_near(track: Track, step: Size) -> List<Size> {
  claim every other in result { 1 <= other < step - 1 }

  (from, to) = (track.at(step - 1), track.at(step))
  middle = Point { x: (from.x + to.x) / 2, y: (from.y + to.y) / 2, z: to.z }
  var steps = List<Size>()
  for place in track.atlas.places_close_to(middle) {
    for other in place..=place + 1 {
      if 1 <= other < step - 1 and not steps.has(other) { steps.push(other) }
    }
  }

  steps
}

// A joint may be exactly on the other road, and two roads may share a stretch. To settle those, the
// later road is taken to be a hair further east than it is, and far less than that further south.
// It's moved the same way at every step, so a change of sides is never missed or counted as two.
fn steps_cross(a: Point, b: Point, c: Point, d: Point) -> Bool {
  straddles(a, b, c, d, hair_is_to_the_right(a, b))
    and straddles(c, d, a, b, not hair_is_to_the_right(c, d))
}

fn hair_is_to_the_right(from: Point, to: Point) -> Bool {
  if to.y == from.y { to.x > from.x } else { to.y < from.y }
}

// Whether two points are on opposite sides of a step's line. One that's on the line counts as being
// on the right if `ties_go_right`.
fn straddles(from: Point, to: Point, one: Point, other: Point, ties_go_right: Bool) -> Bool {
  least = if ties_go_right { 0 } else { 1 }
  (offset(from, to, one) >= least) != (offset(from, to, other) >= least)
}

// How far a point is to the right of a step's line, times the step's length.
fn offset(from: Point, to: Point, point: Point) -> Int {
  (to.x - from.x) * (point.y - from.y) - (to.y - from.y) * (point.x - from.x)
}

// Each step is cut in the ratio of its ends' offsets from the other. Nothing is rounded until the
// last, so a gap of just 5 m isn't taken for less.
fn gap_between(a: Point, b: Point, c: Point, d: Point) -> Size {
  proved require steps_cross(a, b, c, d)
  claim is_gap(result, a, b, c, d)

  (first, second) = (offset(c, d, a).abs(), offset(a, b, c).abs())
  parts = first + offset(c, d, b).abs()
  prove Spot { parts, first, second }.is_on_both(a, b, c, d)
  ((a.z - c.z) * parts + (b.z - a.z) * first - (d.z - c.z) * second).abs() / parts
}

// Whether some vehicle is on either road when the engine is at this place.
spec fn Crossing.is_occupied(self, wagons: Int, engine: Int) -> Bool {
  0 <= engine - @first <= wagons or 0 <= engine - @second <= wagons
}

// `due` is free for now, and will be occupied after `wait` seconds.
pub type Occupancy = due(wait: Int, seconds: Int) | occupied(seconds: Int) | cleared

// When the crossing is next occupied and for how long, if the train keeps moving.
pub fn Crossing.occupancy(self, wagons: Size, engine: Size) -> Occupancy {
  require @first < @second
  claim match result {
    :due(wait, seconds) => wait > 0
      and (every time in 0..wait { not @is_occupied(wagons, engine + time) })
      and @stays_occupied(wagons, engine + wait, seconds)
    :occupied(seconds) => @stays_occupied(wagons, engine, seconds)
    :cleared => every time: Size { not @is_occupied(wagons, engine + time) }
  }

  // If the engine comes round before the tail has passed, the two spells run together.
  train = wagons + 1
  is_one_spell = @second <= @first + train
  is_first_spell = is_one_spell or engine < @first + train
  start = if is_first_spell { @first } else { @second }
  end = (if is_one_spell { @second } else { start }) + train
  if engine < start { return :due(start - engine, end - start) }
  if engine < end { :occupied(end - engine) } else { :cleared }
}

spec fn Crossing.stays_occupied(self, wagons: Int, engine: Int, seconds: Int) -> Bool {
  seconds > 0
    and (every time in 0..seconds { @is_occupied(wagons, engine + time) })
    and not @is_occupied(wagons, engine + seconds)
}
