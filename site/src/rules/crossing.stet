// Places where the track crosses itself.
import ./point { Point, are_close, collide, distance_squared, headroom, is_step }
import ./railway { Meeting, Railway }
import ./track { Track }

part occupancy
part proofs/crossing
part proofs/finding

// The track passes here twice, on the steps that end at places `first` and `second`. `gap` is the
// difference in height at the very spot where they cross, rounded down to whole centimeters.
pub data Crossing { first: Size, second: Size, gap: Size, is_flat: Bool }

// Cut into equal `parts`, two steps cross so many parts along the first and the second.
pub data Cut { parts: Int, first: Int, second: Int }

// Where the center lines cross.
pub fn Crossing.cut(self, track: Track) -> Cut {
  spec points = track.atlas.points
  claim if @is_true_of(track) {
    result.is_on_both(points[@first - 1], points[@first], points[@second - 1], points[@second])
  }

  (a, b) = (track.at(@first - 1), track.at(@first))
  (c, d) = (track.at(@second - 1), track.at(@second))
  proof steps_cross_just_when_roads_do(a, b, c, d)
  cut_between(a, b, c, d)
}

spec fn Cut.is_on_both(self, a: Point, b: Point, c: Point, d: Point) -> Bool {
  Spot { parts: @parts, first: @first, second: @second }.is_on_both(a, b, c, d)
}

// The crossings whose second road is in `from..end`.
fn crossings_within(track: Track, from: Size, end: Size) -> List<Crossing> {
  proved require end <= track.size()
  claim are_the_crossings(result, track, from, end)

  var found = List<Crossing>()
  for second in max(from, 1)..end {
    invariant are_the_crossings(found, track, from, second)

    found.append(crossings_on(track, second))
  }

  found
}

// Brings the list up to date as far as `end`, after the track has changed from place `from` on.
pub fn refresh_crossings(edit crossings: List<Crossing>, track: Track, from: Size, end: Size) {
  proved require from <= end <= track.size()
  proved require any earlier: Track {
    track.starts_like(earlier, from)
      and any listed in from..=earlier.size() { are_the_crossings(crossings, earlier, 0, listed) }
  }

  claim are_the_crossings(crossings, track, 0, end)
  claim if from == end {
    crossings == (old crossings).filter(crossing => crossing.second < from)
  }

  crossings.retain(crossing => crossing.second < from)
  prove are_the_crossings(crossings, track, 0, from)
  crossings.append(crossings_within(track, from, end))
}

// The crossings whose second road is the step that ends at place `second`.
fn crossings_on(track: Track, second: Size) -> List<Crossing> {
  proved require 1 <= second < track.size()
  claim are_the_crossings(result, track, second, second + 1)

  var found = List<Crossing>()
  near = earlier_steps_near(track, second)
  for at, first in near {
    invariant every crossing in found {
      crossing.second == second and crossing.is_true_of(track) and near[..at].has(crossing.first)
    }

    invariant every other in near[..at] {
      if crosses_itself(track.atlas.points, other, second) {
        any crossing in found { crossing.first == other }
      }
    }

    if crossing_of(track, first, second) is some(crossing) { found.push(crossing) }
  }

  found
}

fn crossing_of(track: Track, first: Size, second: Size) -> Crossing? {
  proved require 1 <= first < second - 1 and second < track.size()
  claim (result is not none) == crosses_itself(track.atlas.points, first, second)
  claim if result is some(crossing) {
    crossing.first == first and crossing.second == second and crossing.is_true_of(track)
  }

  (a, b) = (track.at(first - 1), track.at(first))
  (c, d) = (track.at(second - 1), track.at(second))
  proof steps_cross_just_when_roads_do(a, b, c, d)
  if not steps_cross(a, b, c, d) { return none }
  gap = gap_between(a, b, c, d)
  is_flat = gap < headroom and not passes_last_wagon(track, first, second)
  Crossing { first, second, gap, is_flat }
}

// Whether the list has every crossing whose second road is in `from..end`, and nothing else. Each
// is there once, in the order that they were built.
pub spec fn are_the_crossings(crossings: [Crossing], track: Track, from: Int, end: Int) -> Bool {
  (every crossing in crossings { from <= crossing.second < end and crossing.is_true_of(track) })
    and (every second in from..end {
      every first in 1..second - 1 {
        if crosses_itself(track.atlas.points, first, second) {
          any crossing in crossings { crossing.first == first and crossing.second == second }
        }
      }
    })
    and every later in 0..crossings.size {
      every earlier in 0..later { crossings[earlier].may_precede(crossings[later]) }
    }
}

spec fn Crossing.may_precede(self, other: Crossing) -> Bool {
  @second < other.second or (@second == other.second and @first != other.first)
}

// Whether the steps that end at these two places cross.
spec fn crosses_itself(points: [Point], first: Int, second: Int) -> Bool {
  1 <= first < second - 1
    and second < points.size
    and roads_cross(points[first - 1], points[first], points[second - 1], points[second])
}

// Whether two steps share a spot on the map, once the later one has been moved by a hair.
spec fn roads_cross(a: Point, b: Point, c: Point, d: Point) -> Bool {
  opaque

  any spot: Spot { spot.is_on_both_once_moved(a, b, c, d) }
}

// The hair is a thousandth of a centimeter to the east, and a millionth to the south.
spec fn Spot.is_on_both_once_moved(self, a: Point, b: Point, c: Point, d: Point) -> Bool {
  @parts > 0
    and 0 <= @first <= @parts
    and 0 <= @second <= @parts
    and @difference(a.x, b.x, c.x, d.x) * 1000 == @parts
    and @difference(a.y, b.y, c.y, d.y) * 1_000_000 == @parts
}

// Whether the engine gets onto the second road while just the last wagon is still on the first. On
// a slope, those two can have their headroom though the roads cross at a little less. The train is
// then on both roads at once, so the crossing can't be called flat.
fn passes_last_wagon(track: Track, first: Size, second: Size) -> Bool {
  second - first == track.wagons and not has_meeting_on(track, second)
}

fn has_meeting_on(track: Track, step: Size) -> Bool {
  track.forecasts[step - 1] is not none or track.forecasts[step] is not none
}

spec fn Crossing.is_true_of(self, track: Track) -> Bool {
  points = track.atlas.points
  is_exception = @second - @first == track.wagons
    and 1 <= @second < points.size
    and track.forecasts[@second - 1] is none
    and track.forecasts[@second] is none
  crosses_itself(points, @first, @second)
    and is_gap(@gap, points[@first - 1], points[@first], points[@second - 1], points[@second])
    and @is_flat == (@gap < 500 and not is_exception)
}

// Whether the step from `a` to `b` and the one from `c` to `d` pass through the same spot on the
// map, and their heights there differ by `gap` and less than a centimeter more.
spec fn is_gap(gap: Int, a: Point, b: Point, c: Point, d: Point) -> Bool {
  any spot: Spot {
    spot.is_on_both(a, b, c, d)
      and gap * spot.parts <= spot.difference(a.z, b.z, c.z, d.z).abs() < (gap + 1) * spot.parts
  }
}

// With two steps each cut into equal `parts`, this is so many parts along the first and the second.
spec data Spot { parts: Int, first: Int, second: Int }

spec fn Spot.is_on_both(self, a: Point, b: Point, c: Point, d: Point) -> Bool {
  @parts > 0
    and 0 <= @first <= @parts
    and 0 <= @second <= @parts
    and @difference(a.x, b.x, c.x, d.x) == 0
    and @difference(a.y, b.y, c.y, d.y) == 0
}

// `parts` times the difference here between a number that goes evenly from `a` to `b` along the
// first step, and one that goes evenly from `c` to `d` along the second.
spec fn Spot.difference(self, a: Int, b: Int, c: Int, d: Int) -> Int {
  (a * (@parts - @first) + b * @first) - (c * (@parts - @second) + d * @second)
}

// Whatever the hair does, two steps that plainly cut across each other are always listed. A game
// claims `are_the_crossings` of its own list, so this is true of that.
pub proof fn no_plain_crossing_is_missed(
  listed: [Crossing],
  track: Track,
  end: Size,
  first: Size,
  second: Size,
  spot: Spot,
) {
  require are_the_crossings(listed, track, 0, end)
  require 1 <= first < second - 1 and second < end <= track.size()

  spec (a, b) = (track.at(first - 1), track.at(first))
  spec (c, d) = (track.at(second - 1), track.at(second))

  require spot.is_on_both(a, b, c, d)
    and 0 < spot.first < spot.parts
    and 0 < spot.second < spot.parts
  require (b.x - a.x) * (d.y - c.y) != (b.y - a.y) * (d.x - c.x)

  claim any crossing in listed { crossing.first == first and crossing.second == second }

  plain_crossing_is_seen(spot, a, b, c, d)
  steps_cross_just_when_roads_do(a, b, c, d)
}

// If the engine has got onto a flat crossing's second road, the last wagon was past the first by
// then. So the train is never on both, and a train that has left took each one in that way.
pub proof fn a_flat_crossing_is_taken_only_after_the_tail(railway: Railway, crossing: Crossing) {
  require crossing.is_true_of(railway.track)
  claim if crossing.is_flat and (railway.engine >= crossing.second or railway.has_left()) {
    railway.engine >= crossing.second and crossing.second - railway.wagons() > crossing.first
  }

  if crossing.is_flat and crossing.second - crossing.first < railway.wagons() {
    short_flat_loop_has_a_meeting(railway.track, crossing)
  }
}

// If two steps cross, one end of the first is close to the middle of the second.
fn earlier_steps_near(track: Track, step: Size) -> List<Size> {
  proved require 1 <= step < track.size()
  claim every other in result { 1 <= other < step - 1 }
  claim result.all_distinct(other => other)
  claim every other in 1..step - 1 {
    if crosses_itself(track.atlas.points, other, step) { result.has(other) }
  }

  (from, to) = (track.at(step - 1), track.at(step))
  middle = Point { x: (from.x + to.x) / 2, y: (from.y + to.y) / 2, z: to.z }
  close = track.atlas.places_close_to(middle)
  prove every other in 1..step - 1 {
    if crosses_itself(track.atlas.points, other, step) { close.has(other - 1) or close.has(other) }
  } by {
    an_end_is_near_the_middle(track.at(other - 1), track.at(other), from, to, middle)
  }

  var steps = List<Size>()
  for at, place in close {
    invariant every other in 1..step - 1 {
      if close[..at].has(other - 1) or close[..at].has(other) { steps.has(other) }
    }

    if 1 <= place < step - 1 and not steps.has(place) { steps.push(place) }
    if place + 1 < step - 1 and not steps.has(place + 1) { steps.push(place + 1) }
  }

  steps
}

// A joint may be exactly on the other road, and two roads may share a stretch. To settle those, the
// later road is taken to be a hair further east than it is, and far less than that further south.
// It's moved the same way at every step, so a change of sides is never missed or counted as two.
fn steps_cross(a: Point, b: Point, c: Point, d: Point) -> Bool {
  straddles(a, b, c, d, hair_is_to_the_right(a, b))
    and straddles(c, d, a, b, not hair_is_to_the_right(c, d))
}

fn hair_is_to_the_right(from: Point, to: Point) -> Bool {
  if to.y == from.y { to.x > from.x } else { to.y < from.y }
}

// Whether two points are on opposite sides of a step's line. One that's on the line counts as being
// on the right if `ties_go_right`.
fn straddles(from: Point, to: Point, one: Point, other: Point, ties_go_right: Bool) -> Bool {
  least = if ties_go_right { 0 } else { 1 }
  (offset(from, to, one) >= least) != (offset(from, to, other) >= least)
}

// How far a point is to the right of a step's line, times the step's length.
fn offset(from: Point, to: Point, point: Point) -> Int {
  (to.x - from.x) * (point.y - from.y) - (to.y - from.y) * (point.x - from.x)
}

// Each step is cut in the ratio of its ends' offsets from the other.
fn cut_between(a: Point, b: Point, c: Point, d: Point) -> Cut {
  claim if steps_cross(a, b, c, d) { result.is_on_both(a, b, c, d) }

  (first, second) = (offset(c, d, a).abs(), offset(a, b, c).abs())
  Cut { parts: first + offset(c, d, b).abs(), first, second }
}

// Nothing is rounded until the last, so a gap of just 5 m isn't taken for less.
fn gap_between(a: Point, b: Point, c: Point, d: Point) -> Size {
  proved require steps_cross(a, b, c, d)
  claim is_gap(result, a, b, c, d)

  Cut { parts, first, second } = cut_between(a, b, c, d)
  ((a.z - c.z) * parts + (b.z - a.z) * first - (d.z - c.z) * second).abs() / parts
}
