// Where a crossing's label and the meeting's label go.
import math { pi }
import shading { Vec2, clamp, direction, vec2 }
import ./camera { Camera }
import ./game { Game }
import ./picture/shapes { box }
import ./rules/crossing { Crossing }
import ./rules/railway { Meeting }
import ./valley { on_map }

// The box that a label takes up, in the window's pixels.
data Bounds { middle: Vec2, size: Vec2 }

// The box leaves the window only as far as the pixel that its label is `about` does.
fn Bounds.kept_in_window(self, about: Vec2, window: Vec2) -> Bounds {
  middle = @middle.max(about.min(Vec2.zero()) + @size / 2).min(about.max(window) - @size / 2)
  Bounds { middle, size: @size }
}

fn Bounds.distance_to(self, pixel: Vec2) -> F32 { box(pixel - @middle, @size / 2) }

fn Bounds.overlaps(self, other: Bounds) -> Bool {
  box(other.middle - @middle, (other.size + @size) / 2) < 0
}

// ## A crossing's label

// This label isn't measured. These pixels have to agree with `.pin.crossing` in site/style.css, and
// page_tests/crossing_label.tests checks that they do.
const gap_to_crossing: F32 = 16
const widest_label: F32 = 300
const height_of_two_lines: F32 = 42
const height_of_three_lines: F32 = 60

// A label is pinned `at` a pixel, with this `share` of its width to the left of that.
pub data Pin { at: Vec2, share: F32, is_above: Bool }

// The label has the same share to the left as its box does, so it's inside the box at any width.
pub fn pin_crossing_label(crossing: Crossing, game: Game, camera: Camera) -> Pin {
  at = camera.to_window(game.spot_of_crossing(crossing))
  Bounds { middle, size } = bounds_of_crossing_label(crossing, game, camera)
  Pin { at, share: 0.5 + (at.x - middle.x) / size.x, is_above: middle.y < at.y }
}

// The label and its gap fit in a box that hangs from the crossing, or stands on it if there's no
// room below. It has a third line while its time is held.
fn bounds_of_crossing_label(crossing: Crossing, game: Game, camera: Camera) -> Bounds {
  height = if game.is_time_held(crossing) { height_of_three_lines } else { height_of_two_lines }
  size = vec2(widest_label, gap_to_crossing + height)
  at = camera.to_window(game.spot_of_crossing(crossing))
  drop = if at.y + size.y > camera.window.y { -size.y / 2 } else { size.y / 2 }
  Bounds { middle: at + vec2(0, drop), size }.kept_in_window(at, camera.window)
}

// ## The meeting's label

// The label keeps this far from the middle of each thing that it mustn't hide. The meters clear a
// vehicle or a deck from close up, and the pixels clear the wagon's ring from far away.
const margin_in_meters: F32 = 3
const margin_in_pixels: F32 = 18

// From close up, track that's more places than this from the meeting is out of the label's reach.
const reach = 8

const turns_to_below = 8

// Above is best, so the label goes this many strides straight up before it starts to turn.
const head_start = 4

// Its `size` and its stop `sign` are in the window's pixels.
data MeetingLabel { size: Vec2, sign: Vec2, crossing_label: Bounds?, camera: Camera }

// The middle of a label of this size, in the window's pixels. It also keeps off the label of the
// crossing that's being `inspected`.
pub fn place_meeting_label(
  size: Vec2,
  meeting: Meeting,
  game: Game,
  camera: Camera,
  inspected: Crossing? = none,
) -> Vec2 {
  label = MeetingLabel {
    size,
    sign: camera.to_window(spot_at(game, meeting.place)),
    crossing_label: inspected.map(crossing => bounds_of_crossing_label(crossing, game, camera)),
    camera,
  }

  var sights = sights_at(meeting, game)
  if camera.is_close_up() {
    sights += [0, meeting.wagon].filter_map(vehicle => game.spot_of(vehicle))

    // If there's room off both roads, it needn't dodge the engine and the wagon as they come up.
    roads = road_around(game, meeting.place) + road_around(game, meeting.place - meeting.wagon)
    if label.nearest_place(sights + roads, strides: 16) is some(middle) { return middle }
  }

  // Only a tiny window has no clear place at all.
  label.nearest_place(sights, strides: 56) else label.bounds_near(label.sign).middle
}

// Looks outward from the sign for a place that's clear of these spots on the map. Each turn away
// from straight up counts as a stride.
fn MeetingLabel.nearest_place(self, sights: [Vec2], strides: Int) -> Vec2? {
  pixels = sights.map(at => @camera.to_window(at))
  margin = max(margin_in_meters / @camera.meters_per_pixel(), margin_in_pixels)
  for cost in 0..strides {
    for turns in 0..=(cost - head_start).clamp(0, turns_to_below) {
      stride = if turns == 0 { cost } else { cost - head_start - turns }
      for side in [1, -1] {
        way = direction((F32(side * turns) / turns_to_below - 0.5) * pi)
        near_edge = @sign + way * (margin + 1 + F32(stride) * margin / 8)
        bounds = @bounds_near(near_edge + way.map(part => clamp(part * 1.5, -1, 1)) * @size / 2)
        if @crossing_label is some(other) and bounds.overlaps(other) { continue }
        if pixels.all(pixel => bounds.distance_to(pixel) >= margin) { return bounds.middle }
      }
    }
  }

  none
}

// Where the label ends up, if it's put with its middle here.
fn MeetingLabel.bounds_near(self, middle: Vec2) -> Bounds {
  Bounds { middle, size: @size }.kept_in_window(@sign, @camera.window)
}

// The stop sign, the places where the engine and the wagon will wait, and the crossing.
fn sights_at(meeting: Meeting, game: Game) -> List<Vec2> {
  (engine, wagon) = (meeting.place, meeting.place - meeting.wagon)
  crossings = game.crossings.filter(
    crossing => (crossing.second - engine).abs() <= reach
      and (crossing.first - wagon).abs() <= reach
  )
  places = [engine, engine - 1, max(wagon - 1, 0)]
    + crossings.flat_map(crossing => [crossing.second - 1, crossing.second])
  places.map(place => spot_at(game, place))
}

fn road_around(game: Game, place: Int) -> List<Vec2> {
  (first, end) = (max(place - reach, 0), min(place + reach + 1, game.railway.track.size()))
  List.filled_by(end - first, step => spot_at(game, first + step))
}

fn spot_at(game: Game, place: Int) -> Vec2 { on_map(game.railway.track.at(place)) }
