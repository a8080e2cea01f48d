// Where a crossing's label and the meeting's label go.
import math { pi }
import shading { Vec2, clamp, direction, vec2 }
import ./camera { Camera }
import ./game { Game }
import ./picture/shapes { box }
import ./rules/crossing { Crossing }
import ./rules/railway { Meeting }
import ./valley { on_map }

// The label keeps this far from the middle of each thing that it mustn't hide. The meters clear a
// vehicle or a deck from close up, and the pixels clear the wagon's ring from far away.
const room_in_meters: F32 = 3
const room_in_pixels: F32 = 18

// From close up, track that's more places than this from the meeting is out of the label's reach.
const reach = 8

// A crossing's own label fits in a box that hangs from the crossing, or stands on it if there's no
// room below. It has a third line while its time is held.
fn crossing_label(crossing: Crossing, game: Game, camera: Camera) -> Room {
  size = vec2(300, if game.is_time_held(crossing) { 76 } else { 58 })
  at = camera.to_window(game.spot_of_crossing(crossing))
  drop = if at.y + size.y > camera.window.y { -size.y / 2 } else { size.y / 2 }
  Room { middle: kept_in_window(at + vec2(0, drop), size, at, camera.window), size }
}

// A label is pinned `at` a pixel, with this `share` of its width to the left of that.
pub data Pin { at: Vec2, share: F32, is_above: Bool }

// The label has the same share to the left as its box does, so it's inside the box at any width.
pub fn pin_label(crossing: Crossing, game: Game, camera: Camera) -> Pin {
  at = camera.to_window(game.spot_of_crossing(crossing))
  room = crossing_label(crossing, game, camera)
  Pin { at, share: 0.5 + (at.x - room.middle.x) / room.size.x, is_above: room.middle.y < at.y }
}

// The middle of a label of this size, in the window's pixels. It also keeps off the label of the
// crossing that's being `inspected`.
pub fn place_label(
  size: Vec2,
  meeting: Meeting,
  game: Game,
  camera: Camera,
  inspected: Crossing? = none,
) -> Vec2 {
  label = Label {
    size,
    sign: camera.to_window(spot_at(game, meeting.place)),
    crossing: inspected.map(crossing => crossing_label(crossing, game, camera)),
    camera,
  }

  var sights = sights_at(meeting, game)
  if camera.is_close_up() {
    sights += [0, meeting.wagon].filter_map(vehicle => game.spot_of(vehicle))

    // If there's room off both roads, it needn't dodge the engine and the wagon as they come up.
    roads = road_around(game, meeting.place) + road_around(game, meeting.place - meeting.wagon)
    if label.nearest_place(sights + roads, strides: 16) is some(middle) { return middle }
  }

  // Only a tiny window has no clear place at all.
  label.nearest_place(sights, strides: 56) else label.kept_in_window(label.sign)
}

// The stop sign, the places where the engine and the wagon will wait, and the crossing.
fn sights_at(meeting: Meeting, game: Game) -> List<Vec2> {
  (engine, wagon) = (meeting.place, meeting.place - meeting.wagon)
  crossings = game.crossings.filter(
    crossing => (crossing.second - engine).abs() <= reach
      and (crossing.first - wagon).abs() <= reach
  )
  places = [engine, engine - 1, max(wagon - 1, 0)]
    + crossings.flat_map(crossing => [crossing.second - 1, crossing.second])
  places.map(place => spot_at(game, place))
}

fn road_around(game: Game, place: Int) -> List<Vec2> {
  (first, end) = (max(place - reach, 0), min(place + reach + 1, game.railway.track.size()))
  List.filled_by(end - first, step => spot_at(game, first + step))
}

fn spot_at(game: Game, place: Int) -> Vec2 { on_map(game.railway.track.at(place)) }

// Its `size`, its stop `sign` and the inspected `crossing`'s label are in the window's pixels.
data Label { size: Vec2, sign: Vec2, crossing: Room?, camera: Camera }
data Room { middle: Vec2, size: Vec2 }

const turns_to_below = 8

// Above is best, so the label goes this many strides straight up before it starts to turn.
const head_start = 4

// Looks outward from the sign for a place that's clear of these spots on the map. Each turn away
// from straight up counts as a stride.
fn Label.nearest_place(self, sights: [Vec2], strides: Int) -> Vec2? {
  pixels = sights.map(at => @camera.to_window(at))
  room = max(room_in_meters / @camera.meters_per_pixel(), room_in_pixels)
  for cost in 0..strides {
    for turns in 0..=(cost - head_start).clamp(0, turns_to_below) {
      stride = if turns == 0 { cost } else { cost - head_start - turns }
      for side in [1, -1] {
        way = direction((F32(side * turns) / turns_to_below - 0.5) * pi)
        near_edge = @sign + way * (room + 1 + F32(stride) * room / 8)
        middle = @kept_in_window(near_edge + way.map(part => clamp(part * 1.5, -1, 1)) * @size / 2)
        is_clear = pixels.all(pixel => box(pixel - middle, @size / 2) >= room)
        if is_clear and not @overlaps_crossing_label(middle) { return middle }
      }
    }
  }

  none
}

fn Label.overlaps_crossing_label(self, middle: Vec2) -> Bool {
  crossing = @crossing else return false
  box(crossing.middle - middle, (crossing.size + @size) / 2) < 0
}

// The middle of a label of this size, which leaves the window only as the pixel that it's `about`
// does.
fn kept_in_window(middle: Vec2, size: Vec2, about: Vec2, window: Vec2) -> Vec2 {
  middle.max(about.min(Vec2.zero()) + size / 2).min(about.max(window) - size / 2)
}

fn Label.kept_in_window(self, middle: Vec2) -> Vec2 {
  kept_in_window(middle, @size, @sign, @camera.window)
}
