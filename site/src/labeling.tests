import ./planning/piece { Piece }
import ./test_helpers/sights { Area, covered_by, riding_camera, stop_sign }
import ./valley { Valley }
import ./test_helpers/building { lay }

type Heading = Int where 0 <= it < 360
type Angle = Int where 10 <= it <= 170

table Screen | width: F32 | height: F32 {
  laptop     | 950        | 600
  phone      | 390        | 800
  narrow     | 320        | 570
  desktop    | 1920       | 1080
}

// The draft of a flat loop that comes back on this heading, and crosses its own wagons at this
// angle.
fn draft_with_meeting(heading: Int, angle: Int) -> Game {
  middle = vec2(100, 0)
  (engine, wagons) =
    (direction(F32(heading) * pi / 180), direction(F32(heading + angle) * pi / 180))
  var game = Game(Valley.numbered(0))
  lay(edit game, Piece { shape: :line([middle - wagons * 250]), grade: :climb })

  through = [wagons * -150, wagons * 200, (wagons - engine) * 170, engine * -200, engine * 100]
  game.draft(Piece { shape: :line(through.map(way => middle + way)), bridges: false })
  game
}

fn game_with_meeting(heading: Int, angle: Int) -> Game {
  var game = draft_with_meeting(heading, angle)
  expect game.lay_draft()
  game
}

// As wide as "Meets wagon 20,000" is in a broad font.
const size = vec2(145, 22)

fn meeting_label_in(game: Game, camera: Camera, inspected: Crossing? = none) -> Area {
  meeting = game.meeting else panic("There should be a meeting.")
  Area { at: place_meeting_label(size, meeting, game, camera, inspected) - size / 2, size }
}

// Where the style sheet puts a crossing's label, which starts 16 pixels below it or above it. The
// numbers are written out, so that a slip in labeling.stet's own shows up.
fn crossing_label_in(game: Game, camera: Camera, crossing: Crossing, width: F32) -> Area {
  pin = pin_crossing_label(crossing, game, camera)
  height: F32 = if game.is_time_held(crossing) { 60 } else { 42 }
  corner = vec2(-width * pin.share, if pin.is_above { -16 - height } else { 16 })
  Area { at: pin.at + corner, size: vec2(width, height) }
}

// Rides the last 15 places to the meeting.
fn watch_from_ride(take game: Game, screen: Screen) {
  game.run(F64(game.clear_track_ahead() - 15))
  for _ in 0..40 {
    game.run(0.4)
    camera = riding_camera(game, vec2(screen.width, screen.height))
    (label, sign) = (meeting_label_in(game, camera), stop_sign(game, camera))
    expect covered_by(label, game, camera) == []

    // In a tight spot, the label goes a little further to let the engine by.
    expect label.distance_to(sign) < if game.railway.can_advance() { 120 } else { 80 }
    if Area { at: sign, size: Vec2.zero() }.is_inside(camera.window) {
      expect label.is_inside(camera.window)
    }
  }

  expect not game.railway.can_advance()

  // Making way for a crossing's label doesn't put it over anything else.
  close_up = riding_camera(game, vec2(screen.width, screen.height))
  for crossing in game.crossings {
    expect covered_by(meeting_label_in(game, close_up, crossing), game, close_up) == []
  }
}

test "from Ride, the label hides nothing and stays near, as the engine comes up and stops" (
  heading: Heading,
  angle: Angle,
  is_from_left: Bool,
  screen: Screen,
) {
  watch_from_ride(game_with_meeting(heading, if is_from_left { angle } else { -angle }), screen)
}

// In the last two, the engine's road also bridges other track close by.
test "in a narrow window, the label finds room though a road runs down the middle" {
  (heading, angle) = each((0, 11), (14, 10), (84, 90), (93, 95), (276, -83))
  watch_from_ride(game_with_meeting(heading, angle), :narrow)
}

type Zoom = Int where 1 <= it <= 40
type Percent = Int where 0 <= it <= 100

test "at any zoom, and with the sign anywhere in the window, the label is in it and hides nothing" (
  heading: Heading,
  zoom: Zoom,
  across: Percent,
  down: Percent,
  screen: Screen,
) {
  var game = game_with_meeting(heading, 90)
  game.run(5000.0)
  var camera = Camera { zoom: F32(zoom), window: vec2(screen.width, screen.height) }
  wanted = (camera.window - 2) * vec2(F32(across), F32(down)) / 100 + 1
  camera.center = camera.to_map(stop_sign(game, camera)) - camera.to_map(wanted)
  label = meeting_label_in(game, camera)
  expect label.is_inside(camera.window) and covered_by(label, game, camera) == []
}

// The sign is `across` percent of the way along the window's top, and `down` pixels below it.
fn make_way_for_three_lines(heading: Int, zoom: Int, across: Int, down: Int, screen: Screen) {
  var game = draft_with_meeting(heading, 90)
  game.run(5000.0)
  crossing = game.crossings.first_where(one => one.is_flat) else panic("The loop has one.")
  expect game.is_time_held(crossing)

  var camera = Camera { zoom: F32(zoom), window: vec2(screen.width, screen.height) }
  wanted = vec2((camera.window.x - 2) * F32(across) / 100, F32(down)) + 1
  camera.center = camera.to_map(stop_sign(game, camera)) - camera.to_map(wanted)
  label = meeting_label_in(game, camera, crossing)

  // Only from close up does the label dodge vehicles that are still on their way to the meeting.
  covered = covered_by(label, game, camera)
    .filter(name => camera.is_close_up() or name is not "the engine" | "the wagon")
  expect label.is_inside(camera.window) and covered == []

  expect not label.overlaps(crossing_label_in(game, camera, crossing, 290))
}

test "with the sign near the top, the label makes way for all three lines of a crossing's" (
  heading: Heading,
  zoom: Zoom,
  across: Percent,
  down: Percent,
  screen: Screen,
) {
  make_way_for_three_lines(heading, zoom, across, down, screen)
}

test "in a top corner, it goes right below those three lines" {
  make_way_for_three_lines(22, 8, 0, 0, :narrow)
}

test "with the whole valley in view, the label is just above the sign" {
  var game = game_with_meeting(each(0, 90, 180, 270), 90)
  game.run(5000.0)
  camera = Camera { window: vec2(950, 600) }
  (label, sign) = (meeting_label_in(game, camera), stop_sign(game, camera))
  expect 18 <= sign.y - (label.at.y + size.y) < 30 and label.at.x < sign.x < label.at.x + size.x
}

type Extra = Int where 0 <= it <= 1500

// The window is `larger` than the smallest, upright or on its side.
test "with a crossing anywhere in any window, its label is in it, and the meeting's makes way" (
  heading: Heading,
  zoom: Zoom,
  place: (Percent, Percent),
  larger: (Extra, Extra),
  is_upright: Bool,
  has_three_lines: Bool,
) {
  var game = draft_with_meeting(heading, 90)
  if has_three_lines { game.run(5000.0) }
  crossing = game.crossings.first_where(one => one.is_flat) else panic("The loop has one.")
  expect game.is_time_held(crossing) == has_three_lines

  smallest = if is_upright { vec2(360, 640) } else { vec2(640, 360) }
  var camera = Camera { zoom: F32(zoom), window: smallest + vec2(F32(larger.0), F32(larger.1)) }
  wanted = (camera.window - 2) * vec2(F32(place.0), F32(place.1)) / 100 + 1
  camera.center = game.spot_of_crossing(crossing) - camera.to_map(wanted)
  for width in [F32(120), 295] {
    theirs = crossing_label_in(game, camera, crossing, width)
    expect theirs.is_inside(camera.window) and theirs.distance_to(wanted) < 17
    expect not meeting_label_in(game, camera, crossing).overlaps(theirs)
  }
}
