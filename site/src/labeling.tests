import math { pi }
import shading { direction }
import ./planning/piece { Piece }
import ./sights { Area, covered_by, riding_camera, stop_sign }
import ./valley { Valley }

type Heading = Int where 0 <= it < 360
type Angle = Int where 10 <= it <= 170

table Screen | width: F32 | height: F32 {
  laptop     | 950        | 600
  phone      | 390        | 800
  narrow     | 320        | 570
  desktop    | 1920       | 1080
}

// A flat loop that comes back on this heading, and crosses its own wagons at this angle.
fn game_with_meeting(heading: Int, angle: Int) -> Game {
  middle = vec2(100, 0)
  (engine, wagons) =
    (direction(F32(heading) * pi / 180), direction(F32(heading + angle) * pi / 180))
  var game = Game(Valley.numbered(0))
  game.draft(Piece { shape: :line([middle - wagons * 250]), grade: :climb })
  expect game.lay_draft()

  through = [wagons * -150, wagons * 200, (wagons - engine) * 170, engine * -200, engine * 100]
  game.draft(Piece { shape: :line(through.map(way => middle + way)), bridges: false })
  expect game.lay_draft()
  game
}

// As wide as "Meets wagon 20,000" is in a broad font.
const size = vec2(145, 22)

fn label_in(game: Game, camera: Camera) -> Area {
  meeting = game.meeting else panic("There should be a meeting.")
  Area { at: place_label(size, meeting, game, camera) - size / 2, size }
}

test "from Ride, the label hides nothing and stays near, as the engine comes up and stops" (
  heading: Heading,
  angle: Angle,
  is_from_left: Bool,
  screen: Screen,
) {
  var game = game_with_meeting(heading, if is_from_left { angle } else { -angle })
  game.run(F64(game.clear_track_ahead() - 15))
  for _ in 0..40 {
    game.run(0.4)
    camera = riding_camera(game, vec2(screen.width, screen.height))
    (label, sign) = (label_in(game, camera), stop_sign(game, camera))
    expect covered_by(label, game, camera) == []
    expect label.distance_to(sign) < 80
    if Area { at: sign, size: Vec2.zero() }.is_inside(camera.window) {
      expect label.is_inside(camera.window)
    }
  }

  expect not game.railway.can_advance()
}
