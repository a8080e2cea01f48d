import ./valley { Valley, valley_count }

test "zooming keeps the place under the pointer still" {
  var camera = Camera {}
  before = camera.to_map(vec2(900, 300))
  camera.follow(Motion { x: 900.0, y: 300.0, scale: 3.0 })
  expect camera.zoom == 3 and (camera.to_window(before) - vec2(900, 300)).length() < 0.01
}

test "the valley can't be dragged out of sight" {
  var camera = Camera {}
  camera.follow(Motion { x: 0.0, y: 0.0, dx: 50_000.0, scale: 0.01 })
  expect camera.zoom == 1 and 0 < camera.to_window(Vec2.zero()).x < camera.window.x
}

type Pixels = Int where -400 <= it <= 400

test "a view that counts as the overview has every tunnel in the window" (
  moves: [(Pixels, Pixels, u8); 3],
) {
  var camera = Camera { window: each(vec2(950, 600), vec2(390, 800), vec2(1900, 700)) }
  expect camera.is_overview()
  for (dx, dy, pinch) in moves {
    scale = 0.5 + F64(pinch) / 256.0
    camera.follow(Motion { x: 200.0, y: 300.0, dx: F64(dx), dy: F64(dy), scale })
    if not camera.is_overview() { continue }
    for valley in List.filled_by(valley_count, number => Valley.numbered(number)) {
      for pixel in [valley.entrance.at, valley.exit.at].map(at => camera.to_window(at)) {
        expect 0 < pixel.x < camera.window.x and 0 < pixel.y < camera.window.y
      }
    }
  }
}
