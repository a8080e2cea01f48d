test "zooming keeps the place under the pointer still" {
  var camera = Camera {}
  before = camera.to_map(vec2(900, 300))
  camera.follow(Motion { x: 900.0, y: 300.0, scale: 3.0 })
  expect camera.zoom == 3 and (camera.to_window(before) - vec2(900, 300)).length() < 0.01
}

test "the valley can't be dragged out of sight" {
  var camera = Camera {}
  camera.follow(Motion { x: 0.0, y: 0.0, dx: 50_000.0, scale: 0.01 })
  expect camera.zoom == 1 and 0 < camera.to_window(Vec2.zero()).x < camera.window.x
}
