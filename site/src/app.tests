import test_tabs { BrowserTab, TestColor, css, open_blank_tab, open_tab, wait }
import ./valley

with test_tabs

const window = vec2(760, 480)

fn open_world() -> BrowserTab {
  tab = open_blank_tab()
  tab.add_gpu()
  tab.resize(760, 480)
  tab.visit("/")
  wait(50ms)
  tab
}

// The color at a place on the map, while the whole valley is in view.
fn color_on_map(tab: BrowserTab, at: shading.Vec2) -> TestColor {
  pixel = Camera { window }.to_window(at)
  tab.color_at(css("canvas"), F64(pixel.x), F64(pixel.y))
}

test "the valley has a blue lake, green meadows and snow" {
  set_time_limit(2m)
  tab = open_world()
  lake = color_on_map(tab, Game.opening().valley.land.lake.at)
  meadow = color_on_map(tab, vec2(560, 120))
  snow = color_on_map(tab, vec2(-860, 520))
  expect lake.b > lake.g > lake.r + 30
  expect meadow.g > meadow.r > meadow.b
  expect min(snow.r, min(snow.g, snow.b)) > 150
}

test "a browser with no GPU is told so" {
  expect open_tab("/").is_visible("This page needs WebGPU.")
}

test "the train is drawn in its colors as far as the engine, and then the track is bare" {
  set_time_limit(2m)
  tab = open_world()
  game = Game.opening()
  (red, yellow) = (color_at_wagon(tab, game, 60), color_at_wagon(tab, game, 1300))
  bare = color_on_map(tab, valley.on_map(game.railway.track.at(3500)))
  expect red.r > 170 and red.g < 130 and red.b < 100
  expect yellow.r > 170 and yellow.g > 150 and yellow.b < 120
  expect 0 < bare.r - bare.b < 40 and bare.r >= bare.g
}

fn color_at_wagon(tab: BrowserTab, game: Game, wagon: Size) -> TestColor {
  color_on_map(tab, game.spot_of(wagon) else panic("That wagon isn't in view."))
}
