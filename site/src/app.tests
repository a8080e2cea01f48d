import random
import test_tabs { BrowserTab, TestColor, becomes_true, css, open_tab, wait }
import ./picture/props { props_of }
import ./planning/piece { Piece }
import ./test_helpers/building { lay }
import ./test_helpers/colors {
  color_from_ride, color_on_map, colors_along, darkest, is_deck, is_meadow, pixels_round,
}
import ./test_helpers/playing { draw, look, open_world }
import ./test_helpers/showing { advice_on, clock_on, figures_on, track_on, wagons_in_view }
import ./valley { Valley, on_map }

with test_tabs

fn color_at_wagon(tab: BrowserTab, game: Game, wagon: Size) -> TestColor {
  color_on_map(tab, game.spot_of(wagon) else panic("That wagon isn't in view."))
}

test "the first picture has a lake, meadows, snow, and a train that's partway round a coil" {
  set_time_limit(12m)
  (tab, game) = (open_world(has_ground: true), Game.opening())
  lake = color_on_map(tab, game.valley.land.lake.at)
  expect lake.b > lake.g > lake.r + 30
  expect is_meadow(color_on_map(tab, vec2(560, 120)))
  expect darkest(color_on_map(tab, vec2(-860, 520))) > 150

  (red, yellow) = (color_at_wagon(tab, game, 60), color_at_wagon(tab, game, 1300))
  expect red.r > 170 and red.g < 130 and red.b < 100
  expect yellow.r > 170 and yellow.g > 150 and yellow.b < 120
  expect is_deck(color_on_map(tab, on_map(game.railway.track.at(3500))))

  props = props_of(game.valley.land)
  roofs = props.filter(prop => prop.is_house).map(house => color_on_map(tab, house.at))
  lone_trees = props
    .filter(prop => (prop.at - vec2(400, 50)).length() < 200)
    .map(tree => color_on_map(tab, tree.at))
  expect roofs.count(color => color.r > color.g + 40) > 15
  expect lone_trees.count(color => color.r < 65) > lone_trees.size / 2 > 5

  // The first tunnel has a pale headwall, and the far tunnel and the railhead have beacons.
  (entrance, exit) = (game.valley.entrance.at, game.valley.exit.at)
  expect colors_along(tab, entrance + vec2(0, 6), vec2(1, 0)).any(color => darkest(color) > 150)
  expect colors_along(tab, exit + vec2(12, 0), vec2(1, 0))
    .any(color => color.g > 220 and color.r < 130)
  expect colors_along(tab, on_map(game.railway.railhead()) + vec2(12, 0), vec2(1, 0))
    .any(color => color.r > 240 and color.b < 110)
}

test "the figures follow the train, the track and the pace" {
  set_time_limit(12m)
  tab = open_world()
  tab.click("Pause")
  expect figures_on(tab) == ["17.6 km / 80.0 km", "74 m / 110 m"]
  expect advice_on(tab) == "Lay track for 15,598 more wagons. Click open ground for a coil."

  before = wagons_in_view(tab)
  wait(500ms)
  expect wagons_in_view(tab) == before and 2400 <= before < 2410
  tab.click("700×")
  wait(1s)
  expect 685 < wagons_in_view(tab) - before < 715

  // The bar's ends are dimmed for the wagons that are still to come, and for those that have gone.
  [waiting, gone] = tab.bounding_boxes(css(".train span"))[..] else panic("There should be two.")
  share = waiting.width / tab.bounding_box(css(".train")).width
  expect (share * 20_000.0 - F64(20_000 - wagons_in_view(tab))).abs() < 20.0 and gone.width == 0.0

  tab.click("Undo")
  expect figures_on(tab) == ["0 m / 80.0 km", "24 m / 110 m"]
  expect wagons_in_view(tab) == 0 and tab.is_disabled("Undo")
}

test "a new valley has its own ground, and none of the old track" {
  set_time_limit(12m)
  tab = open_world()
  tab.click("New")
  tab.set_gpu_drawing(true)
  tab.click("The Kettle")
  wait(34ms)
  lake = color_on_map(tab, Valley.numbered(1).land.lake.at)
  expect lake.b > lake.g > lake.r + 30
  expect colors_along(tab, vec2(-350, -30), vec2(1, 0)).all(is_meadow)
}

test "a ride keeps the engine in the middle, with its smoke and its red wagons behind it" {
  set_time_limit(12m)
  tab = open_world()
  for button in ["Ride", "100×"] { tab.click(button) }
  wait(3s)
  tab.click("5×")
  wait(2s)
  tab.click("Pause")
  look(tab)

  // The boiler is green with brass on it, and no wagon near the engine is either.
  middle = pixels_round(tab, 0.0) + pixels_round(tab, 4.0) + pixels_round(tab, 6.0)
  expect middle.any(color => color.g > color.r + 20)
  further_out = pixels_round(tab, 36.0)
  expect further_out.any(color => color.r > color.g + 100) and further_out.any(is_deck)
  expect (pixels_round(tab, 60.0) + pixels_round(tab, 90.0)).any(color => darkest(color) > 165)

  tab.click("Valley")
  wait(3s)
  expect tab.is_disabled("Valley") and tab.attribute("Ride", "aria-pressed") == "false"
}

test "the picture's train ends with the 20,000th wagon" {
  set_time_limit(12m)
  var game = Game.opening()
  lay(edit game, Piece { shape: :to_tunnel([]) })

  tab = open_world()
  draw(tab, [game.valley.exit.at])
  tab.set_frame_rate(5)
  tab.click("700×")
  expect becomes_true(10s, () => wagons_in_view(tab) == game.railway.opened)
  expect becomes_true(40s, () => wagons_in_view(tab) < 2000)
  for button in ["Ride", "Pause"] { tab.click(button) }
  wait(5s)
  tab.set_frame_rate(60)
  wait(200ms)
  look(tab)

  // The ride is on the last wagon, so its neighbors' places are whole steps from the middle.
  tail = game.railway.opened - wagons_in_view(tab)
  game.run(F64(tail + 20_000 - game.railway.engine))
  colors =
    List.filled_by(7, k => color_from_ride(tab, game, on_map(game.railway.track.at(tail + 3 - k))))
  expect colors.map(color => color.r > color.g + 60)
    == [true, true, true, true, false, false, false]
}

test "at night the meadows are dark and the wagons glow" {
  set_time_limit(12m)
  (tab, game) = (open_world(has_ground: true), Game.opening())
  tab.set_frame_rate(5)
  tab.click("700×")
  wait(75s)
  tab.set_frame_rate(60)
  wait(200ms)
  look(tab)

  // The engine is at the railhead by now, so wagon 1,400 is among the yellow ones.
  wagon = color_on_map(tab, on_map(game.railway.track.at(game.railway.opened - 1 - 1400)))
  expect clock_on(tab).starts_with("00:")
  expect color_on_map(tab, vec2(560, 120)).g < 70 and wagon.r > 160 and wagon.r > wagon.b + 30
}

test "wagons pass out of sight under a bridge" {
  set_time_limit(12m)
  tab = open_world()
  for button in ["Pause", "Bridge"] { tab.click(button) }
  draw(tab, [vec2(0, 0)])
  for button in ["Crossings", "Show crossing 24"] { tab.click(button) }
  wait(3s)
  look(tab)

  // This is the coil's outer ring, whose wagons are blue. The bridge over it is still bare.
  expect pixels_round(tab, 12.0).all(color => color.b < color.r + 30)
  expect pixels_round(tab, 45.0).any(color => color.b > color.r + 80)
  expect pixels_round(tab, 0.0).all(color => color.r > 240 and color.b < 110)
}

fn pace_of(tab: BrowserTab) -> Text { tab.texts(css("[aria-label=Pace] [aria-pressed=true]"))[0] }

test "P resumes at the speed that last ran" {
  set_time_limit(12m)
  tab = open_world()
  for _ in 0..2 { tab.press("p") }
  expect pace_of(tab) == "100×"

  tab.click("Ride")
  for _ in 0..2 { tab.press("p") }
  expect pace_of(tab) == "5×"

  for button in ["700×", "Pause", "Pause"] { tab.click(button) }
  tab.press("p")
  expect pace_of(tab) == "700×"
}

// Ride sets the speed too, and so does each way of leaving it, unless the clock is paused.
test "however the speed was set and paused, P goes back to the last that was seen to run" {
  set_time_limit(12m)
  tab = open_world()
  tab.set_frame_rate(5)
  steps = ["p", "p", "p", "Pause", "5×", "100×", "700×", "r", "r", "v", "2"]
  var dice = random.new(1), last_running = pace_of(tab)
  for _ in 0..200 {
    (step, was_paused) = (steps[dice.below(steps.size)], pace_of(tab) == "Pause")
    if step.size == 1 { tab.press(step) } else { tab.click(step) }
    pace = pace_of(tab)
    if step == "p" {
      expect pace == if was_paused { last_running } else { "Pause" }
    }

    if pace != "Pause" { last_running = pace }
  }
}

test "the Valley button brings back a far tunnel that was dragged out of the window" {
  set_time_limit(12m)
  tab = open_world()
  tab.click("Look")
  draw(tab, [vec2(-300, 0), vec2(0, 0), vec2(300, 0)])
  expect tab.bounding_box(css(".pin.exit")).x > 880.0 and tab.is_enabled("Valley")
  tab.click("Valley")
  wait(2s)
  expect tab.bounding_box(css(".pin.exit")).x < 830.0 and tab.is_disabled("Valley")
}

test "on a phone, two fingers zoom without laying track, and one lays it" {
  set_time_limit(12m)
  (tab, canvas) = (open_world(), css("canvas"))
  tab.resize(390, 800)
  wait(34ms)
  label = tab.bounding_box(css(".pin.exit"))
  expect label.x + label.width <= 390.0

  tab.finger_down(canvas, 180.0, 400.0)
  tab.finger_down(canvas, 220.0, 400.0, finger: 2)
  tab.finger_move(canvas, 280.0, 400.0, finger: 2)
  for finger in [2, 1] { tab.finger_up(finger: finger) }
  wait(34ms)
  expect tab.is_enabled("Valley") and track_on(tab) == "17.6 km / 80.0 km"

  tab.finger_down(canvas, 280.0, 400.0)
  tab.finger_up()
  expect track_on(tab) != "17.6 km / 80.0 km"
  for box in tab.bounding_boxes(css("button")) {
    expect box.x >= 0.0 and box.x + box.width <= 390.0
  }
}

test "the game outlasts the loss of its GPU" {
  set_time_limit(12m)
  tab = open_world()
  tab.click("Undo")
  tab.lose_gpu(missing_for: 1s)
  wait(5s)
  draw(tab, [vec2(0, 0)])
  wait(1s)
  expect 90 < wagons_in_view(tab) < 120
}

test "a browser with no GPU is told so" {
  expect open_tab("/").is_visible("This page needs WebGPU.")
}
