// What the GPU draws: the ground, the track and the train, by day and by night.
import shading { vec2 }
import test_tabs { BrowserTab, TestColor, becomes_true, wait }
import ../game { Game }
import ../picture/props { props_of }
import ../planning/piece { Piece }
import ../test_helpers/building { lay }
import ../test_helpers/colors {
  color_from_ride, color_on_map, colors_along, darkest, is_deck, is_meadow, pixels_round,
}
import ../test_helpers/playing { draw, look, open_world }
import ../test_helpers/showing { clock_on, wagons_in_view }
import ../valley { Valley, on_map }

// The GPU is drawn in software, so each test sets a long time limit. See playing.tests.
with test_tabs

fn color_at_wagon(tab: BrowserTab, game: Game, wagon: Size) -> TestColor {
  color_on_map(tab, game.spot_of(wagon) else panic("That wagon isn't in view."))
}

test "the first picture has a lake, meadows, snow, and a train that's partway round a coil" {
  set_time_limit(12m)
  (tab, game) = (open_world(has_ground: true), Game.opening())
  lake = color_on_map(tab, game.valley.land.lake.at)
  expect lake.b > lake.g > lake.r + 30
  expect is_meadow(color_on_map(tab, vec2(560, 120)))
  expect darkest(color_on_map(tab, vec2(-860, 520))) > 150

  (red, yellow) = (color_at_wagon(tab, game, 60), color_at_wagon(tab, game, 1300))
  expect red.r > 170 and red.g < 130 and red.b < 100
  expect yellow.r > 170 and yellow.g > 150 and yellow.b < 120
  expect is_deck(color_on_map(tab, on_map(game.railway.track.at(3500))))

  props = props_of(game.valley.land)
  roofs = props.filter(prop => prop.is_house).map(house => color_on_map(tab, house.at))
  lone_trees = props
    .filter(prop => (prop.at - vec2(400, 50)).length() < 200)
    .map(tree => color_on_map(tab, tree.at))
  expect roofs.count(color => color.r > color.g + 40) > 15
  expect lone_trees.count(color => color.r < 65) > lone_trees.size / 2 > 5

  // The first tunnel has a pale headwall, and the far tunnel and the railhead have beacons.
  (entrance, exit) = (game.valley.entrance.at, game.valley.exit.at)
  expect colors_along(tab, entrance + vec2(0, 6), vec2(1, 0)).any(color => darkest(color) > 150)
  expect colors_along(tab, exit + vec2(12, 0), vec2(1, 0))
    .any(color => color.g > 220 and color.r < 130)
  expect colors_along(tab, on_map(game.railway.railhead()) + vec2(12, 0), vec2(1, 0))
    .any(color => color.r > 240 and color.b < 110)
}

test "a new valley has its own ground, and none of the old track" {
  set_time_limit(12m)
  tab = open_world()
  tab.click("New")
  tab.set_gpu_drawing(true)
  tab.click("The Kettle")
  wait(34ms)
  lake = color_on_map(tab, Valley.numbered(1).land.lake.at)
  expect lake.b > lake.g > lake.r + 30
  expect colors_along(tab, vec2(-350, -30), vec2(1, 0)).all(is_meadow)
}

test "the picture's train ends with the 20,000th wagon" {
  set_time_limit(12m)
  var game = Game.opening()
  lay(edit game, Piece { shape: :to_tunnel([]) })

  tab = open_world()
  draw(tab, [game.valley.exit.at])
  tab.set_frame_rate(5)
  tab.click("700×")
  expect becomes_true(10s, () => wagons_in_view(tab) == game.railway.opened)
  expect becomes_true(40s, () => wagons_in_view(tab) < 2000)
  for button in ["Ride", "Pause"] { tab.click(button) }
  wait(5s)
  tab.set_frame_rate(60)
  wait(200ms)
  look(tab)

  // The ride is on the last wagon, so its neighbors' places are whole steps from the middle.
  tail = game.railway.opened - wagons_in_view(tab)
  game.run(F64(tail + 20_000 - game.railway.engine))
  colors =
    List.filled_by(7, k => color_from_ride(tab, game, on_map(game.railway.track.at(tail + 3 - k))))
  expect colors.map(color => color.r > color.g + 60)
    == [true, true, true, true, false, false, false]
}

test "wagons pass out of sight under a bridge" {
  set_time_limit(12m)
  tab = open_world()
  for button in ["Pause", "Bridge"] { tab.click(button) }
  draw(tab, [vec2(0, 0)])
  for button in ["Crossings", "Show crossing 24"] { tab.click(button) }
  wait(3s)
  look(tab)

  // This is the coil's outer ring, whose wagons are blue. The bridge over it is still bare.
  expect pixels_round(tab, 12.0).all(color => color.b < color.r + 30)
  expect pixels_round(tab, 45.0).any(color => color.b > color.r + 80)
  expect pixels_round(tab, 0.0).all(color => color.r > 240 and color.b < 110)
}

test "at night the meadows are dark and the wagons glow" {
  set_time_limit(12m)
  (tab, game) = (open_world(has_ground: true), Game.opening())
  tab.set_frame_rate(5)
  tab.click("700×")
  wait(75s)
  tab.set_frame_rate(60)
  wait(200ms)
  look(tab)

  // The engine is at the railhead by now, so wagon 1,400 is among the yellow ones.
  wagon = color_on_map(tab, on_map(game.railway.track.at(game.railway.opened - 1 - 1400)))
  expect clock_on(tab).starts_with("00:")
  expect color_on_map(tab, vec2(560, 120)).g < 70 and wagon.r > 160 and wagon.r > wagon.b + 30
}
