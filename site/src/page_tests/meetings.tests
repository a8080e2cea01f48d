// The engine stops short of its own wagons, and the page says which.
import shading { direction, vec2 }
import test_tabs { css, wait }
import ../game { Game }
import ../test_helpers/building { lay_stroke }
import ../test_helpers/colors { color_from_ride, colors_along, is_deck, is_meeting_mark }
import ../test_helpers/lines { opening_loop }
import ../test_helpers/playing { draw, look, open_world, point_to }
import ../test_helpers/showing { advice_on }
import ../valley { on_map }

// The GPU is drawn in software, so each test sets a long time limit. See playing.tests.
with test_tabs

test "a flat loop is warned of, and the engine stops at the wagon that was named" {
  set_time_limit(12m)
  tab = open_world(has_ground: true)
  for button in ["Flat", "Level", "700×"] { tab.click(button) }
  draw(tab, opening_loop)
  expect tab.texts(css(".pin.meeting")) == ["Meets wagon 291"]
  expect advice_on(tab).starts_with("The engine will meet wagon 291 in ")

  wait(5s)
  expect advice_on(tab).starts_with("The engine is waiting for its own wagon 291,")
  tab.click("Look")
  point_to(tab, vec2(103, -150))
  expect tab.texts(css(".pin.crossing")) == ["Flat crossing Occupied for good"]

  look(tab)
  expect colors_along(tab, vec2(103, -142), vec2(0, 1)).any(is_meeting_mark)
  expect colors_along(tab, vec2(400, 0), vec2(1, 0)).any(color => color.r > color.b + 100)
  expect colors_along(tab, vec2(96, -200), vec2(1, 0)).any(is_deck)
}

test "the same loop with a bridge lets the train through" {
  set_time_limit(12m)
  tab = open_world()
  for button in ["Bridge", "Level", "700×"] { tab.click(button) }
  draw(tab, opening_loop)
  wait(5s)
  expect tab.count(css(".pin.meeting")) == 0
  tab.click("Look")
  point_to(tab, vec2(103, -150))
  expect tab.texts(css(".pin.crossing"))
    == ["Bridge, 5 m over Occupied for 5 h 32 min more The train is waiting for more track."]
}

test "from Ride, the red ring is drawn round the wagon that's named, and the diamond on the crossing" {
  set_time_limit(12m)
  var game = Game.opening()
  lay_stroke(edit game, :flat, opening_loop)
  game.run(5000.0)

  tab = open_world()
  for button in ["Flat", "Level", "700×"] { tab.click(button) }
  draw(tab, opening_loop)
  tab.set_frame_rate(10)
  wait(5s)
  tab.click("Ride")
  wait(5s)
  tab.set_frame_rate(60)
  wait(200ms)
  look(tab)

  // The ring's middle is 13 pixels out, which is 1.43 m.
  is_ringed = [290, 291, 292].map(wagon => {
    at = on_map(game.railway.track.at(game.railway.engine - wagon))
    List
      .filled_by(8, k => color_from_ride(tab, game, at + direction(F32(k) * 0.785) * 1.43))
      .all(is_meeting_mark)
  })

  expect is_ringed == [false, true, false]

  diamond = color_from_ride(tab, game, vec2(94.28, -143.24))
  expect diamond.r > 240 and 190 < diamond.g < 220 and diamond.b < 110
}
