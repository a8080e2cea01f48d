// Riding with the train.
import shading { vec2 }
import test_tabs { becomes_true, wait }
import ../test_helpers/colors { darkest, is_deck, pixels_round }
import ../test_helpers/playing { draw, look, open_world }
import ../test_helpers/showing { advice_on, choices_on, track_on }

// The GPU is drawn in software, so each test sets a long time limit. See playing.tests.
with test_tabs

test "a ride keeps the engine in the middle, with its smoke and its red wagons behind it" {
  set_time_limit(12m)
  tab = open_world()
  for button in ["Ride", "100×"] { tab.click(button) }
  wait(3s)
  tab.click("5×")
  wait(2s)
  tab.click("Pause")
  look(tab)

  // The boiler is green with brass on it, and no wagon near the engine is either.
  middle = pixels_round(tab, 0.0) + pixels_round(tab, 4.0) + pixels_round(tab, 6.0)
  expect middle.any(color => color.g > color.r + 20)
  further_out = pixels_round(tab, 36.0)
  expect further_out.any(color => color.r > color.g + 100) and further_out.any(is_deck)
  expect (pixels_round(tab, 60.0) + pixels_round(tab, 90.0)).any(color => darkest(color) > 165)

  tab.click("Valley")
  wait(3s)
  expect tab.is_disabled("Valley") and tab.attribute("Ride", "aria-pressed") == "false"
}

test "a rider can't lay track, and choosing a tool ends the ride" {
  set_time_limit(12m)
  tab = open_world()
  tab.set_frame_rate(10)
  tab.click("Ride")
  wait(1s)
  expect choices_on(tab) == ["Ride", "Look", "Climb", "5×"] and tab.is_enabled("Valley")
  expect advice_on(tab) == "Lay track for 15,598 more wagons. Choose Coil, Bridge or Flat."
  draw(tab, [vec2(300, 0)])
  expect track_on(tab) == "17.6 km / 80.0 km" and choices_on(tab).has("Ride")

  tab.click("Bridge")
  expect choices_on(tab) == ["Bridge", "Level", "100×"]
  expect becomes_true(4s, () => tab.is_disabled("Valley"))
}
