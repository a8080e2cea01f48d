// Riding with the train.
import test_tabs { wait }
import ../test_helpers/colors { darkest, is_deck, pixels_round }
import ../test_helpers/playing { look, open_world }

// The GPU is drawn in software, so each test sets a long time limit. See playing.tests.
with test_tabs

test "a ride keeps the engine in the middle, with its smoke and its red wagons behind it" {
  set_time_limit(12m)
  tab = open_world()
  for button in ["Ride", "100×"] { tab.click(button) }
  wait(3s)
  tab.click("5×")
  wait(2s)
  tab.click("Pause")
  look(tab)

  // The boiler is green with brass on it, and no wagon near the engine is either.
  middle = pixels_round(tab, 0.0) + pixels_round(tab, 4.0) + pixels_round(tab, 6.0)
  expect middle.any(color => color.g > color.r + 20)
  further_out = pixels_round(tab, 36.0)
  expect further_out.any(color => color.r > color.g + 100) and further_out.any(is_deck)
  expect (pixels_round(tab, 60.0) + pixels_round(tab, 90.0)).any(color => darkest(color) > 165)

  tab.click("Valley")
  wait(3s)
  expect tab.is_disabled("Valley") and tab.attribute("Ride", "aria-pressed") == "false"
}
