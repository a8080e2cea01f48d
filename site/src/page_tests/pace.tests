// Pause and the speeds, and the figures that follow the train.
import random
import test_tabs { BrowserTab, css, wait }
import ../test_helpers/playing { open_world }
import ../test_helpers/showing { advice_on, figures_on, wagons_in_view }

// The GPU is drawn in software, so each test sets a long time limit. See playing.tests.
with test_tabs

test "the figures follow the train, the track and the pace" {
  set_time_limit(12m)
  tab = open_world()
  tab.click("Pause")
  expect figures_on(tab) == ["17.6 km / 80.0 km", "74 m / 110 m"]
  expect advice_on(tab) == "Lay track for 15,598 more wagons. Click open ground for a coil."

  before = wagons_in_view(tab)
  wait(500ms)
  expect wagons_in_view(tab) == before and 2400 <= before < 2410
  tab.click("700×")
  wait(1s)
  expect 685 < wagons_in_view(tab) - before < 715

  // The bar's ends are dimmed for the wagons that are still to come, and for those that have gone.
  [waiting, gone] = tab.bounding_boxes(css(".train span"))[..] else panic("There should be two.")
  share = waiting.width / tab.bounding_box(css(".train")).width
  expect (share * 20_000.0 - F64(20_000 - wagons_in_view(tab))).abs() < 20.0 and gone.width == 0.0

  tab.click("Undo")
  expect figures_on(tab) == ["0 m / 80.0 km", "24 m / 110 m"]
  expect wagons_in_view(tab) == 0 and tab.is_disabled("Undo")
}

fn pace_of(tab: BrowserTab) -> Text { tab.texts(css("[aria-label=Pace] [aria-pressed=true]"))[0] }

test "P resumes at the speed that last ran" {
  set_time_limit(12m)
  tab = open_world()
  for _ in 0..2 { tab.press("p") }
  expect pace_of(tab) == "100×"

  tab.click("Ride")
  for _ in 0..2 { tab.press("p") }
  expect pace_of(tab) == "5×"

  for button in ["700×", "Pause", "Pause"] { tab.click(button) }
  tab.press("p")
  expect pace_of(tab) == "700×"
}

// Ride sets the speed too, and so does each way of leaving it, unless the clock is paused.
test "however the speed was set and paused, P goes back to the last that was seen to run" {
  set_time_limit(12m)
  tab = open_world()
  tab.set_frame_rate(5)
  steps = ["p", "p", "p", "Pause", "5×", "100×", "700×", "r", "r", "v", "2"]
  var dice = random.new(1), last_running = pace_of(tab)
  for _ in 0..200 {
    (step, was_paused) = (steps[dice.below(steps.size)], pace_of(tab) == "Pause")
    if step.size == 1 { tab.press(step) } else { tab.click(step) }
    pace = pace_of(tab)
    if step == "p" {
      expect pace == if was_paused { last_running } else { "Pause" }
    }

    if pace != "Pause" { last_running = pace }
  }
}
