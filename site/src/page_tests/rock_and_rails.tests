// What cuts a piece short, or leaves nothing to lay.
import shading { Vec2, vec2 }
import test_tabs { BrowserTab, wait }
import ../test_helpers/playing { draw, open_world, point_to }
import ../test_helpers/showing { advice_on, figures_on }

// The GPU is drawn in software, so each test sets a long time limit. See playing.tests.
with test_tabs

fn lay_by_bridge_in_a_new_valley(clicks: [Vec2]) -> BrowserTab {
  tab = open_world()
  for button in ["New", "Long Meadow", "Bridge", "Level"] { tab.click(button) }
  for click in clicks { draw(tab, [click]) }
  tab
}

// After a click there's no draft until the pointer has moved away, so it comes by way of the
// middle.
fn advice_on_pointing(tab: BrowserTab, at: Vec2) -> Text {
  for spot in [Vec2.zero(), at] { point_to(tab, spot) }
  advice_on(tab)
}

fn steps_laid(tab: BrowserTab) -> Int {
  tab.press("escape")
  wait(34ms)
  missing = advice_on(tab).words().list()[3].replace(",", "").to_int()
  20_000 - (missing else panic("The advice should ask for more track."))
}

test "a line that rock cuts short leaves room to turn back into the valley" {
  set_time_limit(12m)
  tab = lay_by_bridge_in_a_new_valley([vec2(0, 0), vec2(850, -300)])
  expect advice_on_pointing(tab, vec2(300, 100))
    == "Room for 166 more wagons, ending 24 m up, 86 m below the far tunnel."

  both = steps_laid(tab)
  tab.click("Undo")
  expect both - steps_laid(tab) == 181
}

test "at a dead end, a click lays nothing, and the advice is to undo" {
  set_time_limit(12m)
  tab = lay_by_bridge_in_a_new_valley([vec2(0, 0), vec2(850, 100)])
  both = steps_laid(tab)
  stuck = "Rock is too close to lay track that way. Try another way, or undo the last piece."
  expect advice_on_pointing(tab, vec2(300, 100)) == stuck

  draw(tab, [vec2(300, 100)])
  wait(1s)
  expect advice_on(tab) == stuck and steps_laid(tab) == both
  tab.click("Undo")
  expect both - steps_laid(tab) == 213
}

test "seven of the largest coils use up the rails, and an eighth lays nothing" {
  set_time_limit(12m)
  (tab, stroke) = (open_world(), [vec2(330, -20), vec2(600, -20)])
  tab.set_frame_rate(5)
  for button in ["Pause", "New", "Long Meadow", "Coil", "Level"] { tab.click(button) }
  for _ in 0..7 { draw(tab, stroke) }
  expect figures_on(tab) == ["228.3 km / 80.0 km", "96 m / 110 m"]

  draw(tab, stroke)
  expect figures_on(tab) == ["228.3 km / 80.0 km", "96 m / 110 m"]
  expect advice_on(tab) == "There aren't enough rails left for that."
}
