// Playing by the keyboard. The side view's keys are in readings.tests and sending.tests.
import shading { Vec2, vec2 }
import test_tabs { BrowserTab, css, wait }
import ../test_helpers/playing { drag_through, draw, open_world }
import ../test_helpers/showing { advice_on, choices_on, track_on }

// The GPU is drawn in software, so each test sets a long time limit. See playing.tests.
with test_tabs

test "keys choose tools, drop a stroke and undo" {
  set_time_limit(12m)
  tab = open_world()
  for key in ["d", "3", "p"] { tab.press(key) }
  expect choices_on(tab) == ["Flat", "Level", "Pause"]
  tab.press("1")
  expect choices_on(tab) == ["Coil", "Descend", "Pause"]

  drag_through(tab, [vec2(0, 0), vec2(300, 0)])
  tab.press("escape")
  tab.pointer_up()
  expect track_on(tab) == "17.6 km / 80.0 km"
  tab.press("ctrl+z")
  expect track_on(tab) == "0 m / 80.0 km"
}

fn tab_to_map(tab: BrowserTab) {
  for _ in 0..25 {
    tab.press("tab")
    if tab.is_focused(css("canvas")) { return }
  }

  expect tab.is_focused(css("canvas"))
}

test "after using a button, the keyboard can get to the map, zoom it and lay track" {
  set_time_limit(12m)
  tab = open_world()
  tab.press_in("Bridge", "enter")
  tab_to_map(tab)
  tab.press("+")
  expect tab.is_enabled("Valley")

  tab.press("shift+right")
  wait(100ms)
  expect advice_on(tab).starts_with("Room for")
  tab.press("enter")
  expect track_on(tab) != "17.6 km / 80.0 km"
}

// Each press moves the cross by 10 pixels, which is 20 m, and it starts in the middle.
fn draw_by_keys(tab: BrowserTab, stroke: [Vec2]) {
  tab_to_map(tab)
  var at = Vec2.zero()
  for index, to in stroke {
    if index == 1 { tab.press("space") }
    for (key, way) in [
      ("right", vec2(1, 0)), ("left", vec2(-1, 0)), ("down", vec2(0, 1)), ("up", vec2(0, -1)),
    ] {
      for _ in 0..((to - at).dot(way) / 20).round().to_int_clamped(0, 100) {
        tab.press("shift+{key}")
      }
    }

    at = to
  }

  tab.press("enter")
}

test "the keyboard lays what the mouse does, with a click or a drag of each tool" {
  set_time_limit(12m)
  tab = open_world()
  tab.set_frame_rate(5)
  tab.click("Pause")
  for tool in ["Coil", "Bridge", "Flat"] {
    for stroke in [[vec2(100, -40)][..], [vec2(-40, 40), vec2(80, 40)][..]] {
      tab.click(tool)
      draw(tab, stroke)
      by_mouse = tab.texts(css(".tally dd, .advice"))
      expect by_mouse[0] != "17.6 km / 80.0 km"
      tab.click("Undo")

      draw_by_keys(tab, stroke)
      expect tab.texts(css(".tally dd, .advice")) == by_mouse
      tab.click("Undo")
    }
  }
}
