import shading { vec2 }
import test_tabs { css, wait }
import ../test_helpers/lines { opening_loop }
import ../test_helpers/playing { area_of, draw, map, open_world, touch, window_of }

with test_tabs

test "on a phone, all of a crossing's label is in the window" {
  set_time_limit(12m)
  tab = open_world(is_phone: true)
  tab.set_frame_rate(10)
  for button in ["Pause", "Bridge"] { tab.tap(button) }
  touch(tab, [vec2(0, 0)])
  tab.tap("Look")
  for (width, height) in [(390, 800), (360, 640)] {
    tab.resize(width, height)
    wait(200ms)
    touch(tab, [vec2(-440, 0)])
    [kind, time] = tab.texts(css(".pin.crossing > *"))[..] else panic("There should be two lines.")
    expect kind.starts_with("Bridge, ") and time.starts_with("Free for ")
    expect area_of(tab, ".pin.crossing").is_inside(window_of(tab))
  }
}

// Each arrow moves the map by a tenth of the window. These take what's in the middle nearly to the
// top, and then all the way round.
const tour = [
  ("down", 0, 1, 4), ("right", 1, 0, 4), ("up", 0, -1, 8), ("left", -1, 0, 8), ("down", 0, 1, 8),
]

type Case = two_lines | three_lines | by_a_meeting

test "wherever a crossing is in the window, all of its label is too, beside it and in the clear" {
  set_time_limit(12m)
  (tab, case) = (open_world(), each(Case.two_lines, :three_lines, :by_a_meeting))
  for button in ["Pause", if case == :by_a_meeting { "Flat" } else { "Bridge" }] {
    tab.click(button)
  }

  draw(tab, opening_loop)
  tab.set_frame_rate(5)
  if case == :three_lines {
    tab.click("700×")
    wait(5s)
  }

  for (width, height) in [(360, 640), (640, 360)] {
    tab.resize(width, height)
    for button in ["Crossings", "Show crossing 25"] { tab.press_in(button, "enter") }
    wait(4s)
    expect tab.count(css(".pin.crossing > *")) == if case == :three_lines { 3 } else { 2 }

    window = window_of(tab)
    var crossing = window / 2
    for (key, east, south, presses) in tour {
      for _ in 0..presses {
        tab.press_in(map(), key)
        crossing -= vec2(F32(east), F32(south)) * window / 10
        label = area_of(tab, ".pin.crossing")
        expect label.is_inside(window) and 15 < label.distance_to(crossing) < 17
        if case == :by_a_meeting { expect not label.overlaps(area_of(tab, ".pin.meeting")) }
      }
    }
  }
}
