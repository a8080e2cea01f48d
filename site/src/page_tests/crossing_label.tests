// What a crossing's label says, and where it goes.
import shading { vec2 }
import test_tabs { BrowserTab, css, wait }
import ../game { Game }
import ../test_helpers/lines { opening_loop }
import ../test_helpers/playing { area_of, drag_through, draw, map, open_world, touch, window_of }
import ../test_helpers/showing { rows_for }

// The GPU is drawn in software, so each test sets a long time limit. See playing.tests.
with test_tabs

// ## What it says

test "a crossing that's chosen gets its own label, though its step crosses two roads" {
  set_time_limit(12m)
  tab = open_world()
  for button in ["Pause", "Level"] { tab.click(button) }
  draw(tab, [vec2(-300, 0)])
  expect rows_for(tab, [85])[0].starts_with("85 Bridge, 5 m over")
  tab.click("Show crossing 85")
  expect tab.texts(css(".pin.crossing strong")) == ["Bridge, 5 m over"]
}

test "over stacked coils, every crossing's label says what its row in the list does" {
  set_time_limit(12m)
  tab = open_world()
  for button in ["New", "Long Meadow", "Pause", "Level"] { tab.click(button) }
  for _ in 0..2 { draw(tab, [vec2(-300, 0), vec2(-200, 0)]) }
  for button in ["Flat", "Descend"] { tab.click(button) }
  draw(tab, [vec2(-400, -100)])

  tab.click("Crossings")
  rows = tab.texts(css("tbody tr"))
  expect rows.size >= 25
  for index, row in rows {
    tab.click("Show crossing {index + 1}")
    expect tab.texts(css(".pin.crossing")).map(label => "{index + 1} {label}") == [row]
    tab.click("Crossings")
  }
}

test "a crossing's label says why its time stands still, once the engine is at the railhead" {
  set_time_limit(12m)
  tab = open_world()
  for button in ["Pause", "Bridge", "Level"] { tab.click(button) }
  draw(tab, opening_loop)
  for button in ["Crossings", "Show crossing 25"] { tab.click(button) }
  [paused] = tab.texts(css(".pin.crossing span"))[..] else panic("There should be one line.")
  expect paused.starts_with("Free for ")

  // The mouse is left over the map, and moving it would put the label away.
  tab.press_in("700×", "enter")
  wait(5s)
  expect tab.texts(css(".pin.crossing > *"))
    == ["Bridge, 5 m over", "Occupied for 5 h 32 min more", "The train is waiting for more track."]
}

// Lets some minutes pass, and sees whether the label's time stands still. Returns whether it did.
fn check_label_against_clock(tab: BrowserTab) -> Bool {
  before = tab.texts(css(".pin.crossing span"))

  // Moving the mouse would put the label away.
  tab.press_in("700×", "enter")
  wait(200ms)
  tab.press_in("Pause", "enter")

  has_time = before[0].bytes.any(byte => byte.is_digit())
  stands_still = has_time and tab.texts(css(".pin.crossing span"))[0] == before[0]
  expect before[1..] == if stands_still { ["The train is waiting for more track."] } else { [] }
  stands_still
}

type Line = unfinished | with_meeting | finished

test "a label says that the train is waiting just when it has a time that stands still" {
  set_time_limit(12m)
  (tab, line) = (open_world(), each(Line.unfinished, :with_meeting, :finished))
  tab.set_frame_rate(5)
  for button in ["Pause", if line == :with_meeting { "Flat" } else { "Bridge" }] {
    tab.click(button)
  }

  draw(tab, if line == :finished { [Game.opening().valley.exit.at][..] } else { opening_loop[..] })
  tab.click("Crossings")
  last = tab.count(css("tbody tr"))
  tab.click("Show crossing {each(1, last)}")

  // By the end, the engine has stopped or gone into the far tunnel.
  stood_still = List.filled_by(24, _ => check_label_against_clock(tab))
  expect not stood_still[0] and stood_still[23] == (line == :unfinished)
}

test "a draft's crossing can be waiting for track too, and the meeting's label makes way for it" {
  set_time_limit(12m)
  tab = open_world()
  for button in ["Flat", "700×"] { tab.click(button) }
  wait(4s)
  drag_through(tab, opening_loop[..4] + [vec2(96, -160)])
  expect tab.texts(css(".pin.crossing span"))[1] == "The train is waiting for more track."

  // labeling.stet relies on this height.
  label = tab.bounding_box(css(".pin.crossing"))
  expect label.height <= 60.0 and not label.overlaps(tab.bounding_box(css(".pin.meeting")))
}

// ## Where it goes

test "on a phone, all of a crossing's label is in the window" {
  set_time_limit(12m)
  tab = open_world(is_phone: true)
  tab.set_frame_rate(10)
  for button in ["Pause", "Bridge"] { tab.tap(button) }
  touch(tab, [vec2(0, 0)])
  tab.tap("Look")
  for (width, height) in [(390, 800), (360, 640)] {
    tab.resize(width, height)
    wait(200ms)
    touch(tab, [vec2(-440, 0)])
    [kind, time] = tab.texts(css(".pin.crossing > *"))[..] else panic("There should be two lines.")
    expect kind.starts_with("Bridge, ") and time.starts_with("Free for ")
    expect area_of(tab, ".pin.crossing").is_inside(window_of(tab))
  }
}

// Each arrow moves the map by a tenth of the window. These take what's in the middle nearly to the
// top, and then all the way round.
const tour = [
  ("down", 0, 1, 4), ("right", 1, 0, 4), ("up", 0, -1, 8), ("left", -1, 0, 8), ("down", 0, 1, 8),
]

type Case = two_lines | three_lines | by_a_meeting

test "wherever a crossing is in the window, all of its label is too, beside it and in the clear" {
  set_time_limit(12m)
  (tab, case) = (open_world(), each(Case.two_lines, :three_lines, :by_a_meeting))
  for button in ["Pause", if case == :by_a_meeting { "Flat" } else { "Bridge" }] {
    tab.click(button)
  }

  draw(tab, opening_loop)
  tab.set_frame_rate(5)
  if case == :three_lines {
    tab.click("700×")
    wait(5s)
  }

  for (width, height) in [(360, 640), (640, 360)] {
    tab.resize(width, height)
    for button in ["Crossings", "Show crossing 25"] { tab.press_in(button, "enter") }
    wait(4s)
    expect tab.count(css(".pin.crossing > *")) == if case == :three_lines { 3 } else { 2 }

    // labeling.stet relies on this size, and on the gap of 16 pixels.
    size = area_of(tab, ".pin.crossing").size
    expect size.x <= 300 and size.y <= if case == :three_lines { 60 } else { 42 }

    window = window_of(tab)
    var crossing = window / 2
    for (key, east, south, presses) in tour {
      for _ in 0..presses {
        tab.press_in(map(), key)
        crossing -= vec2(F32(east), F32(south)) * window / 10
        label = area_of(tab, ".pin.crossing")
        expect label.is_inside(window) and 15 < label.distance_to(crossing) < 17
        if case == :by_a_meeting { expect not label.overlaps(area_of(tab, ".pin.meeting")) }
      }
    }
  }
}
