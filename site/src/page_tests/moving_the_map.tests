// Dragging and zooming the map, and what's pointed at afterward.
import shading { vec2 }
import test_tabs { BrowserTab, css, wait }
import ../test_helpers/playing { draw, map, open_world, pixel_of, touch }
import ../test_helpers/showing { advice_on, track_on }

// The GPU is drawn in software, so each test sets a long time limit. See playing.tests.
with test_tabs

test "the Valley button brings back a far tunnel that was dragged out of the window" {
  set_time_limit(12m)
  tab = open_world()
  tab.click("Look")
  draw(tab, [vec2(-300, 0), vec2(0, 0), vec2(300, 0)])
  expect tab.bounding_box(css(".pin.exit")).x > 880.0 and tab.is_enabled("Valley")
  tab.click("Valley")
  wait(2s)
  expect tab.bounding_box(css(".pin.exit")).x < 830.0 and tab.is_disabled("Valley")
}

test "on a phone, two fingers zoom without laying track, and one lays it" {
  set_time_limit(12m)
  (tab, canvas) = (open_world(), css("canvas"))
  tab.resize(390, 800)
  wait(34ms)
  label = tab.bounding_box(css(".pin.exit"))
  expect label.x + label.width <= 390.0

  tab.finger_down(canvas, 180.0, 400.0)
  tab.finger_down(canvas, 220.0, 400.0, finger: 2)
  tab.finger_move(canvas, 280.0, 400.0, finger: 2)
  for finger in [2, 1] { tab.finger_up(finger: finger) }
  wait(34ms)
  expect tab.is_enabled("Valley") and track_on(tab) == "17.6 km / 80.0 km"

  tab.finger_down(canvas, 280.0, 400.0)
  tab.finger_up()
  expect track_on(tab) != "17.6 km / 80.0 km"
  for box in tab.bounding_boxes(css("button")) {
    expect box.x >= 0.0 and box.x + box.width <= 390.0
  }
}

// With Coil in hand, anything that's pointed at has a draft.
fn check_nothing_is_pointed_at(tab: BrowserTab) {
  tab.tap("Coil")
  wait(400ms)
  expect advice_on(tab) == "Lay track for 15,598 more wagons. Click open ground for a coil."
  expect tab.texts(css(".pin")) == ["Far tunnel, 110 m"]
}

test "moving the map with a finger leaves no draft for the next tool" {
  set_time_limit(12m)
  tab = open_world(is_phone: true)
  tab.set_frame_rate(10)
  for button in ["Pause", "Look"] { tab.tap(button) }
  touch(tab, [vec2(-600, 0), vec2(-400, 0)])
  check_nothing_is_pointed_at(tab)
  tab.tap("Crossings")
  expect tab.is_visible("The track doesn't cross itself yet.")
}

type Gesture = drag | there_and_back | escaped | pinch | pinch_then_drag | interrupted

fn make(tab: BrowserTab, gesture: Gesture, first_up: Int) {
  tab.finger_down(map(), 150.0, 400.0)
  if gesture is :pinch | :pinch_then_drag | :interrupted {
    tab.finger_down(map(), 200.0, 400.0, finger: 2)
    tab.finger_move(map(), 230.0, 410.0, finger: 2)
    if gesture == :interrupted { return tab.cancel_touch() }
    tab.finger_up(finger: first_up)
    if gesture == :pinch_then_drag { tab.finger_move(map(), 180.0, 420.0, finger: 3 - first_up) }
    return tab.finger_up(finger: 3 - first_up)
  }

  tab.finger_move(map(), 190.0, 400.0)
  if gesture == :escaped { tab.press("escape") }
  if gesture != :drag { tab.finger_move(map(), 150.0, 400.0) }
  tab.finger_up()
}

test "however fingers move the map, nothing is pointed at once they're lifted" {
  set_time_limit(12m)
  (tab, button) = (open_world(is_phone: true), each("Look", "Ride", "Coil"))
  tab.set_frame_rate(5)
  for gesture in Gesture.all {
    // With Coil in hand, one finger draws.
    if button == "Coil" and gesture is :drag | :there_and_back { continue }
    for first_up in [1, 2] {
      tab.tap(button)
      make(tab, gesture, first_up)
      check_nothing_is_pointed_at(tab)
    }
  }
}

test "a tap with Look points, even after a drag" {
  set_time_limit(12m)
  tab = open_world(is_phone: true)
  tab.set_frame_rate(10)
  for button in ["Pause", "Look"] { tab.tap(button) }
  touch(tab, [vec2(-600, 0), vec2(-450, 0), vec2(-600, 0)])
  touch(tab, [vec2(300, 0)])
  tab.tap("Coil")
  wait(400ms)
  expect advice_on(tab).starts_with("Room for 8,350 more wagons")
}

// The longer drag goes on after the map's edge has stopped the map.
test "a mouse that has moved the map points wherever it is" {
  set_time_limit(12m)
  (tab, end) = (open_world(), vec2(each(-200, 300), 0))
  for button in ["Pause", "Look"] { tab.click(button) }
  draw(tab, [vec2(-300, 0), end])
  tab.press("2")
  wait(200ms)
  shown = advice_on(tab)

  (x, y) = pixel_of(end)
  for off in [10.0, 0.0] { tab.point_at(map(), x + off, y) }
  wait(200ms)
  expect shown == advice_on(tab) and shown.starts_with("Room for")
}
