// Pointing shows a draft, and a click or a drag lays it, unless it's dropped or refused.
import shading { vec2 }
import test_tabs { css, wait }
import ../test_helpers/colors {
  color_on_map, colors_along, darkest, is_deck, is_draft_line, is_meadow,
}
import ../test_helpers/lines { meadow_coils }
import ../test_helpers/playing {
  drag_through, draw, look, map, open_world, pixel_of, point_to, touch, window_of,
}
import ../test_helpers/plotting { column_at, send_by_keys }
import ../test_helpers/showing { advice_on, legend_on, track_on }
import ../valley { Valley }

// The GPU is drawn in software, so each test sets a long time limit. See playing.tests.
with test_tabs

test "pointing shows a draft, and a click lays it" {
  set_time_limit(12m)
  (tab, center) = (open_world(has_ground: true), vec2(-130, 0))
  rings = center + vec2(80, 0)
  expect colors_along(tab, rings, vec2(1, 0)).all(is_meadow)

  // The morning sun throws the new coil's shadow to the southwest.
  beside = center + vec2(-95, 140)
  sunlit = color_on_map(tab, beside).g

  point_to(tab, center)
  look(tab)
  expect colors_along(tab, rings, vec2(1, 0)).any(color => darkest(color) > 170)

  draw(tab, [center])
  look(tab)
  expect colors_along(tab, rings, vec2(1, 0)).count(is_deck) >= 3
  expect color_on_map(tab, beside).g < sunlit - 20
}

test "a click lays the draft that's shown, after the map has moved under the pointer" {
  set_time_limit(12m)
  tab = open_world()
  tab.press("2")
  point_to(tab, vec2(0, 0))
  for key in ["+", "+", "right", "right", "right"] { tab.press(key) }
  wait(100ms)
  room = advice_on(tab).words().list()[2].to_int() else panic("There's a draft.")
  tab.pointer_down()
  tab.pointer_up()
  expect advice_on(tab).starts_with("Lay track for {(15_598 - room).with_commas()} ")
}

test "however the view changes, the draft is the one for the place under the pointer" {
  set_time_limit(12m)
  (tab, canvas) = (open_world(), css("canvas"))
  tab.set_frame_rate(10)
  tab.press("2")
  tab.point_at(canvas, 600.0, 340.0)
  for change in ["+", "right", "up", "v", "+", "-", "left", "0", "wheel", "window"] {
    match change {
      "wheel" => tab.scroll_by(canvas, 0.0, -200.0)
      "window" => tab.resize(800, 600)
      else => tab.press(change)
    }

    wait(4s)
    shown = advice_on(tab)
    for x in [610.0, 600.0] { tab.point_at(canvas, x, 340.0) }
    wait(200ms)
    expect shown == advice_on(tab) and shown.starts_with("Room for")
  }
}

test "Undo in the middle of a drag leaves nothing to lay when the button is let go" {
  set_time_limit(12m)
  tab = open_world()
  draw(tab, [vec2(300, 0)])
  drag_through(tab, [vec2(0, 0), vec2(50, 0)])
  tab.press("ctrl+z")
  point_to(tab, vec2(100, 0))
  tab.pointer_up()
  expect track_on(tab) == "17.6 km / 80.0 km"
}

test "whatever drops a stroke, the rest of that drag lays nothing, and the next one does" {
  set_time_limit(12m)
  (tab, keys) = (open_world(), each("escape", "ctrl+z", "r r"))
  tab.click("Undo")
  for tool in ["Coil", "Bridge", "Flat"] {
    tab.click(tool)
    point_to(tab, vec2(0, 0))
    tab.pointer_down()
    for key in keys.words() { tab.press(key) }
    for x in [50, 100] { point_to(tab, vec2(F32(x), 0)) }
    tab.pointer_up()
    expect tab.is_disabled("Undo")
  }

  draw(tab, [vec2(0, 0), vec2(100, 0)])
  expect tab.is_enabled("Undo")
}

// ## A draft that can't be laid

type Hand = finger | mouse | keyboard

test "a refused draft is drawn and explained, but adds no crossing, time or meeting" {
  set_time_limit(12m)
  (tab, exit) = (open_world(is_phone: true), Valley.numbered(0).exit.at)
  tab.set_frame_rate(10)
  for button in ["Pause", "New", "Long Meadow", "Heights"] { tab.click(button) }
  for at in meadow_coils { touch(tab, [at]) }
  send_by_keys(tab, ["end"])
  wait(6s)

  (x, y) = pixel_of(exit, window: window_of(tab))
  match each(Hand.finger, :mouse, :keyboard) {
    :finger => touch(tab, [exit])
    // After a piece is laid, there's no draft until the pointer has moved away.
    :mouse => for short in [10.0, 0.0] { tab.point_at(map(), x - short, y) }
    :keyboard => {
      // The cross starts in the middle, and each press moves it by 10 pixels.
      for _ in 0..((x - 195.0) / 10.0).round().to_int_clamped() {
        tab.press_in(map(), "shift+right")
      }

      for _ in 0..((400.0 - y) / 10.0).round().to_int_clamped() { tab.press("shift+up") }
      tab.press("enter")
    }
  }

  wait(400ms)
  expect advice_on(tab) == "That arrives 130 m above the tunnel. Descend for longer first."
  expect tab.count(css(".pin.meeting")) == 0 and legend_on(tab) == ["Far tunnel, 110 m"]

  // The draft takes up the last hundredth of the side view.
  expect column_at(tab, 199, 200).any(is_draft_line)

  tab.tap("Crossings")
  expect tab.texts(css(".timetable tbody tr:first-child > :last-child"))
    == ["Occupied for 58 min 14 s more"]
  expect tab.texts(css(".timetable"))[0].contains("of 3,462")
}
