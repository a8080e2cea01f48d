// Reading a laid place off the side view.
import shading { Vec2, vec2 }
import test_tabs { BrowserTab, css, wait }
import ../test_helpers/colors { color_on_map, is_reading_mark }
import ../test_helpers/lines { opening_loop }
import ../test_helpers/playing { draw, look, map, open_world, point_to }
import ../test_helpers/plotting {
  column_at, no_reading, open_with_a_ramp, plot, reading_after, x_of,
}
import ../test_helpers/showing { advice_on, reading_on }
import ../valley { Valley }

// The GPU is drawn in software, so each test sets a long time limit. See playing.tests.
with test_tabs

// The middle of the ring's line is 17 pixels out, which is 34 m.
fn is_marked(tab: BrowserTab, at: Vec2) -> Bool {
  look(tab)
  [vec2(34, 0), vec2(0, 34), vec2(-34, 0), vec2(0, -34)].all(
    way => is_reading_mark(color_on_map(tab, at + way))
  )
}

test "the keys read the line, the reading follows the train, and it goes with its place" {
  set_time_limit(12m)
  tab = open_with_a_ramp()
  expect reading_on(tab) == no_reading
  expect reading_after(tab, "home") == "0 m along, 24 m up, the engine"
  expect reading_after(tab, "left") == "0 m along, 24 m up, the engine"
  expect reading_after(tab, "end") == "852 m along, 40 m up"

  tab.click("700×")
  wait(1s)
  expect reading_on(tab) == "852 m along, 40 m up, the engine"
  expect reading_after(tab, "right") == "852 m along, 40 m up, the engine"
  expect reading_after(tab, "left") == "752 m along, 40 m up, wagon 25"
  tab.press("home")
  expect reading_after(tab, "right") == "100 m along, 28 m up, wagon 188"
  wait(34ms)
  expect tab.is_disabled("Valley") and column_at(tab, 25, 213).any(is_reading_mark)

  spot = Valley.numbered(0).entrance.at.mix(vec2(0, 0), 25.0 / 213)
  expect is_marked(tab, spot)
  tab.click("Undo")
  expect reading_on(tab) == no_reading and not is_marked(tab, spot)
}

test "a mouse or a finger reads the nearest laid place, and changes nothing" {
  set_time_limit(12m)
  tab = open_with_a_ramp()
  figures = tab.texts(css(".tally"))

  // The draft goes as the mouse leaves the map, and the plot widens to fill its room.
  for at in [vec2(200, 0), vec2(400, 0)] { point_to(tab, at) }
  tab.point_at(plot(), x_of(tab, 50, 213) + 1.0, 40.0)
  expect reading_on(tab) == "200 m along, 32 m up"

  tab.finger_down(plot(), x_of(tab, 188, 213) - 1.0, 5.0)
  expect reading_on(tab) == "752 m along, 40 m up"
  tab.finger_move(plot(), 3.0, 40.0)
  tab.finger_up()
  expect reading_on(tab) == "0 m along, 24 m up, the engine"

  // The keyboard's draft stays, and takes up the right of the plot.
  tab.press_in(map(), "shift+down")
  for _ in 0..20 { tab.press("shift+right") }
  wait(34ms)
  expect advice_on(tab).starts_with("Room for")
  tab.finger_down(plot(), x_of(tab, 9, 10), 40.0)
  expect reading_on(tab) == "852 m along, 40 m up" and tab.texts(css(".tally")) == figures
}

test "a reading outlasts later pieces, but not the surveyor's taking it up, a new game or closing" {
  set_time_limit(12m)
  tab = open_world()
  for button in ["Pause", "Heights", "Flat"] { tab.click(button) }
  railhead = reading_after(tab, "end")
  expect railhead == "17.6 km along, 74 m up"
  draw(tab, opening_loop)
  for button in ["Surveyor", "Undo"] { tab.click(button) }
  expect reading_on(tab) == railhead

  // The surveyor's own piece is longer than the loop, so there's still track at that distance.
  draw(tab, opening_loop)
  expect reading_after(tab, "end") == "19.4 km along, 74 m up"
  tab.click("Surveyor")
  expect reading_on(tab) == no_reading

  for buttons in [["New", "Long Meadow"], ["Heights", "Heights"]] {
    expect reading_after(tab, "home") != no_reading
    for button in buttons { tab.click(button) }
    expect reading_on(tab) == no_reading
  }
}
