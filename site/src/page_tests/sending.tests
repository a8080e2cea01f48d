// Sending the engine to the reading. surveyor.tests has what the surveyor makes of that.
import test_tabs { BrowserTab, becomes_true, css, wait }
import ../test_helpers/colors { is_reading_mark, pixels_round }
import ../test_helpers/lines { meadow_coils, opening_loop }
import ../test_helpers/playing { check_panels, draw, look, open_world, see_train_out }
import ../test_helpers/plotting {
  no_reading, open_with_a_ramp, plot, reading_after, send_by_keys, tap_plot, x_of,
}
import ../test_helpers/showing { advice_on, clock_on, reading_on, track_on, wagons_in_view }

// The GPU is drawn in software, so each test sets a long time limit. See playing.tests.
with test_tabs

test "Enter sends the engine forward or back to the reading, and leaves the pace as it was" {
  set_time_limit(12m)
  tab = open_with_a_ramp()
  expect reading_after(tab, "enter") == no_reading and wagons_in_view(tab) == 0

  send_by_keys(tab, ["end"])
  for pause in [0s, 1s] {
    wait(pause)
    expect reading_on(tab) == "852 m along, 40 m up, the engine"
    expect wagons_in_view(tab) == 213 and clock_on(tab) == "09:03"
  }

  // Having no reading isn't the same as reading the first tunnel.
  for _ in 0..2 { tab.click("Heights") }
  expect reading_after(tab, "enter") == no_reading and wagons_in_view(tab) == 213

  send_by_keys(tab, ["home", "right"])
  expect reading_on(tab) == "100 m along, 28 m up, the engine"
  expect wagons_in_view(tab) == 25 and clock_on(tab) == "09:00"
  expect reading_after(tab, "home") == "0 m along, 24 m up, wagon 25"
  tab.click("5×")
  wait(1100ms)
  expect wagons_in_view(tab) == 30

  send_by_keys(tab, ["right", "right"])
  wait(500ms)
  expect wagons_in_view(tab) == 52 and reading_on(tab) == "200 m along, 32 m up, wagon 2"
}

fn open_with_three_coils() -> BrowserTab {
  tab = open_world()
  tab.set_frame_rate(5)
  for button in ["Pause", "New", "Long Meadow", "Aim"] { tab.click(button) }
  for at in meadow_coils { draw(tab, [at]) }
  tab.click("Heights")
  tab
}

fn first_crossing_says(tab: BrowserTab) -> Text {
  tab.click("Crossings")
  said = tab.texts(css(".timetable tbody tr:first-child > :last-child"))[0]
  tab.click("Close")
  said
}

const last_wagon = "There's the last wagon. The whole train is in view!"

test "the figures, the crossings, the advice and the result follow a train that's sent" {
  set_time_limit(12m)
  tab = open_with_three_coils()
  send_by_keys(tab, ["end"])
  expect reading_on(tab) == "99.1 km along, 126 m up, the engine" and tab.is_visible(last_wagon)
  expect wagons_in_view(tab) == 20_000 and clock_on(tab) == "15:52"
  expect first_crossing_says(tab) == "Occupied for 58 min 14 s more"
  expect track_on(tab) == "99.1 km / 80.0 km"

  // A last wagon that was out already isn't announced again.
  expect becomes_true(10s, () => not tab.is_visible(last_wagon))
  send_by_keys(tab, ["left"])
  expect wagons_in_view(tab) == 20_000 and not tab.is_visible(last_wagon)

  send_by_keys(tab, ["home", "right"])
  expect clock_on(tab) == "09:00" and track_on(tab) == "99.1 km / 80.0 km"
  expect first_crossing_says(tab) == "Free for 2 h 16 min, then occupied for 5 h 34 min"

  see_train_out(tab)
  tab.click("Pause")
  card = tab.texts(css(".ending"))
  send_by_keys(tab, ["home", "right"])
  expect tab.count(css(".ending")) == 0 and wagons_in_view(tab) == 25
  expect advice_on(tab) == "The line is through. Here it all comes."
  expect not tab.is_visible(last_wagon)

  send_by_keys(tab, ["end"])
  expect advice_on(tab) == "The whole train has been in view. Now see it out."
  expect tab.is_visible(last_wagon)
  tab.click("700×")
  expect becomes_true(40s, () => tab.count(css(".ending")) == 1)
  expect tab.texts(css(".ending")) == card and tab.count(css(".ending .done")) == 3
}

test "a rider goes with the engine that's sent, and keeps riding" {
  set_time_limit(12m)
  tab = open_with_a_ramp()
  for button in ["Ride", "Pause"] { tab.click(button) }
  send_by_keys(tab, ["end"])
  wait(1s)
  look(tab)
  expect tab.attribute("Ride", "aria-pressed") == "true" and wagons_in_view(tab) == 213

  // The reading's ring is round the railhead, and the engine's green boiler is inside it.
  expect reading_on(tab) == "852 m along, 40 m up, the engine"
  expect pixels_round(tab, 17.0).all(is_reading_mark)
  expect (pixels_round(tab, 0.0) + pixels_round(tab, 4.0)).any(color => color.g > color.r + 20)

  send_by_keys(tab, ["home", "right"])
  look(tab)
  expect tab.attribute("Ride", "aria-pressed") == "true"
    and pixels_round(tab, 17.0).all(is_reading_mark)
}

fn click_here(tab: BrowserTab, times: Int) {
  for _ in 0..times {
    tab.pointer_down()
    tab.pointer_up()
  }
}

test "a double click or a double tap sends the engine, but single ones and drags only read" {
  set_time_limit(12m)
  tab = open_with_a_ramp()
  tab.set_frame_rate(5)
  (near, far) = (x_of(tab, 50, 213), x_of(tab, 188, 213))
  tab.point_at(plot(), far, 40.0)
  for is_touch in [false, false, true, true] {
    if is_touch { tap_plot(tab, far, times: 1) } else { click_here(tab, times: 1) }
    expect reading_on(tab) == "752 m along, 40 m up" and wagons_in_view(tab) == 0
    wait(1s)
  }

  // These come in quick pairs, and end where they began.
  for _ in 0..2 { tab.right_click(plot()) }
  tab.point_at(plot(), far, 40.0)
  for _ in 0..2 {
    tab.pointer_down()
    for x in [near, far] { tab.point_at(plot(), x, 40.0) }
    tab.pointer_up()
  }

  expect reading_on(tab) == "752 m along, 40 m up" and wagons_in_view(tab) == 0

  click_here(tab, times: 2)
  expect reading_on(tab) == "752 m along, 40 m up, the engine" and wagons_in_view(tab) == 188
  tap_plot(tab, near, times: 2)
  expect reading_on(tab) == "200 m along, 32 m up, the engine" and wagons_in_view(tab) == 50
}

test "a slow double click counts if the browser says so, unless it ends in a drag" {
  set_time_limit(12m)
  tab = open_with_a_ramp()
  tab.set_frame_rate(5)
  for (let_go_at, wagons) in [(50, 0), (188, 188)] {
    wait(1s)
    tab.point_at(plot(), x_of(tab, 188, 213), 40.0)
    click_here(tab, times: 1)
    wait(480ms)
    tab.pointer_down()
    tab.point_at(plot(), x_of(tab, let_go_at, 213), 40.0)
    tab.pointer_up()
    tab.fire_event(plot(), "dblclick")
    expect wagons_in_view(tab) == wagons
  }
}

// The figures come back as the card goes, and push the menu under the finger.
test "on a phone, a double tap takes the result away, keeps its reading and presses no button" {
  set_time_limit(12m)
  tab = open_world()
  see_train_out(tab)
  for button in ["Pause", "Heights"] { tab.click(button) }
  tab.resize(360, 640)
  tap_plot(tab, 192.0, times: 2, y: 6.0)
  wait(1s)
  expect reading_on(tab) == "10.5 km along, 50 m up, the engine"
  expect tab.count(css(".ending, dialog")) == 0
  check_panels(tab, 360, 640)
}

test "an engine that's sent past a meeting waits for its wagon, and the reading stays beyond it" {
  set_time_limit(12m)
  tab = open_world()
  for button in ["Pause", "Heights", "Flat"] { tab.click(button) }
  draw(tab, opening_loop)
  send_by_keys(tab, ["end"])
  expect reading_on(tab) == "19.4 km along, 74 m up" and clock_on(tab) == "10:20"
  expect advice_on(tab).starts_with("The engine is waiting for its own wagon 291,")
}
