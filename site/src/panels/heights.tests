import shading { Vec2, vec2 }
import test_tabs { BoundingBox, BrowserTab, becomes_true, css, wait }
import ../camera { Camera }
import ../test_helpers/colors {
  color_on_map, is_draft_line, is_gold, is_ground, is_laid_line, is_meeting_line, is_reading_mark,
  is_tunnel_line, pixels_round,
}
import ../test_helpers/lines { meadow_coils, opening_loop }
import ../test_helpers/playing {
  drag_through, draw, enter_aim_height, look, map, open_world, point_to, reach_for, see_train_out,
}
import ../test_helpers/plotting {
  column_at, no_reading, open_with_a_ramp, plot, reading_after, send_by_keys, tap_plot, x_of,
}
import ../test_helpers/showing {
  advice_on, clock_on, figures_on, legend_on, reading_on, result_on, track_on, wagons_in_view,
}
import ../valley { Valley }

with test_tabs

test "Heights opens and closes a side view of the ground, the train, the far tunnel and the aim" {
  set_time_limit(12m)
  tab = open_world()
  expect not tab.is_visible(plot())
  for button in ["Pause", "Heights"] { tab.click(button) }
  wait(34ms)
  expect legend_on(tab) == ["Far tunnel, 110 m"]

  // The wagons near the first tunnel are blue, and those near the engine are red.
  column = column_at(tab, 100, 4402)
  wagon = column.find_where(color => color.b > color.r + 100) else panic("There's a wagon here.")
  expect column[..wagon].any(is_tunnel_line) and column[wagon..].any(is_ground)
  expect column_at(tab, 2330, 4402).any(color => color.r > color.g + 100)
  expect column_at(tab, 3000, 4402).any(is_laid_line) and not column.any(is_gold)

  // The aim's line is dashed, and this is on a dash.
  tab.click("Aim")
  enter_aim_height(tab, "200")
  expect legend_on(tab) == ["Far tunnel, 110 m", "Aim, 200 m"]
  aimed = column_at(tab, 20, 4402)
  tunnel = aimed.find_where(is_tunnel_line) else panic("The far tunnel's height is marked.")
  expect aimed[..tunnel].any(is_gold)

  // A new game's side view has none of the old track.
  for button in ["New", "The Kettle"] { tab.click(button) }
  wait(34ms)
  expect legend_on(tab) == ["Far tunnel, 210 m", "Aim, 210 m"]
  expect not column_at(tab, 3000, 4402).any(is_laid_line)
  tab.press("h")
  expect not tab.is_visible(plot())
}

test "the side view has a flat loop's meeting and both its roads, as it's drawn and once it's laid" {
  set_time_limit(12m)
  tab = open_world()
  for button in ["Pause", "Heights", "Flat", "Level"] { tab.click(button) }
  drag_through(tab, opening_loop)
  for is_laid in [false, true] {
    if is_laid { tab.pointer_up() }
    wait(34ms)
    expect legend_on(tab) == ["Far tunnel, 110 m", "Meeting, 19.3 km"]
    (first_road, between, second_road) =
      (column_at(tab, 4556, 4873), column_at(tab, 4700, 4873), column_at(tab, 4847, 4873))
    expect first_road.any(is_gold) and not first_road.any(is_meeting_line)
    expect second_road.any(is_gold) and second_road.any(is_meeting_line)
    expect between.any(is_laid_line) == is_laid and between.any(is_draft_line) != is_laid
  }

  tab.click("Undo")
  wait(34ms)
  expect legend_on(tab) == ["Far tunnel, 110 m"]
  for place in [4556, 4847] {
    expect not column_at(tab, place, 4873).any(color => is_gold(color) or is_meeting_line(color))
  }
}

// The middle of the ring's line is 17 pixels out, which is 34 m.
fn is_marked(tab: BrowserTab, at: Vec2) -> Bool {
  look(tab)
  [vec2(34, 0), vec2(0, 34), vec2(-34, 0), vec2(0, -34)].all(
    way => is_reading_mark(color_on_map(tab, at + way))
  )
}

test "the keys read the line, the reading follows the train, and it goes with its place" {
  set_time_limit(12m)
  tab = open_with_a_ramp()
  expect reading_on(tab) == no_reading
  expect reading_after(tab, "home") == "0 m along, 24 m up, the engine"
  expect reading_after(tab, "left") == "0 m along, 24 m up, the engine"
  expect reading_after(tab, "end") == "852 m along, 40 m up"

  tab.click("700×")
  wait(1s)
  expect reading_on(tab) == "852 m along, 40 m up, the engine"
  expect reading_after(tab, "right") == "852 m along, 40 m up, the engine"
  expect reading_after(tab, "left") == "752 m along, 40 m up, wagon 25"
  tab.press("home")
  expect reading_after(tab, "right") == "100 m along, 28 m up, wagon 188"
  wait(34ms)
  expect tab.is_disabled("Valley") and column_at(tab, 25, 213).any(is_reading_mark)

  spot = Valley.numbered(0).entrance.at.mix(vec2(0, 0), 25.0 / 213)
  expect is_marked(tab, spot)
  tab.click("Undo")
  expect reading_on(tab) == no_reading and not is_marked(tab, spot)
}

test "a mouse or a finger reads the nearest laid place, and changes nothing" {
  set_time_limit(12m)
  tab = open_with_a_ramp()
  figures = tab.texts(css(".tally"))

  // The draft goes as the mouse leaves the map, and the plot widens to fill its room.
  for at in [vec2(200, 0), vec2(400, 0)] { point_to(tab, at) }
  tab.point_at(plot(), x_of(tab, 50, 213) + 1.0, 40.0)
  expect reading_on(tab) == "200 m along, 32 m up"

  tab.finger_down(plot(), x_of(tab, 188, 213) - 1.0, 5.0)
  expect reading_on(tab) == "752 m along, 40 m up"
  tab.finger_move(plot(), 3.0, 40.0)
  tab.finger_up()
  expect reading_on(tab) == "0 m along, 24 m up, the engine"

  // The keyboard's draft stays, and takes up the right of the plot.
  tab.press_in(map(), "shift+down")
  for _ in 0..20 { tab.press("shift+right") }
  wait(34ms)
  expect advice_on(tab).starts_with("Room for")
  tab.finger_down(plot(), x_of(tab, 9, 10), 40.0)
  expect reading_on(tab) == "852 m along, 40 m up" and tab.texts(css(".tally")) == figures
}

test "a reading outlasts later pieces, but not the surveyor's taking it up, a new game or closing" {
  set_time_limit(12m)
  tab = open_world()
  for button in ["Pause", "Heights", "Flat"] { tab.click(button) }
  railhead = reading_after(tab, "end")
  expect railhead == "17.6 km along, 74 m up"
  draw(tab, opening_loop)
  for button in ["Surveyor", "Undo"] { tab.click(button) }
  expect reading_on(tab) == railhead

  // The surveyor's own piece is longer than the loop, so there's still track at that distance.
  draw(tab, opening_loop)
  expect reading_after(tab, "end") == "19.4 km along, 74 m up"
  tab.click("Surveyor")
  expect reading_on(tab) == no_reading

  for buttons in [["New", "Long Meadow"], ["Heights", "Heights"]] {
    expect reading_after(tab, "home") != no_reading
    for button in buttons { tab.click(button) }
    expect reading_on(tab) == no_reading
  }
}

const windows = [(360, 640), (640, 360), (390, 800), (950, 600)]

// Every panel is wholly in the window, above the page's bottom margin, and none is over another.
fn check_panels(tab: BrowserTab, width: Int, height: Int) {
  boxes = tab.bounding_boxes(css(".tally, .menu, .heights, .ending, .advice, .toolbar > *"))
  for index, box in boxes {
    expect 0.0 <= box.x and box.x + box.width <= F64(width)
    expect 0.0 <= box.y and box.y + box.height <= F64(height - 10)
    expect not boxes[..index].any(other => other.overlaps(box))
  }

  for button in tab.texts(css(":is(.menu, .toolbar) button:enabled")) {
    box = tab.bounding_box(button)
    tab.point_at(button, box.width / 2.0, box.height / 2.0)
  }
}

test "in a small window, the side view leaves room for every button, the advice and a coil" {
  set_time_limit(12m)
  tab = open_world()
  tab.set_frame_rate(5)
  for button in ["Pause", "New", "Long Meadow", "Heights"] { tab.click(button) }
  for at in meadow_coils { draw(tab, [at]) }
  tab.click("Aim")
  for (width, height) in windows {
    tab.resize(width, height)
    enter_aim_height(tab, "{height / 4}")
    wait(400ms)
    expect tab.value("Aim height") == "{height / 4}"

    // This is the longest advice that there is.
    expect advice_on(tab).contains("That takes at least 4.4 km of track.")
    check_panels(tab, width, height)

    // The far tunnel is in the clear, and so is the middle of the valley.
    camera = Camera { window: vec2(F32(width), F32(height)) }
    for at in [Valley.numbered(0).exit.at, vec2(300, 0)] {
      pixel = camera.to_window(at)
      spot = BoundingBox {
        x: F64(pixel.x) - 10.0,
        y: F64(pixel.y) - 10.0,
        width: 20.0,
        height: 20.0,
      }

      expect not tab.bounding_boxes(css(".heights, .menu, .advice")).any(box => box.overlaps(spot))
      tab.point_at(map(), F64(pixel.x), F64(pixel.y))
    }

    tab.pointer_down()
    tab.pointer_up()
    expect track_on(tab) != "99.1 km / 80.0 km"
    tab.click("Undo")
    expect track_on(tab) == "99.1 km / 80.0 km"
  }
}

test "three aimed coils and the advised click finish the line, and the side view leaves its result clear" {
  set_time_limit(12m)
  tab = open_world()
  tab.set_frame_rate(5)
  for button in ["New", "Long Meadow", "Aim"] { tab.click(button) }
  for at in meadow_coils { draw(tab, [at]) }
  for (tool, advice) in [
    ("Flat", ", but no straight way to the far tunnel. Draw a way round, or undo."),
    ("Look", ". Now click the far tunnel."),
    ("Coil", ". Now click the far tunnel."),
  ] {
    tab.click(tool)
    expect advice_on(tab) == "There's room for the whole train{advice}"
  }

  see_train_out(tab)
  tab.click("Heights")
  expect result_on(tab).starts_with("100.3 km of track")
  for (width, height) in windows {
    tab.resize(width, height)
    check_panels(tab, width, height)

    // All of the card shows, with no need to scroll.
    card = tab.bounding_box(css(".ending"))
    for part in tab.bounding_boxes(css(".ending > *")) {
      expect card.y <= part.y and part.y + part.height <= card.y + card.height
    }

    for button in ["Run it again", "Next valley"] { reach_for(tab, button) }
  }

  tab.resize(640, 360)
  tab.click("Next valley")
  expect figures_on(tab) == ["0 m / 80.0 km", "24 m / 210 m"]
}

// ## Sending the engine

test "Enter sends the engine forward or back to the reading, and leaves the pace as it was" {
  set_time_limit(12m)
  tab = open_with_a_ramp()
  expect reading_after(tab, "enter") == no_reading and wagons_in_view(tab) == 0

  send_by_keys(tab, ["end"])
  for pause in [0s, 1s] {
    wait(pause)
    expect reading_on(tab) == "852 m along, 40 m up, the engine"
    expect wagons_in_view(tab) == 213 and clock_on(tab) == "09:03"
  }

  // Having no reading isn't the same as reading the first tunnel.
  for _ in 0..2 { tab.click("Heights") }
  expect reading_after(tab, "enter") == no_reading and wagons_in_view(tab) == 213

  send_by_keys(tab, ["home", "right"])
  expect reading_on(tab) == "100 m along, 28 m up, the engine"
  expect wagons_in_view(tab) == 25 and clock_on(tab) == "09:00"
  expect reading_after(tab, "home") == "0 m along, 24 m up, wagon 25"
  tab.click("5×")
  wait(1100ms)
  expect wagons_in_view(tab) == 30

  send_by_keys(tab, ["right", "right"])
  wait(500ms)
  expect wagons_in_view(tab) == 52 and reading_on(tab) == "200 m along, 32 m up, wagon 2"
}

fn open_with_three_coils() -> BrowserTab {
  tab = open_world()
  tab.set_frame_rate(5)
  for button in ["Pause", "New", "Long Meadow", "Aim"] { tab.click(button) }
  for at in meadow_coils { draw(tab, [at]) }
  tab.click("Heights")
  tab
}

fn first_crossing_says(tab: BrowserTab) -> Text {
  tab.click("Crossings")
  said = tab.texts(css(".timetable tbody tr:first-child > :last-child"))[0]
  tab.click("Close")
  said
}

const last_wagon = "There's the last wagon. The whole train is in view!"

test "the figures, the crossings, the advice and the result follow a train that's sent" {
  set_time_limit(12m)
  tab = open_with_three_coils()
  send_by_keys(tab, ["end"])
  expect reading_on(tab) == "99.1 km along, 126 m up, the engine" and tab.is_visible(last_wagon)
  expect wagons_in_view(tab) == 20_000 and clock_on(tab) == "15:52"
  expect first_crossing_says(tab) == "Occupied for 58 min 14 s more"
  expect track_on(tab) == "99.1 km / 80.0 km"

  // A last wagon that was out already isn't announced again.
  expect becomes_true(10s, () => not tab.is_visible(last_wagon))
  send_by_keys(tab, ["left"])
  expect wagons_in_view(tab) == 20_000 and not tab.is_visible(last_wagon)

  send_by_keys(tab, ["home", "right"])
  expect clock_on(tab) == "09:00" and track_on(tab) == "99.1 km / 80.0 km"
  expect first_crossing_says(tab) == "Free for 2 h 16 min, then occupied for 5 h 34 min"

  see_train_out(tab)
  tab.click("Pause")
  card = tab.texts(css(".ending"))
  send_by_keys(tab, ["home", "right"])
  expect tab.count(css(".ending")) == 0 and wagons_in_view(tab) == 25
  expect advice_on(tab) == "The line is through. Here it all comes."
  expect not tab.is_visible(last_wagon)

  send_by_keys(tab, ["end"])
  expect advice_on(tab) == "The whole train has been in view. Now see it out."
  expect tab.is_visible(last_wagon)
  tab.click("700×")
  expect becomes_true(40s, () => tab.count(css(".ending")) == 1)
  expect tab.texts(css(".ending")) == card and tab.count(css(".ending .done")) == 3
}

test "a rider goes with the engine that's sent, and keeps riding" {
  set_time_limit(12m)
  tab = open_with_a_ramp()
  for button in ["Ride", "Pause"] { tab.click(button) }
  send_by_keys(tab, ["end"])
  wait(1s)
  look(tab)
  expect tab.attribute("Ride", "aria-pressed") == "true" and wagons_in_view(tab) == 213

  // The reading's ring is round the railhead, and the engine's green boiler is inside it.
  expect reading_on(tab) == "852 m along, 40 m up, the engine"
  expect pixels_round(tab, 17.0).all(is_reading_mark)
  expect (pixels_round(tab, 0.0) + pixels_round(tab, 4.0)).any(color => color.g > color.r + 20)

  send_by_keys(tab, ["home", "right"])
  look(tab)
  expect tab.attribute("Ride", "aria-pressed") == "true"
    and pixels_round(tab, 17.0).all(is_reading_mark)
}

fn click_here(tab: BrowserTab, times: Int) {
  for _ in 0..times {
    tab.pointer_down()
    tab.pointer_up()
  }
}

test "a double click or a double tap sends the engine, but single ones and drags only read" {
  set_time_limit(12m)
  tab = open_with_a_ramp()
  tab.set_frame_rate(5)
  (near, far) = (x_of(tab, 50, 213), x_of(tab, 188, 213))
  tab.point_at(plot(), far, 40.0)
  for is_touch in [false, false, true, true] {
    if is_touch { tap_plot(tab, far, times: 1) } else { click_here(tab, times: 1) }
    expect reading_on(tab) == "752 m along, 40 m up" and wagons_in_view(tab) == 0
    wait(1s)
  }

  // These come in quick pairs, and end where they began.
  for _ in 0..2 { tab.right_click(plot()) }
  tab.point_at(plot(), far, 40.0)
  for _ in 0..2 {
    tab.pointer_down()
    for x in [near, far] { tab.point_at(plot(), x, 40.0) }
    tab.pointer_up()
  }

  expect reading_on(tab) == "752 m along, 40 m up" and wagons_in_view(tab) == 0

  click_here(tab, times: 2)
  expect reading_on(tab) == "752 m along, 40 m up, the engine" and wagons_in_view(tab) == 188
  tap_plot(tab, near, times: 2)
  expect reading_on(tab) == "200 m along, 32 m up, the engine" and wagons_in_view(tab) == 50
}

test "a slow double click counts if the browser says so, unless it ends in a drag" {
  set_time_limit(12m)
  tab = open_with_a_ramp()
  tab.set_frame_rate(5)
  for (let_go_at, wagons) in [(50, 0), (188, 188)] {
    wait(1s)
    tab.point_at(plot(), x_of(tab, 188, 213), 40.0)
    click_here(tab, times: 1)
    wait(480ms)
    tab.pointer_down()
    tab.point_at(plot(), x_of(tab, let_go_at, 213), 40.0)
    tab.pointer_up()
    tab.fire_event(plot(), "dblclick")
    expect wagons_in_view(tab) == wagons
  }
}

// The figures come back as the card goes, and push the menu under the finger.
test "on a phone, a double tap takes the result away, keeps its reading and presses no button" {
  set_time_limit(12m)
  tab = open_world()
  see_train_out(tab)
  for button in ["Pause", "Heights"] { tab.click(button) }
  tab.resize(360, 640)
  tap_plot(tab, 192.0, times: 2, y: 6.0)
  wait(1s)
  expect reading_on(tab) == "10.5 km along, 50 m up, the engine"
  expect tab.count(css(".ending, dialog")) == 0
  check_panels(tab, 360, 640)
}

test "an engine that's sent past a meeting waits for its wagon, and the reading stays beyond it" {
  set_time_limit(12m)
  tab = open_world()
  for button in ["Pause", "Heights", "Flat"] { tab.click(button) }
  draw(tab, opening_loop)
  send_by_keys(tab, ["end"])
  expect reading_on(tab) == "19.4 km along, 74 m up" and clock_on(tab) == "10:20"
  expect advice_on(tab).starts_with("The engine is waiting for its own wagon 291,")
}

const pieces_taken_up = "The surveyor took up your last 2 pieces, to get rid of a meeting."

// The surveyor is on and has laid one piece. The player's two come after it, and have a meeting.
fn pause_with_surveyor_and_meeting() -> BrowserTab {
  tab = open_world()
  tab.set_frame_rate(5)
  for button in ["Pause", "Heights", "Surveyor", "Flat"] { tab.click(button) }
  expect track_on(tab) != "17.6 km / 80.0 km"
  draw(tab, opening_loop)
  tab.click("Coil")
  draw(tab, [vec2(0, 0)])
  expect tab.count(css(".pin.meeting")) == 1
  tab
}

test "sending the engine in a pause costs no track, and the surveyor waits for the train to run" {
  set_time_limit(12m)
  tab = pause_with_surveyor_and_meeting()
  (track, reading) = (track_on(tab), reading_after(tab, "end"))
  tab.press("enter")
  for _ in 0..5 {
    wait(1s)
    expect track_on(tab) == track and reading_on(tab) == reading
    expect not tab.is_visible(pieces_taken_up)
  }

  expect advice_on(tab).starts_with("The engine is waiting for its own wagon")
  expect tab.attribute("Surveyor", "aria-pressed") == "true"
  tab.click("5×")
  wait(400ms)
  expect tab.is_visible(pieces_taken_up) and tab.count(css(".pin.meeting")) == 0
}

test "turning the surveyor on in a pause lays just one piece, though the engine is at its end" {
  set_time_limit(12m)
  tab = open_world()
  tab.set_frame_rate(5)
  for button in ["Pause", "Heights", "Surveyor"] { tab.click(button) }
  track = track_on(tab)
  send_by_keys(tab, ["end"])
  wait(1s)
  expect track_on(tab) == track and reading_on(tab).ends_with(", the engine")

  tab.press("p")
  wait(400ms)
  expect track_on(tab) != track
  for button in ["Undo", "Undo"] { tab.click(button) }
  expect track_on(tab) == "17.6 km / 80.0 km"
}
