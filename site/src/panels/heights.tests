import shading { vec2 }
import test_tabs { BoundingBox, BrowserTab, css, wait }
import ../camera { Camera }
import ../test_helpers/lines { meadow_coils, opening_loop }
import ../test_helpers/playing {
  check_panels, draw, enter_aim_height, map, open_world, reach_for, see_train_out,
}
import ../test_helpers/plotting { reading_after, send_by_keys }
import ../test_helpers/showing { advice_on, figures_on, reading_on, result_on, track_on }
import ../valley { Valley }

with test_tabs

const windows = [(360, 640), (640, 360), (390, 800), (950, 600)]

test "in a small window, the side view leaves room for every button, the advice and a coil" {
  set_time_limit(12m)
  tab = open_world()
  tab.set_frame_rate(5)
  for button in ["Pause", "New", "Long Meadow", "Heights"] { tab.click(button) }
  for at in meadow_coils { draw(tab, [at]) }
  tab.click("Aim")
  for (width, height) in windows {
    tab.resize(width, height)
    enter_aim_height(tab, "{height / 4}")
    wait(400ms)
    expect tab.value("Aim height") == "{height / 4}"

    // This is the longest advice that there is.
    expect advice_on(tab).contains("That takes at least 4.4 km of track.")
    check_panels(tab, width, height)

    // The far tunnel is in the clear, and so is the middle of the valley.
    camera = Camera { window: vec2(F32(width), F32(height)) }
    for at in [Valley.numbered(0).exit.at, vec2(300, 0)] {
      pixel = camera.to_window(at)
      spot = BoundingBox {
        x: F64(pixel.x) - 10.0,
        y: F64(pixel.y) - 10.0,
        width: 20.0,
        height: 20.0,
      }

      expect not tab.bounding_boxes(css(".heights, .menu, .advice")).any(box => box.overlaps(spot))
      tab.point_at(map(), F64(pixel.x), F64(pixel.y))
    }

    tab.pointer_down()
    tab.pointer_up()
    expect track_on(tab) != "99.1 km / 80.0 km"
    tab.click("Undo")
    expect track_on(tab) == "99.1 km / 80.0 km"
  }
}

test "three aimed coils and the advised click finish the line, and the side view leaves its result clear" {
  set_time_limit(12m)
  tab = open_world()
  tab.set_frame_rate(5)
  for button in ["New", "Long Meadow", "Aim"] { tab.click(button) }
  for at in meadow_coils { draw(tab, [at]) }
  for (tool, advice) in [
    ("Flat", ", but no straight way to the far tunnel. Draw a way round, or undo."),
    ("Look", ". Now click the far tunnel."),
    ("Coil", ". Now click the far tunnel."),
  ] {
    tab.click(tool)
    expect advice_on(tab) == "There's room for the whole train{advice}"
  }

  see_train_out(tab)
  tab.click("Heights")
  expect result_on(tab).starts_with("100.3 km of track")
  for (width, height) in windows {
    tab.resize(width, height)
    check_panels(tab, width, height)

    // All of the card shows, with no need to scroll.
    card = tab.bounding_box(css(".ending"))
    for part in tab.bounding_boxes(css(".ending > *")) {
      expect card.y <= part.y and part.y + part.height <= card.y + card.height
    }

    for button in ["Run it again", "Next valley"] { reach_for(tab, button) }
  }

  tab.resize(640, 360)
  tab.click("Next valley")
  expect figures_on(tab) == ["0 m / 80.0 km", "24 m / 210 m"]
}

const pieces_taken_up = "The surveyor took up your last 2 pieces, to get rid of a meeting."

// The surveyor is on and has laid one piece. The player's two come after it, and have a meeting.
fn pause_with_surveyor_and_meeting() -> BrowserTab {
  tab = open_world()
  tab.set_frame_rate(5)
  for button in ["Pause", "Heights", "Surveyor", "Flat"] { tab.click(button) }
  expect track_on(tab) != "17.6 km / 80.0 km"
  draw(tab, opening_loop)
  tab.click("Coil")
  draw(tab, [vec2(0, 0)])
  expect tab.count(css(".pin.meeting")) == 1
  tab
}

test "sending the engine in a pause costs no track, and the surveyor waits for the train to run" {
  set_time_limit(12m)
  tab = pause_with_surveyor_and_meeting()
  (track, reading) = (track_on(tab), reading_after(tab, "end"))
  tab.press("enter")
  for _ in 0..5 {
    wait(1s)
    expect track_on(tab) == track and reading_on(tab) == reading
    expect not tab.is_visible(pieces_taken_up)
  }

  expect advice_on(tab).starts_with("The engine is waiting for its own wagon")
  expect tab.attribute("Surveyor", "aria-pressed") == "true"
  tab.click("5×")
  wait(400ms)
  expect tab.is_visible(pieces_taken_up) and tab.count(css(".pin.meeting")) == 0
}

test "turning the surveyor on in a pause lays just one piece, though the engine is at its end" {
  set_time_limit(12m)
  tab = open_world()
  tab.set_frame_rate(5)
  for button in ["Pause", "Heights", "Surveyor"] { tab.click(button) }
  track = track_on(tab)
  send_by_keys(tab, ["end"])
  wait(1s)
  expect track_on(tab) == track and reading_on(tab).ends_with(", the engine")

  tab.press("p")
  wait(400ms)
  expect track_on(tab) != track
  for button in ["Undo", "Undo"] { tab.click(button) }
  expect track_on(tab) == "17.6 km / 80.0 km"
}
