// The panels fit the window, and cover no button.
import shading { Vec2, vec2 }
import test_tabs { BoundingBox, BrowserTab, becomes_true, css, wait }
import ../camera { Camera }
import ../test_helpers/lines { meadow_coils }
import ../test_helpers/playing {
  area_of, check_panels, draw, enter_aim_height, map, open_world, reach_for, see_train_out,
}
import ../test_helpers/showing { advice_on, figures_on, result_on, track_on }
import ../test_helpers/sights { Area }
import ../valley { Valley }

// The GPU is drawn in software, so each test sets a long time limit. See playing.tests.
with test_tabs

const windows = [(360, 640), (640, 360), (390, 800), (950, 600)]

// ## With a result

fn is_card_over(tab: BrowserTab, selector: Literal) -> Bool {
  card = tab.bounding_box(css(".ending"))
  tab.bounding_boxes(css(selector)).any(box => box.overlaps(card))
}

test "on a phone, the result's card covers no other button, and its own can be pressed" {
  set_time_limit(12m)
  tab = open_world()
  tab.click("Level")
  draw(tab, [vec2(-300, 0)])
  see_train_out(tab)
  for (width, height) in windows {
    tab.resize(width, height)
    expect becomes_true(90s, () => tab.count(css(".ending")) == 1)
    expect result_on(tab) == "51.1 km of track, with 1,481 bridges and 0 flat crossings."
    expect not is_card_over(tab, ".menu button, .toolbar button")
    reach_for(tab, "Next valley")
    tab.click(if width == 950 { "Next valley" } else { "Run it again" })
    expect tab.count(css(".ending")) == 0
  }

  expect figures_on(tab) == ["0 m / 80.0 km", "24 m / 210 m"]
}

fn is_within(inner: Area, outer: Area) -> Bool {
  Area { at: inner.at - outer.at + 1, size: inner.size }.is_inside(outer.size + 2)
}

// The sizes include those on each side of where the layout changes.
test "in any window, the result's card is clear of every panel, and all of it can be reached" {
  set_time_limit(12m)
  tab = open_world()
  see_train_out(tab)
  width = each(320, 360, 480, 559, 560, 640, 680, 681, 844, 1920)
  for height in [240, 320, 360, 480, 481, 640, 1080] {
    tab.resize(width, height)
    expect not is_card_over(tab, ".tally, .menu, .advice, .toolbar > *")
    expect not tab.bounding_box(css(".tally")).overlaps(tab.bounding_box(css(".menu")))
    expect not tab.overflows_horizontally(css(".ending"))

    window = Area { at: Vec2.zero(), size: vec2(F32(width), F32(height)) }
    for button in ["Surveyor", "Help", "700×", "Run it again", "Next valley"] {
      reach_for(tab, button)
    }

    // Its words run down from the heading to the buttons, so it's enough to reach both ends.
    expect is_within(area_of(tab, ".ending .primary"), window)

    // One turn of the wheel scrolls the card, and the next scrolls the page, if that scrolls too.
    for _ in 0..2 { tab.scroll_by(css(".ending"), 0.0, -1000.0) }
    heading = area_of(tab, ".ending h2")
    expect is_within(heading, area_of(tab, ".ending")) and is_within(heading, window)
  }
}

// ## With the side view

test "in a small window, the side view leaves room for every button, the advice and a coil" {
  set_time_limit(12m)
  tab = open_world()
  tab.set_frame_rate(5)
  for button in ["Pause", "New", "Long Meadow", "Heights"] { tab.click(button) }
  for at in meadow_coils { draw(tab, [at]) }
  tab.click("Aim")
  for (width, height) in windows {
    tab.resize(width, height)
    enter_aim_height(tab, "{height / 4}")
    wait(400ms)
    expect tab.value("Aim height") == "{height / 4}"

    // This is the longest advice that there is.
    expect advice_on(tab).contains("That takes at least 4.4 km of track.")
    check_panels(tab, width, height)

    // The far tunnel is in the clear, and so is the middle of the valley.
    camera = Camera { window: vec2(F32(width), F32(height)) }
    for at in [Valley.numbered(0).exit.at, vec2(300, 0)] {
      pixel = camera.to_window(at)
      spot = BoundingBox {
        x: F64(pixel.x) - 10.0,
        y: F64(pixel.y) - 10.0,
        width: 20.0,
        height: 20.0,
      }

      expect not tab.bounding_boxes(css(".heights, .menu, .advice")).any(box => box.overlaps(spot))
      tab.point_at(map(), F64(pixel.x), F64(pixel.y))
    }

    tab.pointer_down()
    tab.pointer_up()
    expect track_on(tab) != "99.1 km / 80.0 km"
    tab.click("Undo")
    expect track_on(tab) == "99.1 km / 80.0 km"
  }
}

test "three aimed coils and the advised click finish the line, and the side view leaves its result clear" {
  set_time_limit(12m)
  tab = open_world()
  tab.set_frame_rate(5)
  for button in ["New", "Long Meadow", "Aim"] { tab.click(button) }
  for at in meadow_coils { draw(tab, [at]) }
  for (tool, advice) in [
    ("Flat", ", but no straight way to the far tunnel. Draw a way round, or undo."),
    ("Look", ". Now click the far tunnel."),
    ("Coil", ". Now click the far tunnel."),
  ] {
    tab.click(tool)
    expect advice_on(tab) == "There's room for the whole train{advice}"
  }

  see_train_out(tab)
  tab.click("Heights")
  expect result_on(tab).starts_with("100.3 km of track")
  for (width, height) in windows {
    tab.resize(width, height)
    check_panels(tab, width, height)

    // All of the card shows, with no need to scroll.
    card = tab.bounding_box(css(".ending"))
    for part in tab.bounding_boxes(css(".ending > *")) {
      expect card.y <= part.y and part.y + part.height <= card.y + card.height
    }

    for button in ["Run it again", "Next valley"] { reach_for(tab, button) }
  }

  tab.resize(640, 360)
  tab.click("Next valley")
  expect figures_on(tab) == ["0 m / 80.0 km", "24 m / 210 m"]
}
