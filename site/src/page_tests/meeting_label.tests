// Where the meeting's label goes. labeling.tests tries many more places, without the page.
import shading { Vec2, vec2 }
import test_tabs { BrowserTab, css, wait }
import ../game { Game }
import ../test_helpers/building { lay_stroke }
import ../test_helpers/lines { opening_loop }
import ../test_helpers/playing { area_of, draw, open_world }
import ../test_helpers/showing { rows_for }
import ../test_helpers/sights { covered_by, riding_camera, stop_sign }

// The GPU is drawn in software, so each test sets a long time limit. See playing.tests.
with test_tabs

// Lays a flat loop, lets the engine stop, and looks at the label from Ride, in two windows.
fn ride_to_meeting(stroke: [Vec2]) -> BrowserTab {
  var game = Game.opening()
  lay_stroke(edit game, :flat, stroke)
  game.run(5000.0)

  tab = open_world()
  for button in ["Flat", "Level", "700×"] { tab.click(button) }
  draw(tab, stroke)
  tab.set_frame_rate(10)
  wait(5s)
  tab.click("Ride")
  for (width, height) in [(950, 600), (390, 800)] {
    tab.resize(width, height)
    wait(4s)
    camera = riding_camera(game, vec2(F32(width), F32(height)))
    label = area_of(tab, ".pin.meeting")
    expect covered_by(label, game, camera) == []
    expect label.is_inside(camera.window) and label.distance_to(stop_sign(game, camera)) < 80

    // Nor is it hidden by the panels.
    menu = area_of(tab, ".menu")
    expect menu.at.y + menu.size.y < label.at.y
    expect label.at.y + label.size.y < area_of(tab, "main > footer").at.y
  }

  tab
}

test "from Ride, the meeting's label leaves the wagon, the crossing and the engine in sight" {
  set_time_limit(12m)
  tab = ride_to_meeting(opening_loop)
  expect tab.texts(css(".pin.meeting")) == ["Meets wagon 291"]
  expect rows_for(tab, [25]) == ["25 Flat crossing Occupied for good"]

  // It makes way for the crossing's own label, and goes when the meeting does.
  tab.click("Show crossing 25")
  wait(3s)
  expect tab.texts(css(".pin.crossing > *")) == ["Flat crossing", "Occupied for good"]
  expect not tab.bounding_box(css(".pin.meeting")).overlaps(tab.bounding_box(css(".pin.crossing")))
  tab.click("Undo")
  expect tab.texts(css(".pin")) == ["Far tunnel, 110 m"]
}

test "it does so when the engine is heading east, south or west too" {
  set_time_limit(12m)
  stroke: List<Vec2> = match each(0..3) {
    0 => [vec2(100, -200), vec2(100, 150), vec2(-100, 150), vec2(-100, 0), vec2(300, 0)]
    1 => [vec2(-100, 50), vec2(400, 50), vec2(400, -200), vec2(100, -200), vec2(100, 200)]
    else => [vec2(100, -200), vec2(100, 150), vec2(400, 150), vec2(400, 0), vec2(0, 0)]
  }

  expect ride_to_meeting(stroke).texts(css(".advice"))[0].starts_with("The engine is waiting")
}
