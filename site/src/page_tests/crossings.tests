// Which crossings are bridges, and how Crossings lists them.
import shading { vec2 }
import test_tabs { css, wait }
import ../test_helpers/lines { opening_loop }
import ../test_helpers/playing { draw, open_world, see_train_out }
import ../test_helpers/showing { result_on, rows_for }

// The GPU is drawn in software, so each test sets a long time limit. See playing.tests.
with test_tabs

test "the timetable lists each crossing, and goes to the one that's chosen" {
  set_time_limit(12m)
  tab = open_world()
  tab.click("Crossings")
  expect tab.is_visible("The track doesn't cross itself yet.")
  for button in ["Close", "Bridge", "Level", "700×"] { tab.click(button) }
  draw(tab, opening_loop)
  wait(5s)

  // The line leaves the coil over all 24 of its rings, and then bridges itself.
  tab.click("Crossings")
  rows = tab.texts(css("tbody tr"))
  expect rows.size == 25 and rows[24] == "25 Bridge, 5 m over Occupied for 5 h 32 min more"
  tab.click("Show crossing 25")
  wait(3s)
  label = tab.bounding_box(css(".pin.crossing"))
  expect (label.x + label.width / 2.0 - 475.0).abs() < 3.0 and 300.0 < label.y < 330.0
}

test "a ramp that crosses another with just enough headroom is a bridge, and earns no star" {
  set_time_limit(12m)
  tab = open_world()
  tab.click("Level")
  draw(tab, [vec2(-300, 0)])
  see_train_out(tab)
  expect result_on(tab) == "51.1 km of track, with 1,481 bridges and 0 flat crossings."
  expect tab.texts(css(".ending .done")) == ["★Out the other side"]
  expect rows_for(tab, [543]) == ["543 Bridge, 5 m over The tail has passed"]
}

test "a level coil over the first has nothing but bridges" {
  set_time_limit(12m)
  tab = open_world()
  tab.click("Level")
  draw(tab, [vec2(-400, 0)])
  see_train_out(tab)
  expect result_on(tab) == "51.3 km of track, with 1,145 bridges and 0 flat crossings."
  expect rows_for(tab, [737, 823])
    == ["737 Bridge, 5 m over The tail has passed", "823 Bridge, 5 m over The tail has passed"]
}
