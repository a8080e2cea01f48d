// The card that ends a game: its counts, its stars and its buttons.
import shading { vec2 }
import test_tabs { becomes_true, css, wait }
import ../game { Game }
import ../test_helpers/lines { strokes_for }
import ../test_helpers/playing { draw, open_world, see_train_out }
import ../test_helpers/showing {
  advice_on, clock_on, figures_on, result_on, rows_for, track_on, wagons_in_view,
}

// The GPU is drawn in software, so each test sets a long time limit. See playing.tests.
with test_tabs

test "README.md's first game earns two stars" {
  set_time_limit(12m)
  tab = open_world()
  tab.set_frame_rate(5)
  tab.click("Aim")
  for at in [vec2(0, 0), vec2(-470, -30), vec2(0, 0)] { draw(tab, [at]) }
  expect advice_on(tab) == "There's room for the whole train. Now click the far tunnel."
  see_train_out(tab)
  expect tab.is_visible("All twenty thousand") and tab.count(css(".ending .done")) == 2
  expect result_on(tab) == "117.9 km of track, with 436 bridges and 0 flat crossings."
}

test "a short line lets the train out, but never has all of it in view" {
  set_time_limit(12m)
  tab = open_world()
  tab.set_frame_rate(5)
  tab.click("700×")
  draw(tab, [Game.opening().valley.exit.at])
  expect becomes_true(40s, () => tab.is_visible("Longer than the railway"))
  expect tab.count(css(".ending .done")) == 1
  expect result_on(tab) == "18.9 km of track, with 24 bridges and 0 flat crossings."

  tab.click("Run it again")
  wait(1s)
  expect tab.count(css(".ending")) == 0 and 0 < wagons_in_view(tab) < 1000
}

test "the star for the whole train is given for 20,000 wagons in view, and not for 19,999" {
  set_time_limit(12m)
  (tab, places) = (open_world(), each(19_999, 20_000))
  tab.click("Level")
  for stroke in strokes_for(places)[..2] { draw(tab, stroke) }
  see_train_out(tab)

  is_whole = places == 20_000
  star = if is_whole { "★" } else { "☆" }
  expect tab.texts(css(".ending h2"))
    == [if is_whole { "All twenty thousand" } else { "Longer than the railway" }]
  expect tab.texts(css(".ending li")) == [
    "★Out the other side",
    "{star}The whole train in view at once ({places.with_commas()} were)",
    "☆A flat crossing, taken after the tail had cleared it",
  ]
  expect tab.count(css(".ending .done")) == if is_whole { 2 } else { 1 }
}

test "flat crossings that are taken after the tail has cleared them earn the third star" {
  set_time_limit(12m)
  tab = open_world()
  for button in ["New", "Long Meadow", "Bridge", "Descend"] { tab.click(button) }
  draw(tab, [vec2(-100, -170)])
  for button in ["Coil", "Level"] { tab.click(button) }
  for _ in 0..3 { draw(tab, [vec2(330, -20), vec2(600, -20)]) }
  for button in ["Bridge", "Level"] { tab.click(button) }
  draw(tab, [vec2(0, 200)])
  for button in ["Flat", "Descend"] { tab.click(button) }
  draw(tab, [vec2(0, 200), vec2(-600, 100), vec2(-350, 0), vec2(-350, -190)])
  for button in ["Coil", "Climb"] { tab.click(button) }
  draw(tab, [vec2(-450, 50), vec2(-250, 50)])
  see_train_out(tab)
  expect result_on(tab) == "120.9 km of track, with 584 bridges and 2 flat crossings."
  expect tab.count(css(".ending .done")) == 3
  expect rows_for(tab, [316, 317])
    == ["316 Flat crossing The tail has passed", "317 Flat crossing The tail has passed"]
}

test "a short way through Horseshoe has a result, and Next valley goes round to Long Meadow" {
  set_time_limit(12m)
  tab = open_world()
  for button in ["New", "Horseshoe", "Bridge", "Level"] { tab.click(button) }
  for at in [vec2(-400, -100), vec2(-400, 200)] { draw(tab, [at]) }
  see_train_out(tab, valley: 2)
  expect result_on(tab) == "1.0 km of track, with 0 bridges and 0 flat crossings."
  expect tab.texts(css(".ending li"))[1] == "☆The whole train in view at once (269 were)"

  tab.click("Next valley")
  expect figures_on(tab) == ["0 m / 80.0 km", "24 m / 110 m"]
}

test "Run it again takes the result away, and keeps the track and the clock" {
  set_time_limit(12m)
  tab = open_world()
  see_train_out(tab)
  tab.click("Pause")
  time = clock_on(tab)
  tab.click("Run it again")
  wait(1s)
  expect tab.count(css(".ending")) == 0 and wagons_in_view(tab) == 0
  expect track_on(tab) == "18.9 km / 80.0 km" and clock_on(tab) == time
}
