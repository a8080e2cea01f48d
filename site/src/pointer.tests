import test_tabs { BrowserTab, css, wait }
import ./playing { open_world, touch }

with test_tabs

// With Coil in hand, anything that's pointed at has a draft.
fn check_nothing_is_pointed_at(tab: BrowserTab) {
  tab.tap("Coil")
  wait(400ms)
  expect tab.texts(css(".advice"))
    == ["Lay track for 15,598 more wagons. Click open ground for a coil."]
  expect tab.texts(css(".pin")) == ["Far tunnel, 110 m"]
}

test "moving the map with a finger leaves no draft for the next tool" {
  set_time_limit(12m)
  tab = open_world(is_phone: true)
  tab.set_frame_rate(10)
  for button in ["Pause", "Look"] { tab.tap(button) }
  touch(tab, [vec2(-600, 0), vec2(-400, 0)])
  check_nothing_is_pointed_at(tab)
  tab.tap("Crossings")
  expect tab.is_visible("The track doesn't cross itself yet.")
}
