// Steps for the page's tests that use the side view.
import shading { vec2 }
import test_tabs { BrowserTab, TestColor, css }
import ./playing { draw, enter_aim_height, open_world }
import ./showing { reading_on }

pub const no_reading = "Point to read. Double-click to send the engine."

pub fn plot() -> Text { css(".heights canvas") }

// Its line is 213 steps long, and climbs from 24 m to 40 m in the first 100.
pub fn open_with_a_ramp() -> BrowserTab {
  tab = open_world()
  for button in ["Pause", "New", "Long Meadow", "Bridge", "Aim"] { tab.click(button) }
  enter_aim_height(tab, "40")
  draw(tab, [vec2(0, 0)])
  tab.click("Heights")
  tab
}

// Where a place is on a plot of so many steps.
pub fn x_of(tab: BrowserTab, place: Int, steps: Int) -> F64 {
  42.0 + F64(place) / F64(steps) * (tab.bounding_box(plot()).width - 52.0)
}

// The colors down the plot at a place.
pub fn column_at(tab: BrowserTab, place: Int, steps: Int) -> List<TestColor> {
  box = tab.bounding_box(plot())
  x = x_of(tab, place, steps)
  List.filled_by(box.height.to_int_clamped(13, 200) - 13, y => tab.color_at(plot(), x, F64(y)))
}

pub fn reading_after(tab: BrowserTab, key: Str) -> Text {
  tab.press_in(plot(), key)
  reading_on(tab)
}

// Reads a place by these keys, and sends the engine there.
pub fn send_by_keys(tab: BrowserTab, presses: [Str]) {
  for press in presses { tab.press_in(plot(), press) }
  tab.press_in(plot(), "enter")
}

pub fn tap_plot(tab: BrowserTab, x: F64, times: Int, y: F64 = 40.0) {
  for _ in 0..times {
    tab.finger_down(plot(), x, y)
    tab.finger_up()
  }
}
