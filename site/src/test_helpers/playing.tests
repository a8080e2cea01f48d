// Steps that the page's tests share.
//
// Each of those tests begins with `set_time_limit(12m)`. They run the whole game in Chromium, on a
// GPU that's drawn in software, and many take longer than the usual 30 seconds when the machine is
// busy. The limit is only there to end a test that hangs. Stet takes it only as a literal in the
// test's own block, so it can't be set here.
import shading { Vec2, vec2 }
import test_tabs { BrowserTab, becomes_true, css, open_blank_tab, wait }
import ../camera { Camera }
import ../valley { Valley }
import ./sights { Area }

// The window that a test has, unless it asks for a phone's.
pub const laptop = vec2(950, 600)

// The side view has a canvas too.
pub fn map() -> Text { css("main > canvas") }

// A GPU that's drawn in software is slow. So after the first frame, the tab only draws on `look`.
// The ground is made on that first frame, which a test can skip if it doesn't look at the ground.
pub fn open_world(has_ground: Bool = false, is_phone: Bool = false) -> BrowserTab {
  tab = open_blank_tab()
  tab.add_gpu()
  if is_phone { tab.add_touch_screen() }
  if is_phone { tab.resize(390, 800) } else { tab.resize(950, 600) }
  tab.set_gpu_drawing(has_ground)
  tab.visit("/")
  wait(34ms)
  tab.set_gpu_drawing(false)
  tab
}

pub fn look(tab: BrowserTab) {
  tab.set_gpu_drawing(true)
  wait(17ms)
  tab.set_gpu_drawing(false)
}

// The rest take places on the map, and expect the whole valley to be in view.
pub fn pixel_of(at: Vec2, window: Vec2 = laptop) -> (F64, F64) {
  pixel = Camera { window }.to_window(at)
  (F64(pixel.x), F64(pixel.y))
}

pub fn area_of(tab: BrowserTab, selector: Literal) -> Area {
  box = tab.bounding_box(css(selector))
  Area { at: vec2(F32(box.x), F32(box.y)), size: vec2(F32(box.width), F32(box.height)) }
}

pub fn window_of(tab: BrowserTab) -> Vec2 { area_of(tab, "main > canvas").size }

// A finger comes down at the first place, and is lifted at the last. The window may be any size.
pub fn touch(tab: BrowserTab, stroke: [Vec2]) {
  window = window_of(tab)
  for index, at in stroke {
    (x, y) = pixel_of(at, window: window)
    if index == 0 { tab.finger_down(map(), x, y) } else { tab.finger_move(map(), x, y) }
  }

  tab.finger_up()
  wait(200ms)
}

pub fn point_to(tab: BrowserTab, at: Vec2) {
  (x, y) = pixel_of(at)
  tab.point_at(map(), x, y)
  wait(34ms)
}

// Presses at the first place, and is still pressing at the last.
pub fn drag_through(tab: BrowserTab, stroke: [Vec2]) {
  point_to(tab, stroke[0])
  tab.pointer_down()
  for at in stroke[1..] { point_to(tab, at) }
}

// Presses at the first place, and lets go at the last.
pub fn draw(tab: BrowserTab, stroke: [Vec2]) {
  drag_through(tab, stroke)
  tab.pointer_up()
  wait(34ms)
}

pub fn enter_aim_height(tab: BrowserTab, text: Str) {
  tab.type("Aim height", text)
  tab.press("enter")
  wait(34ms)
}

// Lays the last piece, and waits for the train to leave.
pub fn see_train_out(tab: BrowserTab, valley: Int = 0) {
  draw(tab, [Valley.numbered(valley).exit.at])
  expect tab.count(css(".pin.meeting")) == 0
  tab.set_frame_rate(5)
  tab.click("700×")
  expect becomes_true(90s, () => tab.count(css(".ending")) == 1)
}

// Scrolls to a button, and fails if anything else is over its middle.
pub fn reach_for(tab: BrowserTab, button: Str) {
  tab.focus(button)
  box = tab.bounding_box(button)
  tab.point_at(button, box.width / 2.0, box.height / 2.0)
}

// Every panel is wholly in the window, above the page's bottom margin, and none is over another.
pub fn check_panels(tab: BrowserTab, width: Int, height: Int) {
  boxes = tab.bounding_boxes(css(".tally, .menu, .heights, .ending, .advice, .toolbar > *"))
  for index, box in boxes {
    expect 0.0 <= box.x and box.x + box.width <= F64(width)
    expect 0.0 <= box.y and box.y + box.height <= F64(height - 10)
    expect not boxes[..index].any(other => other.overlaps(box))
  }

  for button in tab.texts(css(":is(.menu, .toolbar) button:enabled")) {
    box = tab.bounding_box(button)
    tab.point_at(button, box.width / 2.0, box.height / 2.0)
  }
}
