import test_tabs { BrowserTab, css, wait }
import ../playing { open_world, touch, window_of }
import ../sights { Area }

with test_tabs

fn label_on(tab: BrowserTab) -> Area {
  box = tab.bounding_box(css(".pin.crossing"))
  Area { at: vec2(F32(box.x), F32(box.y)), size: vec2(F32(box.width), F32(box.height)) }
}

test "on a phone, all of a crossing's label is in the window" {
  set_time_limit(12m)
  tab = open_world(is_phone: true)
  tab.set_frame_rate(10)
  for button in ["Pause", "Bridge"] { tab.tap(button) }
  touch(tab, [vec2(0, 0)])
  tab.tap("Look")
  for (width, height) in [(390, 800), (360, 640)] {
    tab.resize(width, height)
    wait(200ms)
    touch(tab, [vec2(-440, 0)])
    [kind, time] = tab.texts(css(".pin.crossing > *"))[..] else panic("There should be two lines.")
    expect kind.starts_with("Bridge, ") and time.starts_with("Free for ")
    expect label_on(tab).is_inside(window_of(tab))
  }
}
