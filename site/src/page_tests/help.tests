// What Help and the buttons' tips explain.
import shading { vec2 }
import test_tabs { css, wait }
import ../test_helpers/playing { area_of, open_world }

// The GPU is drawn in software, so each test sets a long time limit. See playing.tests.
with test_tabs

test "Help explains Aim, Heights, sending the engine and the advice, and lists their keys" {
  set_time_limit(12m)
  tab = open_world()
  tab.click("Help")
  for topic in ["Aim rises", "Heights shows", "Double-click or double-tap", "The advice says"] {
    expect tab.texts(css(".help li")).any(item => item.starts_with(topic))
  }

  for command in [
    "Aim", "Heights", "Read the start", "Read the end", "Back 100 m", "On 100 m", "Send the engine",
  ] {
    expect tab.texts(css(".help dt")).has(command)
  }
}

test "Bridge's button says that it may cross flat, and all of that fits on a phone" {
  set_time_limit(12m)
  tab = open_world()
  tab.resize(360, 640)
  tab.hover("Bridge")
  wait(2s)
  expect tab.texts(css("[role=tooltip]")) == [
    "Draw track that ramps only where the engine would meet a wagon. It may cross flat where the tail has cleared",
  ]
  expect area_of(tab, "[role=tooltip]").is_inside(vec2(360, 640))
}
