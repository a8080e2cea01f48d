import test_tabs { css }
import ../test_helpers/playing { open_world }

test "Help explains Aim, Heights, sending the engine and the advice, and lists their keys"
    with test_tabs {
  set_time_limit(12m)
  tab = open_world()
  tab.click("Help")
  for topic in ["Aim rises", "Heights shows", "Double-click or double-tap", "The advice says"] {
    expect tab.texts(css(".help li")).any(item => item.starts_with(topic))
  }

  for command in [
    "Aim", "Heights", "Read the start", "Read the end", "Back 100 m", "On 100 m", "Send the engine",
  ] {
    expect tab.texts(css(".help dt")).has(command)
  }
}
