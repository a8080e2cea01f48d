// Descend, Level, Climb and Aim, and the field for the aim height.
import shading { vec2 }
import test_tabs { css, wait }
import ../test_helpers/lines { meadow_loop_to }
import ../test_helpers/playing { draw, enter_aim_height, open_world, pixel_of, point_to }
import ../test_helpers/showing { advice_on, choices_on, height_on }

// The GPU is drawn in software, so each test sets a long time limit. See playing.tests.
with test_tabs

test "Aim lays a line to the height that's entered, which each new game starts at the far tunnel's" {
  set_time_limit(12m)
  tab = open_world()
  expect not tab.is_visible("Aim height")
  for button in ["New", "Long Meadow", "Bridge", "Aim"] { tab.click(button) }
  expect tab.is_visible("Aim height") and tab.value("Aim height") == "110"

  // The draft follows the field, though the pointer hasn't moved.
  point_to(tab, vec2(0, 0))
  expect advice_on(tab) == "Room for 213 more wagons, ending 58 m up, 52 m below the far tunnel."
  enter_aim_height(tab, "40")
  expect advice_on(tab) == "Room for 213 more wagons, ending 40 m up, 70 m below the far tunnel."
  draw(tab, [vec2(0, 0)])
  expect height_on(tab) == "40 m / 110 m"

  enter_aim_height(tab, "30")
  draw(tab, [vec2(400, 0)])
  expect height_on(tab) == "30 m / 110 m"

  tab.click("Flat")
  enter_aim_height(tab, "1")
  point_to(tab, vec2(150, -320))
  expect advice_on(tab) == "Room for 124 more wagons, ending 22 m up, 88 m below the far tunnel."

  for button in ["New", "The Kettle"] { tab.click(button) }
  expect tab.value("Aim height") == "210"

  // Each of the line's 156 steps rises, from 24 m.
  draw(tab, [vec2(0, 0)])
  expect height_on(tab) == "49 m / 210 m"
}

test "the field takes whole meters from 1 to 300, and puts the old number back for anything else" {
  set_time_limit(12m)
  tab = open_world()
  tab.press("a")
  for meters in ["300", "1"] {
    enter_aim_height(tab, meters)
    for entry in ["0", "301", "12.5", "", "-5", "high", "99999999999999999999999"] {
      enter_aim_height(tab, entry)
      expect tab.value("Aim height") == meters
    }
  }

  // Its digits are the keys of the tools.
  tab.type("Aim height", "")
  for key in ["2", "3", "4", "tab"] { tab.press(key) }
  expect tab.value("Aim height") == "234"
  expect choices_on(tab) == ["Coil", "Aim", "100×"]
}

test "coils and lines each keep their grade, but share the aim height" {
  set_time_limit(12m)
  tab = open_world()
  for button in ["New", "Long Meadow", "Aim"] { tab.click(button) }
  enter_aim_height(tab, "30")
  tab.click("Bridge")
  expect not tab.is_visible("Aim height")
  tab.click("Aim")
  expect tab.value("Aim height") == "30"

  // A coil's last turn is 6 m above the rest.
  enter_aim_height(tab, "50")
  tab.click("Coil")
  draw(tab, [vec2(0, 0)])
  expect height_on(tab) == "56 m / 110 m"
}

test "a click or a touch on the map leaves the field, and lays track for the height that was typed" {
  set_time_limit(12m)
  tab = open_world()
  for button in ["New", "Long Meadow", "Bridge", "Aim"] { tab.click(button) }
  tab.type("Aim height", "40")
  if each(true, false) {
    draw(tab, [vec2(0, 0)])
  } else {
    (x, y) = pixel_of(vec2(0, 0))
    tab.finger_down(css("canvas"), x, y)
    wait(34ms)
    tab.finger_up()
  }

  expect height_on(tab) == "40 m / 110 m"
}

test "a coil still comes down if it would have a meeting with Level too" {
  set_time_limit(12m)
  tab = open_world()
  for button in ["Pause", "New", "Long Meadow", "Bridge", "Level"] { tab.click(button) }
  draw(tab, meadow_loop_to(-112))
  tab.click("Coil")
  for (grade, height) in [("Descend", "12 m"), ("Level", "30 m")] {
    tab.click(grade)
    point_to(tab, vec2(300, 0))
    wait(200ms)
    expect advice_on(tab)
      == "The engine would meet wagon 215. A bridge needs 125 m of run-up to clear it."

    draw(tab, [vec2(300, 0)])
    expect height_on(tab) == "{height} / 110 m"
    tab.click("Undo")
  }
}
