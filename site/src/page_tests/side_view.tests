// What Heights draws and marks.
import test_tabs { wait }
import ../test_helpers/colors {
  is_draft_line, is_gold, is_ground, is_laid_line, is_meeting_line, is_tunnel_line,
}
import ../test_helpers/lines { opening_loop }
import ../test_helpers/playing { drag_through, enter_aim_height, open_world }
import ../test_helpers/plotting { column_at, plot }
import ../test_helpers/showing { legend_on }

// The GPU is drawn in software, so each test sets a long time limit. See playing.tests.
with test_tabs

test "Heights opens and closes a side view of the ground, the train, the far tunnel and the aim" {
  set_time_limit(12m)
  tab = open_world()
  expect not tab.is_visible(plot())
  for button in ["Pause", "Heights"] { tab.click(button) }
  wait(34ms)
  expect legend_on(tab) == ["Far tunnel, 110 m"]

  // The wagons near the first tunnel are blue, and those near the engine are red.
  column = column_at(tab, 100, 4402)
  wagon = column.find_where(color => color.b > color.r + 100) else panic("There's a wagon here.")
  expect column[..wagon].any(is_tunnel_line) and column[wagon..].any(is_ground)
  expect column_at(tab, 2330, 4402).any(color => color.r > color.g + 100)
  expect column_at(tab, 3000, 4402).any(is_laid_line) and not column.any(is_gold)

  // The aim's line is dashed, and this is on a dash.
  tab.click("Aim")
  enter_aim_height(tab, "200")
  expect legend_on(tab) == ["Far tunnel, 110 m", "Aim, 200 m"]
  aimed = column_at(tab, 20, 4402)
  tunnel = aimed.find_where(is_tunnel_line) else panic("The far tunnel's height is marked.")
  expect aimed[..tunnel].any(is_gold)

  // A new game's side view has none of the old track.
  for button in ["New", "The Kettle"] { tab.click(button) }
  wait(34ms)
  expect legend_on(tab) == ["Far tunnel, 210 m", "Aim, 210 m"]
  expect not column_at(tab, 3000, 4402).any(is_laid_line)
  tab.press("h")
  expect not tab.is_visible(plot())
}

test "the side view has a flat loop's meeting and both its roads, as it's drawn and once it's laid" {
  set_time_limit(12m)
  tab = open_world()
  for button in ["Pause", "Heights", "Flat", "Level"] { tab.click(button) }
  drag_through(tab, opening_loop)
  for is_laid in [false, true] {
    if is_laid { tab.pointer_up() }
    wait(34ms)
    expect legend_on(tab) == ["Far tunnel, 110 m", "Meeting, 19.3 km"]
    (first_road, between, second_road) =
      (column_at(tab, 4556, 4873), column_at(tab, 4700, 4873), column_at(tab, 4847, 4873))
    expect first_road.any(is_gold) and not first_road.any(is_meeting_line)
    expect second_road.any(is_gold) and second_road.any(is_meeting_line)
    expect between.any(is_laid_line) == is_laid and between.any(is_draft_line) != is_laid
  }

  tab.click("Undo")
  wait(34ms)
  expect legend_on(tab) == ["Far tunnel, 110 m"]
  for place in [4556, 4847] {
    expect not column_at(tab, place, 4873).any(color => is_gold(color) or is_meeting_line(color))
  }
}
