import shading { vec2 }
import test_tabs { BrowserTab, TestColor, css, wait }
import ../playing { enter_aim_height, open_world, point_to }

with test_tabs

fn plot() -> Text { css(".heights canvas") }

// The colors down one column of the plot, which is so many of its `steps` along.
fn column_at(tab: BrowserTab, place: Int, steps: Int) -> List<TestColor> {
  box = tab.bounding_box(plot())
  x = 42.0 + F64(place) / F64(steps) * (box.width - 52.0)
  List.filled_by(box.height.to_int_clamped(13, 200) - 13, y => tab.color_at(plot(), x, F64(y)))
}

fn is_about(color: TestColor, r: Int, g: Int, b: Int) -> Bool {
  (color.r - r).abs() + (color.g - g).abs() + (color.b - b).abs() < 50 and color.a > 150
}

fn is_gold(color: TestColor) -> Bool { is_about(color, 255, 201, 77) }
fn is_red(color: TestColor) -> Bool { is_about(color, 255, 39, 48) }
fn is_white(color: TestColor) -> Bool { is_about(color, 255, 255, 255) }
fn is_stone(color: TestColor) -> Bool { is_about(color, 169, 164, 154) }
fn is_green(color: TestColor) -> Bool { is_about(color, 89, 243, 149) }

fn legend(tab: BrowserTab) -> List<Text> { tab.texts(css(".heights li")) }

test "Heights opens and closes a side view of the ground, the train, the far tunnel and the aim" {
  set_time_limit(12m)
  tab = open_world()
  expect not tab.is_visible(plot())
  for button in ["Pause", "Heights"] { tab.click(button) }
  wait(34ms)
  expect legend(tab) == ["Far tunnel, 110 m"]

  // The wagons near the first tunnel are blue, and those near the engine are red.
  column = column_at(tab, 100, 4402)
  wagon = column.find_where(color => color.b > color.r + 100) else panic("There's a wagon here.")
  expect column[..wagon].any(is_green) and column[wagon..].any(color => is_about(color, 51, 80, 47))
  expect column_at(tab, 2330, 4402).any(color => color.r > color.g + 100)
  expect column_at(tab, 3000, 4402).any(is_stone) and not column.any(is_gold)

  // The aim's line is dashed, and this is on a dash.
  tab.click("Aim")
  enter_aim_height(tab, "200")
  expect legend(tab) == ["Far tunnel, 110 m", "Aim, 200 m"]
  aimed = column_at(tab, 20, 4402)
  tunnel = aimed.find_where(is_green) else panic("The far tunnel's height is marked.")
  expect aimed[..tunnel].any(is_gold)

  // A new game's side view has none of the old track.
  for button in ["New", "The Kettle"] { tab.click(button) }
  wait(34ms)
  expect legend(tab) == ["Far tunnel, 210 m", "Aim, 210 m"]
  expect not column_at(tab, 3000, 4402).any(is_stone)
  tab.press("h")
  expect not tab.is_visible(plot())
}

test "the side view has a flat loop's meeting and both its roads, as it's drawn and once it's laid" {
  set_time_limit(12m)
  tab = open_world()
  for button in ["Pause", "Heights", "Flat", "Level"] { tab.click(button) }
  point_to(tab, vec2(-100, -150))
  tab.pointer_down()
  for at in [vec2(400, -150), vec2(400, 150), vec2(100, 150), vec2(100, -250)] { point_to(tab, at) }

  for is_laid in [false, true] {
    if is_laid { tab.pointer_up() }
    wait(34ms)
    expect legend(tab) == ["Far tunnel, 110 m", "Meeting, 19.3 km"]
    (first_road, between, second_road) =
      (column_at(tab, 4556, 4873), column_at(tab, 4700, 4873), column_at(tab, 4847, 4873))
    expect first_road.any(is_gold) and not first_road.any(is_red)
    expect second_road.any(is_gold) and second_road.any(is_red)
    expect between.any(is_stone) == is_laid and between.any(is_white) != is_laid
  }

  tab.click("Undo")
  wait(34ms)
  expect legend(tab) == ["Far tunnel, 110 m"]
  for place in [4556, 4847] {
    expect not column_at(tab, place, 4873).any(color => is_gold(color) or is_red(color))
  }
}
