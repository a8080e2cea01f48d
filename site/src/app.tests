// Finding a GPU, and losing it. The page's other tests are in page_tests/, by subject.
import test_tabs { open_tab, wait }
import ./test_helpers/playing { draw, open_world }
import ./test_helpers/showing { wagons_in_view }

// The GPU is drawn in software, so each test sets a long time limit. See playing.tests.
with test_tabs

test "the game outlasts the loss of its GPU" {
  set_time_limit(12m)
  tab = open_world()
  tab.click("Undo")
  tab.lose_gpu(missing_for: 1s)
  wait(5s)
  draw(tab, [vec2(0, 0)])
  wait(1s)
  expect 90 < wagons_in_view(tab) < 120
}

test "a browser with no GPU is told so" {
  expect open_tab("/").is_visible("This page needs WebGPU.")
}
