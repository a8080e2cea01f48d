// The surveyor lays track, takes up a meeting and waits in a pause.
import shading { vec2 }
import test_tabs { BrowserTab, becomes_true, css, wait }
import ../test_helpers/lines { opening_loop }
import ../test_helpers/playing { draw, open_world }
import ../test_helpers/plotting { reading_after, send_by_keys }
import ../test_helpers/showing {
  advice_on, choices_on, figures_on, reading_on, track_on, wagons_in_view,
}

// The GPU is drawn in software, so each test sets a long time limit. See playing.tests.
with test_tabs

test "the surveyor keeps ahead of the train, and sees it out" {
  set_time_limit(12m)
  tab = open_world()
  tab.set_frame_rate(5)
  for button in ["Surveyor", "700×"] { tab.click(button) }
  expect becomes_true(40s, () => wagons_in_view(tab) == 20_000)
  wait(2s)
  expect tab.is_visible("The whole train has been in view. Now see it out.")
  expect tab.is_visible("There's the last wagon. The whole train is in view!")

  expect becomes_true(40s, () => tab.is_visible("All twenty thousand"))
  expect tab.count(css(".ending .done")) == 2 and wagons_in_view(tab) == 0
  tab.click("Next valley")
  expect figures_on(tab) == ["0 m / 80.0 km", "24 m / 210 m"]
}

test "the surveyor says how many of the player's pieces it has taken up" {
  set_time_limit(12m)
  tab = open_world()
  tab.click("Flat")
  for stroke in [opening_loop[..], [vec2(400, -250)][..]] { draw(tab, stroke) }
  tab.click("Surveyor")
  expect tab.count(css(".pin.meeting")) == 0
  expect tab.is_visible("The surveyor took up your last 2 pieces, to get rid of a meeting.")
}

test "Undo takes up the surveyor's piece and turns it off, but doesn't bring back the player's" {
  set_time_limit(12m)
  tab = open_world()
  for button in ["Pause", "Flat"] { tab.click(button) }
  draw(tab, opening_loop)
  tab.click("Surveyor")
  expect tab.is_visible("The surveyor took up your last piece, to get rid of a meeting.")
  expect choices_on(tab).has("Surveyor")

  tab.click("Undo")
  expect not choices_on(tab).has("Surveyor") and track_on(tab) == "17.6 km / 80.0 km"
}

test "at a dead end, the surveyor says that it's stumped, turns off and leaves the track" {
  set_time_limit(12m)
  tab = open_world()
  for button in ["Pause", "New", "Long Meadow", "Bridge", "Level"] { tab.click(button) }
  for at in [vec2(0, 0), vec2(850, 100)] { draw(tab, [at]) }
  expect track_on(tab) == "1.7 km / 80.0 km"

  tab.click("Surveyor")
  expect tab.is_visible("The surveyor can't find a way on from here. Undo a piece, and ask again.")
  expect choices_on(tab) == ["Bridge", "Level", "Pause"] and track_on(tab) == "1.7 km / 80.0 km"
}

// ## In a pause

const pieces_taken_up = "The surveyor took up your last 2 pieces, to get rid of a meeting."

// The surveyor is on and has laid one piece. The player's two come after it, and have a meeting.
fn pause_with_surveyor_and_meeting() -> BrowserTab {
  tab = open_world()
  tab.set_frame_rate(5)
  for button in ["Pause", "Heights", "Surveyor", "Flat"] { tab.click(button) }
  expect track_on(tab) != "17.6 km / 80.0 km"
  draw(tab, opening_loop)
  tab.click("Coil")
  draw(tab, [vec2(0, 0)])
  expect tab.count(css(".pin.meeting")) == 1
  tab
}

test "sending the engine in a pause costs no track, and the surveyor waits for the train to run" {
  set_time_limit(12m)
  tab = pause_with_surveyor_and_meeting()
  (track, reading) = (track_on(tab), reading_after(tab, "end"))
  tab.press("enter")
  for _ in 0..5 {
    wait(1s)
    expect track_on(tab) == track and reading_on(tab) == reading
    expect not tab.is_visible(pieces_taken_up)
  }

  expect advice_on(tab).starts_with("The engine is waiting for its own wagon")
  expect tab.attribute("Surveyor", "aria-pressed") == "true"
  tab.click("5×")
  wait(400ms)
  expect tab.is_visible(pieces_taken_up) and tab.count(css(".pin.meeting")) == 0
}

test "turning the surveyor on in a pause lays just one piece, though the engine is at its end" {
  set_time_limit(12m)
  tab = open_world()
  tab.set_frame_rate(5)
  for button in ["Pause", "Heights", "Surveyor"] { tab.click(button) }
  track = track_on(tab)
  send_by_keys(tab, ["end"])
  wait(1s)
  expect track_on(tab) == track and reading_on(tab).ends_with(", the engine")

  tab.press("p")
  wait(400ms)
  expect track_on(tab) != track
  for button in ["Undo", "Undo"] { tab.click(button) }
  expect track_on(tab) == "17.6 km / 80.0 km"
}
