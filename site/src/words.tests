import shading { Vec2, vec2 }
import ./outcome { outcome_of }
import ./planning/piece { AimHeight, Grade, Piece, Shape }
import ./valley { Valley, on_map, valley_count }
import ./test_helpers/building { draft_stroke, lay, lay_stroke }
import ./test_helpers/lines { flat_meadow_loop, line_of, meadow_coils, meadow_loop, meadow_loop_to }

expect duration(20_001) == "5 h 33 min" and duration(61) == "1 min 1 s" and duration(0) == "0 s"
expect length(19_999) == "79.9 km" and length(20_000) == "80.0 km" and length(3) == "12 m"
expect time_of_day(9.1) == "09:06" and height(1249) == "12 m" and height(1250) == "13 m"
expect time_of_day(8.999_999_999_999) == "09:00" and time_of_day(23.999_999_999_999) == "00:00"
expect difference(5750, 11_000) == "52 m below" and difference(11_000, 5750) == "52 m above"
expect difference(10_950, 11_049) == "level with" and difference(11_050, 11_049) == "1 m above"

test "an engine that's sent to a whole minute's place shows that minute, however it had run" {
  var game = line_of(20_001)
  for _ in 0..each(0, 7, 100, 1000) { game.run(1.67) }
  for (place, time) in [(0, "09:00"), (59, "09:00"), (60, "09:01"), (14_700, "13:05")] {
    game.send_engine(place)
    expect time_of_day(game.hour()) == time
  }
}

test "a meeting is named when it's drafted, when it's laid and when it happens" {
  var game = Game(Valley.numbered(0))
  game.draft(flat_meadow_loop)
  meeting = game.meeting else panic("The loop should cross itself.")
  expect advice(game).text.starts_with("The engine would meet wagon {meeting.wagon}.")

  game.lay_draft()
  game.run(F64(meeting.place - 75))
  expect advice(game).text.starts_with("The engine will meet wagon {meeting.wagon} in 1 min 15 s.")

  game.run(73.0)
  expect advice(game).text.starts_with("The engine will meet wagon {meeting.wagon} in 2 s.")

  game.run(500.0)
  expect advice(game).text.starts_with("The engine is waiting for its own wagon {meeting.wagon},")
}

test "a meeting on the very first step of a draft is only one that would happen" {
  var game = Game(Valley.numbered(0))
  lay(edit game, Piece { shape: :line(meadow_loop_to(-104)) })
  expect game.meeting is none

  // Each of these pieces is a step long.
  while game.meeting is none {
    game.lay_draft()
    game.draft(Piece { shape: :line([on_map(game.railway.railhead()) + vec2(0, -6)]) })
    expect game.draft_size() == 1
  }

  expect advice(game).text.starts_with("The engine would meet")
}

test "a line that's too low or too short for the far tunnel says so" {
  var game = Game(Valley.numbered(0))
  game.draft(Piece { shape: :to_tunnel([]) })
  expect advice(game).text.ends_with("m below the tunnel. Climb for longer first.")

  game = Game.opening()
  game.draft(Piece { shape: :to_tunnel([]) })
  expect advice(game).text.starts_with("This finishes the line, with room for only 4,")
  game.lay_draft()
  expect advice(game).tone == :warning
}

test "a line that's too high for the far tunnel says by how much" {
  var game = Game.opening()
  for center in [vec2(-30, 30), vec2(350, -50)] {
    lay(edit game, Piece { shape: :coil(center, 260), grade: :climb })
  }

  game.draft(Piece { shape: :to_tunnel([]) })
  excess = game.railway.track.at(game.railway.track.size() - 1).z - 11_000
  expect excess > 5000 and advice(game).tone == :warning
  expect advice(game).text
    == "That arrives {height(excess)} above the tunnel. Descend for longer first."
}

test "a draft says how many wagons it holds, and how high it ends" {
  var game = Game(Valley.numbered(0))
  game.draft(Piece { shape: :line([game.valley.entrance.at + vec2(403, 0)]), grade: :climb })

  // It starts 24 m up, and gains 16 cm at each step.
  expect advice(game).text == "Room for 100 more wagons, ending 40 m up, 70 m below the far tunnel."
  expect game.lay_draft()
  expect advice(game, :flat).text == "Lay track for 19,900 more wagons. Drag to draw a line."
}

test "a draft says how its end compares with the far tunnel" {
  var game = Game(Valley.numbered(2))
  for (meters, ending) in [
    (23, "23 m up, 1 m below the far tunnel."),
    (24, "24 m up, level with the far tunnel."),
    (25, "25 m up, 1 m above the far tunnel."),
  ] {
    line = Shape.line([game.valley.entrance.at + vec2(403, 0)])
    game.draft(Piece { shape: line, grade: :aim(AimHeight(meters)) })
    expect advice(game) == Advice { text: "Room for 100 more wagons, ending {ending}" }
  }
}

type Meters = Int where -1100 <= it <= 1100
type ValleyNumber = Int where 0 <= it < valley_count

// Each click comes after one toward each end of the valley, so that rock is often close by.
test "when rock leaves nothing to lay, the track stays as it was, and the advice says what to do" (
  number: ValleyNumber,
  clicks: [(Meters, Meters, Grade); 3],
  has_bridges: Bool,
) {
  var game = Game(Valley.numbered(number))
  for (x, y, grade) in clicks {
    for at in [vec2(-1100, F32(y)), vec2(1100, F32(y)), vec2(F32(x), F32(y) / 2)] {
      (laid, joints) = (game.railway.opened, game.joints)
      game.draft(Piece { shape: :line([at]), grade, bridges: has_bridges })
      (is_cut_short, is_empty) = (game.fit == :hits_rock, game.draft_size() == 0)
      text = advice(game).text
      if game.meeting is not none {
        expect text.starts_with("The engine ")
      } else if is_cut_short and is_empty {
        ending = if laid > 1 { ", or undo the last piece." } else { "." }
        expect text == "Rock is too close to lay track that way. Try another way{ending}"
      } else {
        expect text.ends_with("so the track stops short.") == is_cut_short
        expect not text.starts_with("Rock")
      }

      game.lay_draft()
      if is_empty {
        expect game.railway.opened == laid and game.joints == joints and advice(game).text == text
      }
    }
  }
}

test "at the first tunnel there's no piece to undo, so the advice doesn't suggest it" {
  var game = Game(Valley.numbered(each(0..valley_count)))
  game.draft(Piece { shape: :line([game.valley.entrance.at - vec2(200, 0)]) })
  expect advice(game)
    == Advice { text: "Rock is too close to lay track that way. Try another way.", tone: :warning }
}

test "at a dead end, a meeting or the tunnel's height is still the first thing to say" {
  var game = Game(Valley.numbered(0))
  has_meeting = each(true, false)
  if has_meeting { lay(edit game, flat_meadow_loop) }

  for at in [vec2(0, 0), vec2(850, 100)] { lay(edit game, Piece { shape: :line([at]) }) }

  game.draft(Piece { shape: if has_meeting { :line([vec2(300, 100)]) } else { :to_tunnel([]) } })
  expect game.draft_size() == 0
  expect advice(game).text.starts_with(if has_meeting { "The engine will" } else { "That arrives" })
}

test "the far tunnel isn't suggested until there's room for the whole train" {
  var game = line_of(20_001)
  game.erase_draft()
  missing = 20_001 - game.railway.opened
  expect 0 < missing < 300
  expect advice(game).text.starts_with("Lay track for {missing} more wagons.")

  lay(edit game, Piece { shape: :coil(vec2(-400, 0), 120) })
  expect advice(game).text == "There's room for the whole train. Now click the far tunnel."
}

fn point_at(edit game: Game, at: Vec2, tool: Tool, grade: Grade) {
  draft_stroke(edit game, tool, [at], grade)
}

// Returns the height that each coil ends at.
fn click_coils(edit game: Game, centers: [Vec2], grade: Grade) -> List<Text> {
  var endings = List<Text>()
  for center in centers {
    lay_stroke(edit game, :coil, [center], grade)
    endings.push(height(game.railway.railhead().z))
  }

  endings
}

test "a coil that's coming down bridges an older one on every turn" {
  var game = Game(Valley.numbered(0))
  expect click_coils(edit game, [vec2(0, 0)], :climb) == ["114 m"]
  point_at(edit game, vec2(-200, 0), :coil, each(Grade.descend, Grade.aim(40)))
  expect advice(game).text
    == "Room for 8,040 more wagons, ending 122 m up, 12 m above the far tunnel."
}

test "it does so over the opening's coil too, and comes down to the ground beside it" {
  var game = Game.opening()
  point_at(edit game, vec2(-600, 0), :coil, :descend)
  expect advice(game).text.starts_with("Room for 6,847 more wagons, ")
  point_at(edit game, vec2(300, 0), :coil, :descend)
  expect advice(game).text
    == "Room for 8,350 more wagons, ending 12 m up, 98 m below the far tunnel."
}

const now_click = "There's room for the whole train. Now click the far tunnel."
const no_straight_way = "There's room for the whole train, but no straight way to the far tunnel. Draw a way round, or undo."

test "the far tunnel is suggested only with a tool that would get there with no meeting" {
  var game = Game(Valley.numbered(0))
  point_at(edit game, meadow_coils[0], :coil, :aim(110))
  expect advice(game).text.ends_with("116 m up, 6 m above the far tunnel.")
  expect click_coils(edit game, meadow_coils, :aim(110)) == ["116 m", "116 m", "126 m"]
  for tool in [Tool.coil, :bridge, :look] {
    expect advice(game, tool) == Advice { text: now_click, tone: :good }
  }

  expect advice(game, :flat) == Advice { text: no_straight_way, tone: :warning }
  point_at(edit game, game.valley.exit.at, :flat, :level)
  expect game.meeting?.wagon == 623

  lay_stroke(edit game, :coil, [game.valley.exit.at], :aim(110))
  expect game.railway.is_through() and game.meeting is none
  expect length(game.railway.opened - 1) == "100.3 km"

  for expected in [now_click, "Lay track for "] {
    game.undo()
    expect advice(game).text.starts_with(expected)
  }
}

test "Bridge crosses flat where the tail has cleared" {
  var game = Game(Valley.numbered(0))
  _ = click_coils(edit game, meadow_coils, :aim(110))
  point_at(edit game, vec2(-700, -100), :bridge, :aim(110))
  flat =
    game.crossings.filter(crossing => crossing.is_flat and crossing.second >= game.railway.opened)
  expect flat.size == 3 and game.meeting is none
  expect flat.all(crossing => crossing.second - crossing.first > train_length)
}

test "a line that's too high or too low for the far tunnel is told how much track that takes" {
  var high = Game(Valley.numbered(0)), low = Game(Valley.numbered(1))
  expect click_coils(edit high, meadow_coils, :climb)[2] == "290 m"
  expect advice(high) == Advice {
    text: "There's room for the whole train, but the far tunnel is 180 m below. That takes at least 4.4 km of track. Undo, or draw a long line with Aim.",
    tone: :warning,
  }

  expect click_coils(edit low, [vec2(-250, 0), vec2(200, 0), vec2(0, 0)], :aim(30))[2] == "47 m"
  expect advice(low).text
    == "There's room for the whole train, but the far tunnel is 163 m above. That takes at least 4.0 km of track. Undo, or draw a long line with Aim."
}

// Follows the advice, or goes against it, and sees whether it was right.
fn check_way_out(edit game: Game, tool: Tool, grade: Grade) {
  game.erase_draft()
  if game.meeting is not none { return }
  (text, climb) = (advice(game, tool).text, (game.railway.exit.z - game.railway.railhead().z).abs())
  steps = Piece { shape: :to_tunnel([]) }.route_from(game.railway, game.valley).spots.size

  var clicked = copy game
  point_at(edit clicked, game.valley.exit.at + vec2(-20, 20), tool, grade)
  if clicked.lay_draft() and clicked.railway.is_through() and clicked.meeting is none {
    expect text == now_click
  } else if 16 * steps < climb {
    expect text.contains("That takes at least {length((climb + 15) / 16)} of track.")
  } else {
    expect text == no_straight_way
  }
}

test "the page says to click the far tunnel just when that would finish the line" (
  detours: [(Meters, Meters, Grade); 2],
) {
  set_time_limit(2m)
  var game = Game(Valley.numbered(0))
  _ = click_coils(edit game, meadow_coils, :aim(110))
  for (x, y, grade) in detours {
    point_at(edit game, vec2(F32(x) * 0.7, F32(y) / 2), :bridge, grade)
    game.lay_draft()
    game.run(9000.0)
    if game.railway.is_through() { game.undo() }
    for tool in [Tool.coil, :bridge, :flat] { check_way_out(edit game, tool, grade) }
  }

  if game.joints.size > 3 { game.undo() }
  check_way_out(edit game, :coil, :climb)
}

test "with too few rails left to get there, the far tunnel isn't suggested" {
  var game = Game(Valley.numbered(0))
  for shape in [Shape.coil(vec2(-100, 0), 260), :coil(vec2(-100, 0), 100)] {
    loop {
      game.draft(Piece { shape, grade: :aim(100) })
      if not game.lay_draft() { break }
    }
  }

  // The last of the rails go round the coils, and down to the tunnel's height.
  lay(edit game, Piece { shape: :line([vec2(250, 0)]) })
  round = [vec2(300, 300), vec2(-450, 300), vec2(-450, -300), vec2(200, -300), vec2(400, -200)]
  lay(edit game, Piece { shape: :line(round + [vec2(400, 200)]), grade: :aim(110) })
  expect game.railway.railhead().z == 11_000

  point_at(edit game, game.valley.exit.at, :coil, :level)
  expect game.fit == :out_of_rails
  game.erase_draft()
  expect advice(game).text == no_straight_way
}

test "a meeting on a draft that can't be laid gives way to the reason why it can't" {
  var game = Game(Valley.numbered(0))
  lay(edit game, Piece { shape: :line(meadow_loop_to(-90)) })
  expect game.meeting is none

  // There's too little run-up to clear the first road, and too little to reach the tunnel.
  game.draft(Piece { shape: :to_tunnel([vec2(-450, -250)]) })
  expect game.railway.first_meeting_with_any_draft() is not none and game.fit is :misses_tunnel(_)
  expect game.meeting is none and game.crossings.is_empty()
  expect advice(game).text.ends_with("m below the tunnel. Climb for longer first.")
}

test "a meeting on the laid track outlasts a draft that can't be laid, and so do its times" {
  var game = Game(Valley.numbered(0))
  lay(edit game, flat_meadow_loop)
  (meeting, times) = (game.meeting, game.crossings.map(crossing => occupancy(game, crossing)))

  game.draft(Piece { shape: :to_tunnel([vec2(-300, 0)]) })
  expect game.draft_size() > 0 and game.meeting == meeting and meeting is not none
  expect game.crossings.map(crossing => occupancy(game, crossing)) == times
  expect advice(game).text.ends_with("m below the tunnel. Climb for longer first.")
}

test "a finished line is called too short just when it won't show the whole train" {
  var game = line_of(each(19_999, 20_000, 20_001))
  drafted = advice(game)
  expect game.lay_draft()
  laid = advice(game)
  game.run(20_000.0)

  if game.has_been_whole() {
    expect drafted == Advice { text: "This finishes the line.", tone: :good }
    expect laid == Advice { text: "The line is through. Here it all comes.", tone: :good }
    expect advice(game).text == "The whole train has been in view. Now see it out."
  } else {
    expect drafted.text == "This finishes the line, with room for only 19,999 wagons."
    expect laid.text == "The line is through, but it's shorter than the train. Undo to lay more."
    expect advice(game) == laid and drafted.tone == :warning and laid.tone == :warning
  }

  game.run(20_000.0)
  expect advice(game) == Advice { text: "The valley is quiet again." }
}

test "a short line has room for just as many wagons as its result counts" (wider: u8) {
  var game = Game.opening()
  lay(edit game, Piece { shape: :coil(vec2(0, 0), 60 + F32(wider) / 8), grade: :climb })
  game.draft(Piece { shape: :to_tunnel([]) })
  promised = advice(game).text
  expect game.lay_draft()

  game.run(50_000.0)
  outcome = outcome_of(game) else panic("The train should have left.")
  expect promised
    == "This finishes the line, with room for only {outcome.most_in_view.with_commas()} wagons."
}

fn reading_of(game: Game, place: Size) -> Text { about_reading(game.railway.reading_at(place)) }

test "a reading names the engine and every wagon up to the last, and then nothing" {
  var game = Game.opening()
  lay(edit game, Piece { shape: :to_tunnel([]) })
  expect reading_of(game, 2401) == "9.6 km along, 48 m up"
  game.run(1.0)
  expect reading_of(game, 2401) == "9.6 km along, 48 m up, the engine"
  game.run(1.9)
  expect reading_of(game, 2401) == "9.6 km along, 48 m up, wagon 1"
  game.run(19_999.0)
  expect reading_of(game, 2401) == "9.6 km along, 48 m up, wagon 20,000"
  game.run(1.0)
  expect reading_of(game, 2401) == "9.6 km along, 48 m up"
  game.run(9000.0)
  expect reading_of(game, game.railway.opened - 1) == "18.9 km along, 110 m up"
}

test "a crossing says how long it's occupied, unless a meeting holds the train on it" {
  var game = Game(Valley.numbered(0))
  game.draft(flat_meadow_loop)
  crossing = game.crossings[0]
  expect kind_of(crossing) == "Flat crossing"
  expect occupancy(game, crossing) == "Free for {duration(crossing.first)}, then occupied for good"

  lay(edit game, Piece { shape: :line(meadow_loop) })
  expect kind_of(game.crossings[0]) == "Bridge, 5 m over"
  expect occupancy(game, game.crossings[0]).ends_with("then occupied for 5 h 37 min")
  game.run(F64(crossing.second))
  expect occupancy(game, game.crossings[0]) == "Occupied for 5 h 33 min more"
}

const late_loop = [vec2(-100, 0), vec2(-500, 0), vec2(-500, 200), vec2(-300, 200), vec2(-300, -100)]

// A flat loop, whose meeting is far enough along for the tail to have cleared the first few places.
fn game_with_a_late_meeting() -> Game {
  var game = Game(Valley.numbered(0))
  stacked = Piece { shape: :coil(vec2(330, -20), 260), grade: :climb }
  for piece in [stacked, stacked, stacked, Piece { shape: :line(late_loop), bridges: false }] {
    lay(edit game, piece)
  }

  game
}

// These crossings are made up, to put each change just before and just after the engine stops.
test "a crossing's words change at the very second when a meeting stops the train" {
  var game = game_with_a_late_meeting()
  stop = (game.meeting?.place else panic("The loop should cross itself.")) - 1
  tail = stop - train_length
  expect tail > 200

  // The engine is 50 places short of where it stops, and so is the last wagon.
  game.run(F64(stop - 50))
  for (first, second, words) in [
    (stop, stop + 90, "Free for 50 s, then occupied for good"),
    (stop + 1, stop + 90, "Free, as the engine won't get here"),
    (1, stop + 1, "Free, as the engine won't get here"),
    (1, tail - 1, "Occupied for 50 s more"),
    (1, tail, "Occupied for good"),
    (1, tail - 50, "Occupied for 1 s more"),
    (1, tail - 51, "The tail has passed"),
  ] {
    expect occupancy(game, Crossing { first, second, gap: 600, is_flat: false }) == words
  }

  game.run_again()
  for (second, words) in [
    (tail - 1, "Free for 5 s, then occupied for {duration(stop - 5)}"),
    (tail, "Free for 5 s, then occupied for good"),
  ] {
    expect occupancy(game, Crossing { first: 5, second, gap: 600, is_flat: false }) == words
  }
}

// The crossings are made up, to have each kind of outlook.
test "at the railhead, a crossing's time is held just if its words give one" {
  var game = game_with_a_late_meeting()
  game.undo()
  game.run(F64(game.railway.opened - 2))
  head = game.railway.opened - 1
  game.draft(Piece { shape: :line(late_loop), bridges: each(true, false) })
  crossings = [
    (1, 3),
    (1, head - 19_990),
    (1, head),
    (head + 5, head + 9),
    (head + 900, head + 990),
  ].map(((first, second)) => Crossing { first, second, gap: 600, is_flat: false })
  expect not crossings.any(crossing => game.is_time_held(crossing))

  game.run(1.0)
  for crossing in crossings {
    has_time = occupancy(game, crossing).bytes.any(byte => byte.is_digit())
    expect game.is_time_held(crossing) == has_time
  }
}

test "a real crossing beyond a meeting says that the engine won't get there, and it never does" {
  var game = Game(Valley.numbered(0))
  second_loop = [vec2(100, -200), vec2(400, -200), vec2(400, 100), vec2(200, 100), vec2(200, -280)]
  for through in [meadow_loop[..], second_loop[..]] {
    lay(edit game, Piece { shape: :line(through), bridges: false })
  }

  beyond = game.crossings.last() else panic("The second loop should cross itself.")
  for _ in 0..2 {
    expect occupancy(game, beyond) == "Free, as the engine won't get here"
    game.run(50_000.0)
  }

  expect game.railway.engine < beyond.first
}
