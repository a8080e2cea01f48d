import shading { vec2 }
import ./planning/piece { Piece }
import ./valley { Valley }

expect duration(20_001) == "5 h 33 min" and duration(61) == "1 min 1 s" and duration(0) == "0 s"
expect length(19_999) == "79.9 km" and length(20_000) == "80.0 km" and length(3) == "12 m"
expect time_of_day(9.1) == "09:06" and height(1249) == "12 m"

test "a meeting is named when it's drafted, when it's laid and when it happens" {
  var game = Game(Valley.numbered(0))
  through = [vec2(-200, -100), vec2(-200, 100), vec2(-450, 100), vec2(-450, -250)]
  game.draft(Piece { shape: :line(through), bridges: false })
  meeting = game.meeting else panic("The loop should cross itself.")
  expect advice(game).text.starts_with("The engine would meet wagon {meeting.wagon}.")

  game.lay_draft()
  game.run(F64(meeting.place - 75))
  expect advice(game).text.starts_with("The engine will meet wagon {meeting.wagon} in 1 min 15 s.")

  game.run(500.0)
  expect advice(game).text.starts_with("The engine is waiting for its own wagon {meeting.wagon},")
}

test "a line that's too low or too short for the far tunnel says so" {
  var game = Game(Valley.numbered(0))
  game.draft(Piece { shape: :to_tunnel([]) })
  expect advice(game).text.ends_with("m below the tunnel. Climb for longer first.")

  game = Game.opening()
  game.draft(Piece { shape: :to_tunnel([]) })
  expect advice(game).text.starts_with("This finishes the line, with room for only 4,")
  game.lay_draft()
  expect advice(game).tone == :warning
}

test "a crossing says how long it's occupied, unless a meeting holds the train on it" {
  var game = Game(Valley.numbered(0))
  through = [vec2(-200, -100), vec2(-200, 100), vec2(-450, 100), vec2(-450, -250)]
  game.draft(Piece { shape: :line(through), bridges: false })
  crossing = game.crossings[0]
  expect kind_of(crossing) == "Flat crossing"
  expect occupancy(game, crossing) == "Free for {duration(crossing.first)}, then occupied for good"

  game.draft(Piece { shape: :line(through) })
  game.lay_draft()
  expect kind_of(game.crossings[0]) == "Bridge, 5 m over"
  expect occupancy(game, game.crossings[0]).ends_with("then occupied for 5 h 37 min")
  game.run(F64(crossing.second))
  expect occupancy(game, game.crossings[0]) == "Occupied for 5 h 33 min more"
}
