import shading { vec2 }
import ../planning/piece { Piece }
import ../valley { Valley }

test "a draft is red from its meeting on, and all red if it can't be laid" {
  var game = Game(Valley.numbered(0))
  through = [vec2(-200, -100), vec2(-200, 100), vec2(-450, 100), vec2(-450, -250)]
  game.draft(Piece { shape: :line(through), bridges: false })
  meeting = game.meeting else panic("The loop should cross itself.")
  expect Draft(game).doomed_from == F32(meeting.place)

  game.draft(Piece { shape: :line(through) })
  expect Draft(game).doomed_from == F32(game.railway.track.size())

  game.draft(Piece { shape: :to_tunnel([]) })
  expect Draft(game).doomed_from == 0
}
