import ../planning/piece { Piece }
import ../valley { Valley }
import ../test_helpers/lines { flat_meadow_loop, meadow_loop }

test "a draft is red from its meeting on, and all red if it can't be laid" {
  var game = Game(Valley.numbered(0))
  game.draft(flat_meadow_loop)
  meeting = game.meeting else panic("The loop should cross itself.")
  expect Draft(game).doomed_from == F32(meeting.place)

  game.draft(Piece { shape: :line(meadow_loop) })
  expect Draft(game).doomed_from == F32(game.railway.track.size())

  game.draft(Piece { shape: :to_tunnel([]) })
  expect Draft(game).doomed_from == 0
}
