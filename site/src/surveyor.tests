import ./valley { Valley, valley_count }
import ./test_helpers/building { lay }
import ./test_helpers/lines { meadow_loop_to, opening_loop }

fn finish(edit game: Game, seed: Int) {
  for piece in 0..14 {
    if not game.railway.is_through() {
      expect lay_next_piece(edit game, seed * 100 + piece) is not none
    }
  }

  expect game.railway.is_through() and game.meeting is none
  game.run(100_000.0)
  expect game.most_in_view == train_length and game.railway.has_left()
}

test "the surveyor brings the whole train into view and out of every valley" {
  set_time_limit(2m)
  var game = Game(Valley.numbered(each(0..valley_count)))
  finish(edit game, each(0, 1, 2, 8, 27, 44))
}

test "it carries on from the opening, and from a player's blunder" {
  var game = Game.opening()
  lay(edit game, Piece { shape: :line(opening_loop), bridges: false })
  expect game.meeting is not none
  finish(edit game, 1)
}

test "it finds a way down for a player who has done nothing but climb" {
  var game = Game.opening()
  for center in [vec2(350, -50), vec2(-30, 30)] {
    lay(edit game, Piece { shape: :coil(center, 260), grade: :climb })
  }

  expect game.railway.railhead().z > 24_000
  finish(edit game, 1)
}

test "a surveyor who finds no way on leaves the player's track where it was" {
  var game = Game(Valley.numbered(0))

  // The first piece ends so near its own start that every way on from it has a meeting.
  for piece in [
    Piece { shape: :line(meadow_loop_to(-112)) },
    Piece { shape: :line([vec2(-450, -250)]) },
    Piece { shape: :coil(vec2(300, 0), 200), grade: :climb },
  ] {
    lay(edit game, piece)
  }

  laid = game.railway.track.atlas.points
  expect lay_next_piece(edit game, 1) is none
  expect game.joints.size == 3
  expect game.railway.track.atlas.points == laid
}
