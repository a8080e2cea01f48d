import ./valley { Valley, valley_count }

fn finish(edit game: Game, seed: Int) {
  for piece in 0..14 {
    if not game.railway.is_through() { expect lay_next_piece(edit game, seed * 100 + piece) }
  }

  expect game.railway.is_through() and game.meeting is none
  game.run(100_000.0)
  expect game.most_in_view == train_length and game.railway.has_left()
}

test "the surveyor brings the whole train into view and out of every valley" {
  set_time_limit(2m)
  var game = Game(Valley.numbered(each(0..valley_count)))
  finish(edit game, each(0, 1, 2, 8, 27, 44))
}

test "it carries on from the opening, and from a player's blunder" {
  var game = Game.opening()
  through = [vec2(-100, -150), vec2(400, -150), vec2(400, 150), vec2(100, 150), vec2(100, -250)]
  game.draft(Piece { shape: :line(through), bridges: false })
  expect game.lay_draft() and game.meeting is not none
  finish(edit game, 1)
}

test "it finds a way down for a player who has done nothing but climb" {
  var game = Game.opening()
  for center in [vec2(350, -50), vec2(-30, 30)] {
    game.draft(Piece { shape: :coil(center, 260), grade: :climb })
    expect game.lay_draft()
  }

  expect game.railway.railhead().z > 24_000
  finish(edit game, 1)
}

test "a surveyor who finds no way on leaves the player's track where it was" {
  var game = Game(Valley.numbered(0))

  // The first piece ends so near its own start that every way on from it has a meeting.
  for piece in [
    Piece { shape: :line([vec2(-200, -100), vec2(-200, 100), vec2(-450, 100), vec2(-450, -112)]) },
    Piece { shape: :line([vec2(-450, -250)]) },
    Piece { shape: :coil(vec2(300, 0), 200), grade: :climb },
  ] {
    game.draft(piece)
    expect game.lay_draft()
  }

  laid = game.railway.track.atlas.points
  expect not lay_next_piece(edit game, 1)
  expect game.joints.size == 3
  expect game.railway.track.atlas.points == laid
}
