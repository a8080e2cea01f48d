import shading { vec2 }
import ../planning/piece { Piece }

test "the laid track's picture leaves out the draft" {
  var game = Game.opening()
  game.draft(Piece { shape: :line([vec2(0, 0)]) })
  expect game.draft_size() > 0 and line_of(game).spans.size == game.railway.opened
}
