// Lines through Long Meadow that are within a wagon of the train's length.
import shading { Vec2, vec2 }
import ./game { Game }
import ./tools { Tool }

// With the Coil tool on Level, these strokes give the opening game a line of so many places.
pub fn strokes_for(places: Int) -> List<List<Vec2>> {
  y: F32 = match places {
    19_999 => -16
    20_000 => -12
    20_001 => -8
    else => panic("No line of that length is known.")
  }

  [[vec2(330, -20), vec2(600, -20)], [vec2(50, y), vec2(290, y)], [Game.opening().valley.exit.at]]
}

// The last piece, which leads into the far tunnel, is left as a draft.
pub fn line_of(places: Int) -> Game {
  var game = Game.opening()
  for stroke in strokes_for(places) {
    game.lay_draft()
    game.draft(Tool.coil.piece_for(stroke, :level, game) else panic("A stroke asks for a piece."))
  }

  expect game.railway.track.size() == places and game.is_draft_through() and game.meeting is none
  game
}
