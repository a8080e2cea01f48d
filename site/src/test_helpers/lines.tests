// Lines through Long Meadow that several tests lay. Places are in meters, east and then south.
import shading { Vec2, vec2 }
import ../game { Game }
import ../planning/piece { Piece }
import ./building { draft_stroke }

// From the first tunnel, this loop comes round to cross its own start, heading north.
pub const meadow_loop: List<Vec2> = meadow_loop_to(-250)
pub const flat_meadow_loop = Piece { shape: :line(meadow_loop), bridges: false }

// The same loop with its last side ending elsewhere, such as just short of the crossing.
pub fn meadow_loop_to(south: F32) -> List<Vec2> {
  [vec2(-200, -100), vec2(-200, 100), vec2(-450, 100), vec2(-450, south)]
}

// From the opening's coil, this loop crosses itself at (100, -150). With its corners rounded, it's
// 291 wagons long.
pub const opening_loop: List<Vec2> = [
  vec2(-100, -150), vec2(400, -150), vec2(400, 150), vec2(100, 150), vec2(100, -250),
]

// In a new game, a click with Coil on each of these makes room for the whole train.
pub const meadow_coils: List<Vec2> = [vec2(-450, 0), vec2(50, 0), vec2(-200, 0)]

// ## Lines that are within a wagon of the train's length

// With the Coil tool on Level, these strokes give the opening game a line of so many places.
pub fn strokes_for(places: Int) -> List<List<Vec2>> {
  y: F32 = match places {
    19_999 => -16
    20_000 => -12
    20_001 => -8
    else => panic("No line of that length is known.")
  }

  [[vec2(330, -20), vec2(600, -20)], [vec2(50, y), vec2(290, y)], [Game.opening().valley.exit.at]]
}

// The last piece, which leads into the far tunnel, is left as a draft.
pub fn line_of(places: Int) -> Game {
  var game = Game.opening()
  for stroke in strokes_for(places) {
    game.lay_draft()
    draft_stroke(edit game, :coil, stroke)
  }

  expect game.railway.track.size() == places and game.is_draft_through() and game.meeting is none
  game
}
