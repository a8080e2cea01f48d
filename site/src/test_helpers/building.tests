// Steps for the tests that build a game without the page.
import shading { Vec2 }
import ../game { Game }
import ../planning/piece { Grade, Piece }
import ../tools { Tool }

// Drafts a piece and lays it. The test fails if it can't be laid.
pub fn lay(edit game: Game, piece: Piece) {
  game.draft(piece)
  expect game.lay_draft()
}

// Drafts what a player's stroke would ask for. A click is a stroke of one place.
pub fn draft_stroke(edit game: Game, tool: Tool, stroke: [Vec2], grade: Grade = :level) {
  game.draft(tool.piece_for(stroke, grade, game) else panic("A stroke asks for a piece."))
}

pub fn lay_stroke(edit game: Game, tool: Tool, stroke: [Vec2], grade: Grade = :level) {
  draft_stroke(edit game, tool, stroke, grade)
  expect game.lay_draft()
}
