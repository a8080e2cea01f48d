// What's true of two drafts of the same coil.
part of piece

// A coil that's clear with Level is clear with Descend, and with Aim below the railhead. The Coil
// tool always asks for bridges.
pub proof fn coming_down_adds_no_meeting(
  railway: Railway,
  valley: Valley,
  coil: Piece,
  grade: Grade,
) {
  require coil.shape is :coil(_, _) and coil.grade == :level and coil.bridges
  require grade == :descend or (grade is :aim(meters) and meters * 100 < railway.railhead().z)
  claim if after_drafting(railway, valley, coil) returns level
      and after_drafting(railway, valley, Piece { ..coil, grade }) returns lower {
    if is_clear(level) { is_clear(lower) }
  }
}

fn after_drafting(railway: Railway, valley: Valley, piece: Piece) -> Railway {
  var drafted = railway
  _ = piece.draft_on(edit drafted, valley)
  drafted
}
