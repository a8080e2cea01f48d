// What a click on the far tunnel would come to.
import ../rules/point { steepest_rise }
import ../rules/railway { Railway }
import ../valley { Valley }
import ./piece { Piece }

// A way that's `too_short` hasn't the steps to make up the height, which takes at least `needed`.
pub type WayOut = clear | too_short(needed: Int) | blocked

// The click lays the same piece with any grade, and any tool that builds bridges.
pub data WaysOut { with_bridges: WayOut, flat: WayOut }

pub fn ways_out(railway: Railway, valley: Valley) -> WaysOut {
  WaysOut {
    with_bridges: way_out(railway, valley, bridges: true),
    flat: way_out(railway, valley, bridges: false),
  }
}

// Drafts the click's own piece, on a copy of the railway.
fn way_out(railway: Railway, valley: Valley, bridges: Bool) -> WayOut {
  // The length is the fewest steps that could make up the height.
  claim if result is :too_short(needed) {
    16 * (needed - 1) < (railway.exit.z - railway.railhead().z).abs() <= 16 * needed
  }

  piece = Piece { shape: :to_tunnel([]), bridges }
  var trial = copy railway
  if piece.draft_on(edit trial, valley) == :fits and trial.first_meeting_with_any_draft() is none {
    return :clear
  }

  // The whole route counts, even if rock or a lack of rails would cut it short.
  needed = (railway.exit.z - railway.railhead().z).abs().ceil_div(steepest_rise)
  if piece.route_from(railway, valley).spots.size < needed { :too_short(needed) } else { :blocked }
}
