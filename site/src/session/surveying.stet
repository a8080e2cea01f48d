// The surveyor's switch, when it works, and the notices that it gives.
import widgets/toasts
import ../game { Game }
import ../surveyor
import ./readings
import ./stroke

// The surveyor lays a piece at once, and then another whenever the engine is this many places from
// having to stop.
const lead = 600

pub var is_on = false

pub fn toggle(edit game: Game) {
  @is_on = not @is_on
  if @is_on { survey(edit game) }
}

pub fn turn_off() { @is_on = false }

pub fn keep_ahead(edit game: Game) {
  if @is_on and game.clear_track_ahead() < lead { survey(edit game) }
}

fn survey(edit game: Game) {
  if game.railway.is_through() and game.meeting is none { return }
  stroke.ask_for_new_draft()
  work = surveyor.lay_next_piece(edit game, Random.below(1_000_000)) else {
    turn_off()
    return toasts.show(
      "The surveyor can't find a way on from here. Undo a piece, and ask again.",
      kind: :warning,
    )
  }

  readings.forget_from(work.joint)
  if work.pieces_taken_up > 0 {
    lost = if work.pieces_taken_up == 1 { "piece" } else { "{work.pieces_taken_up} pieces" }
    toasts.show("The surveyor took up your last {lost}, to get rid of a meeting.", kind: :warning)
  }
}
