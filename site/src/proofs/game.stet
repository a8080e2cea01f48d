// What's true of several of a game's actions together. Each `after_` function takes those actions
// on a copy of the game, so that a claim can speak of how they end.
part of game

// Every crossing and meeting that's shown is one that the player can have. Trying to lay the draft,
// and dropping whatever is refused, changes none of them.
pub proof fn what_is_shown_can_be_laid(game: Game) {
  claim if after_laying(game) returns laid {
    laid.crossings == game.crossings and laid.meeting == game.meeting
  }
}

fn after_laying(game: Game) -> Game {
  var laid = game
  laid.lay_draft()
  laid.erase_draft()
  laid
}

// If the way out is found clear, drafting the click's piece and laying it finishes the line, and
// leaves no meeting.
pub proof fn a_clear_way_out_finishes_the_line(game: Game, bridges: Bool) {
  claim if ways_out(game.railway, game.valley) returns ways
      and (if bridges { ways.with_bridges } else { ways.flat }) == :clear
      and after_click(game, bridges) returns clicked {
    clicked.railway.is_through() and clicked.meeting is none
  }
}

fn after_click(game: Game, bridges: Bool) -> Game {
  var clicked = game
  clicked.draft(Piece { shape: :to_tunnel([]), bridges })
  clicked.lay_draft()
  clicked
}

// A train that was sent to a place is just like one that took a second for each place on the way
// there. The stars don't go by the clock, so it earns the same ones.
pub proof fn a_sent_train_is_like_one_that_ran(game: Game, place: Size, seconds: F64) {
  require place < game.railway.opened and (0.0 + seconds).to_int_clamped() == place
  claim if after_sending(game, place) returns sent and after_new_run(game, seconds) returns ran {
    identical(sent, Game { ..ran, progress: 0.0, seconds: sent.seconds })
  }
}

fn after_sending(game: Game, place: Size) -> Game {
  var sent = game
  sent.send_engine(place)
  sent
}

fn after_new_run(game: Game, seconds: F64) -> Game {
  var ran = game
  ran.run_again()
  ran.run(seconds)
  ran
}
