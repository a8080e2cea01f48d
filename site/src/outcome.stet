// How a game has ended, and the stars that it has earned.
import ./game { Game }
import ./rules/crossing { a_flat_crossing_is_taken_only_after_the_tail }

// Getting this far earns the first star. `is_whole` and `took_flat_crossing` earn the others.
pub data Outcome {
  steps: Int,
  bridges: Int,
  flat_crossings: Int,
  most_in_view: Int,
  is_whole: Bool,
  took_flat_crossing: Bool,
}

// There's none until the last wagon has gone.
pub fn outcome_of(game: Game) -> Outcome? {
  spec railway = game.railway
  claim (result is not none) == railway.has_left()
  claim if result is some(outcome) {
    outcome.steps == railway.track.size() - 1
      and outcome.bridges == game.crossings.count(crossing => not crossing.is_flat)
      and outcome.flat_crossings == game.crossings.count(crossing => crossing.is_flat)
      and outcome.most_in_view == railway.most_in_view()
      and outcome.is_whole == (railway.most_in_view() == 20_000)
      and outcome.took_flat_crossing == any crossing in game.crossings {
        crossing.is_flat and crossing.second - 20_000 > crossing.first
      }
  }

  // A line that hasn't a place for every wagon never earns the second star, and any other does.
  claim if result is some(outcome) { outcome.is_whole == (railway.track.size() >= 20_000) }

  if not game.railway.has_left() { return none }
  prove every crossing in game.crossings {
    if crossing.is_flat { crossing.second - 20_000 > crossing.first }
  } by {
    a_flat_crossing_is_taken_only_after_the_tail(railway, crossing)
  }

  flat_crossings = game.crossings.count(crossing => crossing.is_flat)
  Outcome {
    steps: game.railway.opened - 1,
    bridges: game.crossings.size - flat_crossings,
    flat_crossings,
    most_in_view: game.most_in_view,
    is_whole: game.has_been_whole(),
    took_flat_crossing: flat_crossings > 0,
  }
}
