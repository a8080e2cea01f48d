import ./planning/piece { Piece }
import ./test_helpers/building { lay }
import ./test_helpers/lines { line_of }

test "the star for the whole train takes a place for each of its 20,000 wagons" {
  (places, most, is_whole) =
    each((19_999, 19_999, false), (20_000, 20_000, true), (20_001, 20_000, true))
  var game = line_of(places)
  expect game.lay_draft()

  // The last wagon needs a second for each place, and one for each vehicle that's ahead of it.
  game.run(F64(places + 19_999 - game.railway.engine))
  expect game.railway.census().in_view == 1 and outcome_of(game) is none
  game.run(1.0)
  outcome = outcome_of(game) else panic("The train should have left.")
  expect (outcome.steps, outcome.most_in_view, outcome.is_whole) == (places - 1, most, is_whole)
  expect outcome.bridges > 0 and outcome.flat_crossings == 0 and not outcome.took_flat_crossing
}

test "a train that's sent earns the stars of one that ran, and has no result until it has left" {
  places = each(19_999, 20_000, 20_001)
  var game = line_of(places)
  expect game.lay_draft()
  game.run(50_000.0)
  earned = outcome_of(game) else panic("The train should have left.")
  for place in [places - 1, 25] {
    game.send_engine(place)
    expect outcome_of(game) is none and game.has_been_whole() == (place == 20_000)
    game.run(50_000.0)
    expect outcome_of(game) == earned
  }
}

test "undoing a line that showed the whole train, and finishing a short one, loses that star" {
  var game = line_of(20_001)
  expect game.lay_draft()
  game.run(50_000.0)
  expect outcome_of(game)?.is_whole == true

  // The second coil is too near the tunnel to climb to it, so this goes back to the first.
  for _ in 0..3 { game.undo() }
  expect outcome_of(game) is none
  lay(edit game, Piece { shape: :to_tunnel([]) })
  game.run(50_000.0)
  expect outcome_of(game)?.is_whole == false
  expect outcome_of(game)?.most_in_view == game.railway.opened
}
