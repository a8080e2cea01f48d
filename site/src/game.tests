import ./planning/piece { Grade }
import ./rules/searching { slow_search }

const flat_loop = Piece {
  shape: :line([vec2(-200, -100), vec2(-200, 100), vec2(-450, 100), vec2(-450, -250)]),
  bridges: false,
}

test "the train moves one place a second, however the time is cut up" {
  var game = Game.opening()
  for _ in 0..400 { game.run(0.25) }
  expect game.railway.engine == 2500 and game.most_in_view == 2500
}

test "a train that has waited doesn't leap ahead when there's more track" {
  var game = Game(Valley.numbered(0))
  game.run(5000.0)
  game.draft(flat_loop)
  expect game.lay_draft()
  game.run(10.0)
  expect game.railway.engine == 10
}

test "a draft's crossings and meeting come and go with it" {
  var game = Game(Valley.numbered(0))
  game.draft(flat_loop)
  expect game.crossings.size == 1 and game.meeting is not none
  game.erase_draft()
  expect game.crossings.is_empty() and game.meeting is none and not game.lay_draft()
}

type Change = draft_line(east: u8, south: u8, grade: Grade) | lay | erase | undo

test "the crossings are always those of the track as it stands" (changes: [Change; 8]) {
  var game = Game(Valley.numbered(0))
  game.draft(flat_loop)
  for change in changes {
    match change {
      :draft_line(east, south, grade) =>
        game.draft(Piece { shape: :line([vec2(F32(east) - 450, F32(south) - 150)]), grade })
      :lay => game.lay_draft()
      :erase => game.erase_draft()
      :undo => game.undo()
    }

    expect game.crossings == crossings_from(game.railway.track, 0)
  }
}

fn places_of(crossings: [Crossing]) -> List<(Int, Int)> {
  crossings.map(crossing => (Int(crossing.first), Int(crossing.second))).sorted()
}

// The second coil runs right over the first, and weaves across it thousands of times. Near place
// 1,022 they share a center line for 3 m.
test "two stacked coils have just the crossings of a slow search of the whole track" {
  set_time_limit(2m)
  var game = Game(Valley.numbered(0))
  for _ in 0..2 {
    game.draft(Piece { shape: :coil(vec2(50, -50), 260), grade: :climb })
    expect game.lay_draft()
  }

  expect game.crossings.size > 1000
  expect places_of(game.crossings) == slow_search(game.railway.track.atlas.points).sorted()
}

test "undo frees an engine that has met its own wagons" {
  var game = Game(Valley.numbered(0))
  game.draft(flat_loop)
  game.lay_draft()
  game.run(1000.5)
  expect game.meeting?.place == game.railway.engine + 1 and game.progress == 0.0

  game.undo()
  expect game.meeting is none and game.crossings.is_empty() and game.railway.opened == 1
  game.undo()
  expect game.railway.opened == 1
}

test "a piece that misses the far tunnel isn't laid" {
  var game = Game(Valley.numbered(0))
  game.draft(Piece { shape: :to_tunnel([]) })
  expect not game.lay_draft() and game.railway.opened == 1
}

test "a flat crossing is safe once the tail has cleared it" {
  var game = Game(Valley.numbered(0))
  stacked = Piece { shape: :coil(vec2(330, -20), 260) }
  back_across = [vec2(0, 200), vec2(-600, 100), vec2(-250, 0), vec2(-250, -250)]
  for piece in [
    Piece { shape: :line([vec2(-100, -170)]), grade: :descend },
    stacked,
    stacked,
    stacked,
    Piece { shape: :line([vec2(0, 200)]) },
    Piece { shape: :line(back_across), grade: :descend, bridges: false },
  ] {
    game.draft(piece)
    expect game.lay_draft() and game.meeting is none
  }

  [flat] =
    game.crossings.filter(crossing => crossing.is_flat)[..] else panic("There should be one.")
  game.run(F64(flat.first + train_length))
  expect game.occupancy_of(flat) == :occupied(1)
  game.run(10_000.0)
  expect game.railway.engine == game.railway.opened - 1 and game.occupancy_of(flat) is :occupied(_)
}
