import ./planning/piece { Grade }
import ./rules/crossing { crossings_from }
import ./rules/point { Point }
import ./rules/searching { first_bump, slow_search }
import ./test_helpers/building { lay }
import ./test_helpers/lines { flat_meadow_loop }

test "the train moves one place a second, however the time is cut up" {
  var game = Game.opening()
  for _ in 0..400 { game.run(0.25) }
  expect game.railway.engine == 2500 and game.most_in_view == 2500
}

test "a train that has waited doesn't leap ahead when there's more track" {
  var game = Game(Valley.numbered(0))
  game.run(5000.0)
  lay(edit game, flat_meadow_loop)
  game.run(10.0)
  expect game.railway.engine == 10
}

test "a draft's crossings and meeting come and go with it" {
  var game = Game(Valley.numbered(0))
  game.draft(flat_meadow_loop)
  expect game.crossings.size == 1 and game.meeting is not none
  game.erase_draft()
  expect game.crossings.is_empty() and game.meeting is none and not game.lay_draft()
}

type Change = draft_line(east: u8, south: u8, grade: Grade) | lay | erase | undo

test "the crossings are always those of the track as it stands" (changes: [Change; 8]) {
  var game = Game(Valley.numbered(0))
  game.draft(flat_meadow_loop)
  for change in changes {
    match change {
      :draft_line(east, south, grade) =>
        game.draft(Piece { shape: :line([vec2(F32(east) - 450, F32(south) - 150)]), grade })
      :lay => game.lay_draft()
      :erase => game.erase_draft()
      :undo => game.undo()
    }

    expect game.crossings == crossings_from(game.railway.track, 0)
  }
}

fn places_of(crossings: [Crossing]) -> List<(Int, Int)> {
  crossings.map(crossing => (Int(crossing.first), Int(crossing.second))).sorted()
}

// The second coil runs right over the first, and weaves across it thousands of times. Near place
// 1,022 they share a center line for 3 m.
test "two stacked coils have just the crossings of a slow search of the whole track" {
  set_time_limit(2m)
  var game = Game(Valley.numbered(0))
  for _ in 0..2 {
    lay(edit game, Piece { shape: :coil(vec2(50, -50), 260), grade: :climb })
  }

  expect game.crossings.size > 1000
  expect places_of(game.crossings) == slow_search(game.railway.track.atlas.points).sorted()
}

type Move =
  | draft(east: u8, south: u8, is_flat: Bool)
  | draft_to_tunnel(east: u8, south: u8, is_flat: Bool)
  | lay
  | erase
  | undo
  | run(u8)
  | run_again
  | send(share: u8)

// The track that was laid after each piece, and the place that the engine has got to.
data Model { tracks: List<List<Point>>, engine: Int = 0 }

test "a game agrees with a plain model, whatever is laid, run, sent and undone" (
  moves: [Move; 12],
) {
  var game = Game(Valley.numbered(0))
  var model = Model { tracks: [game.railway.track.atlas.points] }, clock = 0
  game.draft(flat_meadow_loop)
  for move in [Move.lay, :run(90)][..] + moves[..] {
    match move {
      :draft(east, south, is_flat) => game.draft(Piece {
        shape: :line([vec2(F32(east) - 450, F32(south) - 150)]),
        bridges: not is_flat,
      })
      :draft_to_tunnel(east, south, is_flat) => game.draft(Piece {
        shape: :to_tunnel([vec2(F32(east) - 450, F32(south) - 150)]),
        bridges: not is_flat,
      })
      :lay => {
        drafted = game.railway.track.atlas.points
        if game.lay_draft() { model.tracks.push(drafted) }
      }
      :erase => game.erase_draft()
      :undo => {
        game.undo()
        if model.tracks.size > 1 { _ = model.tracks.pop() }
        model.engine = min(model.engine, model.laid().size - 1)
      }
      :run(tens) => {
        game.run(F64(tens) * 10.0)
        clock += Int(tens) * 10
        model.run(Int(tens) * 10)
      }
      :run_again => {
        game.run_again()
        model.engine = 0
      }
      :send(share) => {
        place = (model.laid().size - 1) * Int(share) / 255
        game.send_engine(place)
        clock -= model.engine
        model.engine = 0
        model.run(place)
        clock += model.engine
      }
    }

    points = game.railway.track.atlas.points
    expect points[..game.railway.opened] == model.laid() and game.railway.engine == model.engine
    expect game.most_in_view == model.engine and game.seconds == F64(clock)

    // A draft counts only if it can be laid.
    var trial = copy game
    counted = if trial.lay_draft() { points[..] } else { model.laid() }
    expect places_of(game.crossings) == slow_search(counted).sorted()
    expect game.meeting?.place == first_bump(counted, train_length)
  }
}

fn Model.laid(self) -> [Point] { @tracks[@tracks.size - 1] }

fn Model.run(edit self, seconds: Int) {
  end = first_bump(@laid(), train_length) else @laid().size
  @engine = min(@engine + seconds, end - 1)
}

test "a train that's sent forward or back is just like one that ran there, clock and all" {
  place = each(0, 25, 2400, 2401, 4402)
  var sent = Game.opening()
  sent.run(0.5)
  sent.send_engine(place)

  var ran = Game(Valley.numbered(0))
  lay(edit ran, Piece { shape: :coil(vec2(-470, -30), 190), grade: :climb })
  ran.run(F64(place))
  expect sent.railway == ran.railway and sent.crossings == ran.crossings
  expect (sent.seconds, sent.progress, sent.most_in_view) == (ran.seconds, 0.0, place)
}

test "an engine that's sent to a meeting or past it stops short, and so does the clock" {
  var game = Game(Valley.numbered(0))
  lay(edit game, flat_meadow_loop)
  meeting = game.meeting else panic("The loop is shorter than the train.")
  game.send_engine(each(meeting.place - 1, meeting.place, game.railway.opened - 1))
  expect game.railway.engine == meeting.place - 1 and game.meeting == meeting
  expect game.seconds == F64(meeting.place - 1) and game.most_in_view == meeting.place - 1
}

test "undo forgets the wagons that were in view on the track that it takes up" {
  var game = Game.opening()
  lay(edit game, Piece { shape: :coil(vec2(330, -20), 260), grade: :climb })
  game.run(6000.0)
  expect game.most_in_view == 8400

  // The first coil has room for 4,402 wagons behind the engine.
  game.undo()
  expect game.most_in_view == 4402 and game.railway.census().in_view == 4402
}

test "undo frees an engine that has met its own wagons" {
  var game = Game(Valley.numbered(0))
  lay(edit game, flat_meadow_loop)
  game.run(1000.5)
  expect game.meeting?.place == game.railway.engine + 1 and game.progress == 0.0

  game.undo()
  expect game.meeting is none and game.crossings.is_empty() and game.railway.opened == 1
  game.undo()
  expect game.railway.opened == 1
}

test "undo doesn't leave the engine hanging over the new railhead" {
  var game = Game.opening()
  lay(edit game, Piece { shape: :line([vec2(0, 0)]) })
  game.run(2050.5)
  expect game.railway.engine == 4450 and game.progress == 0.5
  game.undo()
  expect game.spot_of(0) == on_map(game.railway.railhead()) and game.progress == 0.0
}

test "the crossing that's pointed at is the nearest, if it's within reach" {
  var game = Game.opening()
  game.draft(Piece { shape: :line([vec2(0, 0)]) })
  expect game.crossings.size == 24
  for crossing in game.crossings {
    at = game.spot_of_crossing(crossing)
    expect game.crossing_near(at + vec2(0, 1), 30) == crossing
    expect game.crossing_near(at + vec2(0, 1), 0.9) is none
  }
}

// Two level coils, one above the other, and the draft of a line that dives out through both.
fn dive_through_stacked_coils(end: Vec2) -> Game {
  var game = Game(Valley.numbered(0))
  for _ in 0..2 { lay(edit game, Piece { shape: :coil(vec2(-300, 0), 100) }) }

  game.draft(Piece { shape: :line([end]), grade: :descend, bridges: false })
  game
}

test "pointing at a flat crossing finds it, though the same step also bridges a lower road" {
  game = dive_through_stacked_coils(vec2(-400, -100))
  (bridge, flat) = (game.crossings[20], game.crossings[21])
  expect bridge.second == flat.second and flat.is_flat and not bridge.is_flat
  for crossing in [flat, bridge] {
    expect game.crossing_near(game.spot_of_crossing(crossing), each(30, 0.01)) == flat
  }
}

test "pointing at a crossing finds one that's just there, or a flat one on the same step" (
  east: u8,
  south: u8,
) {
  game = dive_through_stacked_coils(vec2(F32(east) - 430, F32(south) - 130))
  for crossing in game.crossings {
    at = game.spot_of_crossing(crossing)
    found = game.crossing_near(at, 30) else panic("There's one right here.")
    if not crossing.is_flat
        and game.crossings.any(other => other.is_flat and other.second == crossing.second) {
      expect found.is_flat and found.second == crossing.second
    } else {
      expect game.spot_of_crossing(found) == at and (found.is_flat or not crossing.is_flat)
    }
  }
}

test "a ride is with the engine, then at the far tunnel, and then with the very last wagon" {
  var game = Game.opening()
  lay(edit game, Piece { shape: :to_tunnel([]) })
  expect game.spot_to_ride() == on_map(game.railway.track.at(2400))
  game.run(10_000.0)
  expect game.spot_to_ride() == game.valley.exit.at
  game.run(8000.0)
  expect game.spot_to_ride() == on_map(game.railway.track.at(400))
}

test "a piece that misses the far tunnel isn't laid" {
  var game = Game(Valley.numbered(0))
  game.draft(Piece { shape: :to_tunnel([]) })
  expect not game.lay_draft() and game.railway.opened == 1
}

test "a flat crossing is safe once the tail has cleared it" {
  var game = Game(Valley.numbered(0))
  stacked = Piece { shape: :coil(vec2(330, -20), 260) }
  back_across = [vec2(0, 200), vec2(-600, 100), vec2(-250, 0), vec2(-250, -250)]
  for piece in [
    Piece { shape: :line([vec2(-100, -170)]), grade: :descend },
    stacked,
    stacked,
    stacked,
    Piece { shape: :line([vec2(0, 200)]) },
    Piece { shape: :line(back_across), grade: :descend, bridges: false },
  ] {
    lay(edit game, piece)
    expect game.meeting is none
  }

  [flat] =
    game.crossings.filter(crossing => crossing.is_flat)[..] else panic("There should be one.")
  game.run(F64(flat.first + train_length))
  expect game.occupancy_of(flat) == :occupied(1)
  game.run(10_000.0)
  expect game.railway.engine == game.railway.opened - 1 and game.occupancy_of(flat) is :occupied(_)
}
