import ./planning/piece { Grade, Piece }
import ./valley { Valley }
import ./test_helpers/building { draft_stroke, lay }
import ./test_helpers/lines { opening_loop }

// The plot is 300 pixels wide, and 100 high.
const picture_size = vec2(352, 120)

fn figure_of(game: Game, aim: Int? = none) -> Figure {
  SideView(game).figure(game, picture_size, aim, none)
}

// Reads a pixel's place off the plot.
fn place_of(pixel: Vec2, figure: Figure) -> Int {
  (share_along(pixel.x, picture_size.x) * F32(figure.plot.steps)).round().to_int_clamped()
}

fn is_near(pixel: Vec2?, x: F32, y: F32) -> Bool {
  pixel is some(at) and (at - vec2(x, y)).length() < 0.01
}

test "a new game's side view has the engine, and room for the far tunnel's height and the aim" {
  game = Game(Valley.numbered(0))
  plain = figure_of(game)
  expect is_near(plain.far_tunnel, 42, 7) and is_near(plain.engine, 42, 7 + 100 * 86.0 / 110)
  expect plain.aim is none and plain.draft.is_empty() and plain.train.is_empty()

  aimed = figure_of(game, aim: 22_000)
  expect is_near(aimed.aim, 42, 7) and is_near(aimed.far_tunnel, 42, 57)
}

test "a flat loop shows its draft, its meeting and both roads, until it's taken up" {
  var game = Game.opening()
  var side = SideView(game)
  draft_stroke(edit game, :flat, opening_loop)
  for is_laid in [false, true] {
    side.update(game)
    figure = side.figure(game, picture_size, none, none)
    expect figure.meeting.map(at => place_of(at, figure) * 4 / 100) == 193
    expect figure.roads.map(at => place_of(at, figure) * 4 / 100) == [182, 193]
    expect figure.draft.first().map(at => place_of(at, figure)) == if is_laid { none } else { 4402 }
    expect (if is_laid { figure.laid } else { figure.draft }).last()?.x == 342
    game.lay_draft()
  }

  game.undo()
  side.update(game)
  undone = side.figure(game, picture_size, none, none)
  expect undone.meeting is none and undone.roads.is_empty() and undone.plot.steps == 4402
}

// Whether a line has a corner within a pixel of this one that's as high, and one that's as low.
fn spans(line: [Vec2], pixel: Vec2) -> Bool {
  from = line.partition_point(corner => corner.x < pixel.x - 1)
  near = line[from..line.partition_point(corner => corner.x <= pixel.x + 1)]
  near.any(corner => corner.y <= pixel.y) and near.any(corner => corner.y >= pixel.y)
}

test "on the longest line, every peak, dip and flat crossing is drawn, inside the plot" {
  var game = Game(Valley.numbered(0))
  for meters in [30, 250, 60, 300, 100, 150, 40] {
    lay(edit game, Piece { shape: :coil(vec2(-100, 0), 260), grade: :aim(meters) })
  }

  game.draft(Piece { shape: :coil(vec2(-330, 240), 130), grade: :descend, bridges: false })
  (figure, points) = (figure_of(game), game.railway.track.atlas.points)
  expect points.size > 58_000 and figure.laid.size + figure.draft.size < 700
  for place, point in points {
    track = figure.plot.pixel_of(place, point.z)
    ground = figure.plot.pixel_of(place, centimeters(game.valley.land.height(on_map(point))))
    expect spans(if place < game.railway.opened { figure.laid } else { figure.draft }, track)
    expect spans(figure.ground, ground) and 7 <= track.y <= ground.y <= 107
  }

  flat = game.crossings.filter(crossing => crossing.is_flat)
  expect flat.size == 81
  for place in flat.flat_map(crossing => [crossing.first, crossing.second]) {
    road = figure.plot.pixel_of(place, points[place].z)
    expect figure.roads.any(mark => (mark - road).length() < 1.5)
  }
}

test "the train is drawn from its last wagon in view to its first, in their own colors" {
  var game = Game.opening()
  lay(edit game, Piece { shape: :to_tunnel([]) })
  railhead = game.railway.opened - 1
  for engine in [2400, railhead, railhead + 1, 20_000, 21_234, 20_000 + railhead - 1] {
    game.run(F64(engine - game.railway.engine))
    figure = figure_of(game)
    expect figure.engine.map(at => place_of(at, figure))
      == if engine <= railhead { some(engine) } else { none }

    // On a line this long, a band has 60 wagons. Each ends where the one before it began.
    var front = min(engine, railhead)
    for band in figure.train {
      back = place_of(band.line[0], figure)
      expect band.line.last().map(at => place_of(at, figure)) == front
      expect band.paint == paint_of(F32((engine - front) / 60 * 60))
      front = back
    }

    expect front == max(engine - 20_000, 0)
  }

  game.run(10.0)
  expect game.railway.has_left() and figure_of(game).train.is_empty()
}

type Change = draft(east: u8, south: u8, grade: Grade) | lay | erase | undo | frame

test "a side view that's kept up to date is the same as a new one" (changes: [Change; 14]) {
  var game = Game(Valley.numbered(0))
  var side = SideView(game)
  for change in changes[..] + [Change.frame] {
    match change {
      :draft(east, south, grade) =>
        game.draft(Piece { shape: :line([vec2(F32(east) - 450, F32(south) - 150)]), grade })
      :lay => game.lay_draft()
      :erase => game.erase_draft()
      :undo => game.undo()
      :frame => {
        side.update(game)
        expect side == SideView(game)
      }
    }
  }
}
