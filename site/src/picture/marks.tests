import ../planning/piece { Piece, Shape }
import ../valley { Valley }
import ../test_helpers/building { lay, lay_stroke }
import ../test_helpers/lines { flat_meadow_loop, line_of, opening_loop }

test "the meeting, its wagon and its flat crossing are each marked" {
  var game = Game(Valley.numbered(0))
  lay(edit game, flat_meadow_loop)
  meeting = game.meeting else panic("The loop should cross itself.")
  game.run(F64(meeting.place - 20))

  // With 20 places to go, the wagon is as far from the crossing as the engine is.
  marks = marks_of(game, is_close_up: true)
  [stop] = marks.filter(mark => mark.sign == :stop)[..] else panic("There should be one stop.")
  [ring] = marks.filter(mark => mark.sign == :ring)[..] else panic("There should be one ring.")
  expect 75 < (ring.at - stop.at).length() < 85
  expect marks.any(
    mark => mark.sign == :diamond and mark.color == gold and (mark.at - stop.at).length() < 8
  )
}

fn spots_of(marks: [Mark], sign: Sign, color: Rgb) -> List<Vec2> {
  marks.filter(mark => mark.sign == sign and mark.color == color).map(mark => mark.at)
}

test "the red ring rides on the very wagon that's named, from when it leaves the tunnel" {
  var game = Game(Valley.numbered(0))
  lay(edit game, flat_meadow_loop)
  meeting = game.meeting else panic("The loop should cross itself.")
  spots = game.railway.track.atlas.points.map(on_map)
  is_close_up = each(true, false)

  for engine in 0..meeting.place {
    // The train is halfway to its next place, until it stops.
    game.run(0.5)
    share: F32 = if engine + 1 < meeting.place { 0.5 } else { 0 }
    (marks, wagon) = (marks_of(game, is_close_up), engine - meeting.wagon)
    expect spots_of(marks, :ring, red)
      == if wagon < 0 { [] } else { [spots[wagon].mix(spots[wagon + 1], share)] }
    expect spots_of(marks, :ring, white)
      == if is_close_up { [] } else { [spots[engine].mix(spots[engine + 1], share)] }
    expect spots_of(marks, :stop, red) == [spots[meeting.place]]
    game.run(0.5)
  }
}

test "a crossing's mark is gold for just as long as a vehicle is on it" {
  var game = line_of(20_001)
  game.lay_draft()
  game.run_again()

  crossing = game.crossings[0]
  at = on_map(game.railway.track.at(crossing.second))
  for (engine, color) in [
    (crossing.first - 1, green),
    (crossing.first, gold),
    (crossing.second + 20_000, gold),
    (crossing.second + 20_001, green),
  ] {
    game.run(F64(engine - game.railway.engine))
    marks = marks_of(game, is_close_up: true)
    expect marks.count(mark => mark.sign == :lamp) == game.crossings.size
    expect spots_of(marks, :lamp, color).count(spot => (spot - at).length() < 2.1) == 1
  }
}

test "a bridge with just enough headroom has no diamond" {
  var game = Game.opening()
  for click in [vec2(each(-300, -400), 0), game.valley.exit.at] {
    lay_stroke(edit game, :coil, [click])
  }

  expect marks_of(game, is_close_up: true).count(mark => mark.sign == :diamond) == 0
}

test "a flat crossing's diamond is where the two center lines cross" {
  var game = Game.opening()
  lay_stroke(edit game, :flat, opening_loop)
  game.run(5000.0)
  [diamond] = spots_of(marks_of(game, is_close_up: true), :diamond, gold)[..]
    else panic("There should be one.")
  expect (diamond - vec2(94.28, -143.24)).length() < 0.02
}

// How far a place is from the center line of the step that ends at `place`.
fn distance_from_step(at: Vec2, game: Game, place: Int) -> F32 {
  (from, to) = (on_map(game.railway.track.at(place - 1)), on_map(game.railway.track.at(place)))
  along = saturate((at - from).dot(to - from) / (to - from).dot(to - from))
  (at - from.mix(to, along)).length()
}

test "every diamond and lamp is on the center lines of both its roads" (east: u8, south: u8) {
  var game = Game(Valley.numbered(0))
  for center in [vec2(-300, 0), vec2(-290, 5)] {
    lay(edit game, Piece { shape: :coil(center, 70) })
  }

  dive = Shape.line([vec2(F32(east) - 430, F32(south) - 130)])
  game.draft(Piece { shape: dive, grade: :descend, bridges: false })
  marks = marks_of(game, is_close_up: true).filter(mark => mark.sign is :diamond | :lamp)
  expect marks.size == game.crossings.size > 0
  for index, crossing in game.crossings {
    for place in [crossing.first, crossing.second] {
      expect distance_from_step(marks[index].at, game, place) < 0.01
    }
  }
}
