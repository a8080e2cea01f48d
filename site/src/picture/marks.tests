import ../planning/piece { Piece }
import ../tools { Tool }
import ../valley { Valley }

test "the meeting, its wagon and its flat crossing are each marked" {
  var game = Game(Valley.numbered(0))
  through = [vec2(-200, -100), vec2(-200, 100), vec2(-450, 100), vec2(-450, -250)]
  game.draft(Piece { shape: :line(through), bridges: false })
  game.lay_draft()
  meeting = game.meeting else panic("The loop should cross itself.")
  game.run(F64(meeting.place - 20))

  // With 20 places to go, the wagon is as far from the crossing as the engine is.
  marks = marks_of(game, is_close_up: true)
  [stop] = marks.filter(mark => mark.sign == :stop)[..] else panic("There should be one stop.")
  [ring] = marks.filter(mark => mark.sign == :ring)[..] else panic("There should be one ring.")
  expect 75 < (ring.at - stop.at).length() < 85
  expect marks.any(
    mark => mark.sign == :diamond and mark.color == gold and (mark.at - stop.at).length() < 8
  )
}

test "a bridge with just enough headroom has no diamond" {
  var game = Game.opening()
  for click in [vec2(each(-300, -400), 0), game.valley.exit.at] {
    game.draft(Tool.coil.piece_for([click], :level, game) else panic("A click asks for a piece."))
    expect game.lay_draft()
  }

  expect marks_of(game, is_close_up: true).count(mark => mark.sign == :diamond) == 0
}
