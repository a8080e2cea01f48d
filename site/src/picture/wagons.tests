import ../test_helpers/lines { line_of }
import ../valley { on_map }
import ./rails { spans_of }

// The engine comes out, the last wagon does, the engine goes in, and then the last wagon does.
test "each vehicle in the valley is drawn once, where it is, and nothing else is" {
  var game = line_of(20_001)
  game.lay_draft()
  game.run_again()
  engine = each(0, 1, 19_999, 20_000, 20_001, 20_002, 30_000, 40_000, 40_001)
  game.run(F64(engine) + 0.25)

  (train, track, light) = (Train(game), game.railway.track, Light(12, 0.11, 0))
  var drawn = List<Int>()
  for place, span in spans_of(track, 0, track.size() - 1) {
    quad = train.quad_on(span, light)
    is_drawn = quad.across.length() > 0
    expect (train.color_on(span, vec2(0.5, 0.5), light) is not none) == is_drawn
    expect (train.glow_quad(span).across.length() > 0) == is_drawn
    if not is_drawn { continue }

    // It's a quarter of the way to its next place, which is a meter.
    vehicle = (train.vehicle_on(span) else panic("It has no number.")).to_int_clamped()
    expect game.railway.position_of(vehicle) == track.at(place)
    expect ((quad.center - on_map(track.at(place))).length() - 1).abs() < 0.02
    if place + 1 < track.size() {
      expect ((quad.center - on_map(track.at(place + 1))).length() - 3).abs() < 0.04
    }

    drawn.push(vehicle)
  }

  // The line has a place for the engine and for each wagon.
  (first, last) = (max(engine - 20_000, 0), min(engine, 20_000))
  expect drawn == List.filled_by(last + 1 - first, k => last - k)
}
