// Where the meeting's label goes. Places and sizes here are in the window's pixels.
import shading { Vec2, smoothstep, vec2 }
import ./camera { Camera }
import ./game { Game }
import ./rules/railway { Meeting }
import ./valley { on_map }

// The middle of a label of this size.
pub fn place_label(size: Vec2, meeting: Meeting, game: Game, camera: Camera) -> Vec2 {
  sign = camera.to_window(on_map(game.railway.track.at(meeting.place)))
  lean = (1 - smoothstep(0, 80, sign.x) - smoothstep(-80, 0, sign.x - camera.window.x)) / 2
  sign + vec2(lean * size.x, -18 - size.y / 2)
}
