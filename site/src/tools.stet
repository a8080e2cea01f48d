// What the pointer's path means to each tool.
import shading { Vec2, clamp, vec2 }
import ./game { Game }
import ./planning/piece { Grade, Piece, Shape }
import ./planning/siting { largest_coil, roomiest_radius, smallest_coil }

pub type Tool = coil | bridge | flat | look

// A stroke that ends this many meters from the far tunnel goes into it.
const tunnel_reach: F32 = 55

// A drag can leave the window and go anywhere, but there's only mountain beyond this.
const bounds = vec2(1400, 1050)

// The piece that a stroke asks for. A pointer that only hovers or clicks is a stroke of one point.
pub fn Tool.piece_for(self, path: [Vec2], grade: Grade, game: Game) -> Piece? {
  if self == :look or game.railway.is_through() { return none }
  stroke = path.map(at => at.max(bounds * -1).min(bounds))
  (first, last) = (try stroke.first(), try stroke.last())
  exit = game.valley.exit.at
  shape: Shape = if self == :coil and (first - exit).length() < tunnel_reach {
    :to_tunnel([])
  } else if self == :coil {
    :coil(first, coil_radius(first, last, game))
  } else if (last - exit).length() < tunnel_reach {
    // The last of the stroke is left out, so that there's room to line up with the tunnel.
    :to_tunnel(stroke.filter(at => (at - exit).length() > 3 * tunnel_reach))
  } else {
    :line(stroke)
  }

  Piece { shape, grade, bridges: self != :flat }
}

// A drag sets the radius. Otherwise the coil fills the room that it has.
fn coil_radius(center: Vec2, pointer: Vec2, game: Game) -> F32 {
  dragged = (pointer - center).length()
  if dragged < smallest_coil / 2 {
    return roomiest_radius(center, game.railway, game.valley.land)
  }

  clamp(dragged, smallest_coil, largest_coil)
}
