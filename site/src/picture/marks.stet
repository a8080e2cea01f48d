// Signs that float over the map, and stay the same size on the screen.
import shading { Quad, Rgb, Rgba, Vec2, fract, mix, rgb, saturate, vec2, white }
import ../game { Game }
import ../rules/crossing { Crossing }
import ../valley { on_map }
import ./shapes { box, with_opacity }

type Sign = ring | beacon | stop | diamond | lamp

// `radius` is in the window's pixels.
pub data Mark { at: Vec2, sign: Sign, radius: F32, color: Rgb }

const gold = rgb(1, 0.62, 0.08)
const red = rgb(1, 0.02, 0.03)
const green = rgb(0.1, 0.9, 0.3)
const cyan = rgb(0.05, 0.9, 1)

// A viaduct out of a coil crosses every ring, so bridges only get their lamps from close up.
pub fn marks_of(game: Game, is_close_up: Bool, place_read: Size? = none) -> List<Mark> {
  railway = game.railway
  var marks = game.crossings
    .filter(crossing => crossing.is_flat or is_close_up)
    .map(crossing => crossing_mark(crossing, game))

  if not railway.is_through() {
    marks.push(Mark { at: game.valley.exit.at, sign: :beacon, radius: 20, color: green })
    marks.push(Mark { at: on_map(railway.railhead()), sign: :beacon, radius: 20, color: gold })
  }

  if not is_close_up and game.spot_of(0) is some(at) {
    marks.push(Mark { at, sign: :ring, radius: 7, color: white })
  }

  if game.meeting is some(meeting) {
    if game.spot_of(meeting.wagon) is some(at) {
      marks.push(Mark { at, sign: :ring, radius: 14, color: red })
    }

    marks.push(Mark {
      at: on_map(railway.track.at(meeting.place)),
      sign: :stop,
      radius: 9,
      color: red,
    })
  }

  // This ring is the widest, so it hides no other mark that's on the same place.
  if place_read is some(place) {
    marks.push(Mark { at: on_map(railway.track.at(place)), sign: :ring, radius: 18, color: cyan })
  }

  marks
}

fn crossing_mark(crossing: Crossing, game: Game) -> Mark {
  color = if game.occupancy_of(crossing) is :occupied(_) { gold } else { green }
  at = game.spot_of_crossing(crossing)
  if crossing.is_flat {
    Mark { at, sign: :diamond, radius: 7, color }
  } else {
    Mark { at, sign: :lamp, radius: 2.5, color }
  }
}

// Each sign has a dark outline this many pixels wide.
const outline: F32 = 1.5

pub fn Mark.quad(self, meters_per_pixel: F32) -> Quad {
  Quad.square(@at, (@radius + 3) * meters_per_pixel)
}

pub fn Mark.color_at(self, uv: Vec2, time: F32) -> Rgba {
  at = (uv * 2 - 1) * (@radius + 3)
  (distance, ripple) = (at.length(), fract(time * 0.7))
  outside = match @sign {
    :ring => (distance - @radius + 1).abs() - 1.1
    :beacon => (distance - 9).abs() - 1.2
    :diamond => (at.x.abs() + at.y.abs() - @radius) * 0.707
    :stop | :lamp => distance - @radius
  }

  bar = if @sign == :stop { saturate(0.5 - box(at, vec2(5.5, 1.6))) } else { 0 }

  wave = if @sign == :beacon {
    saturate(1.5 - (distance - mix(9, @radius, ripple)).abs()) * (1 - ripple)
  } else {
    0
  }

  fill = max(saturate(0.5 - outside), wave)
  alpha = max(fill, saturate(0.5 + outline - outside) * 0.8)
  with_opacity(@color.mix(white, bar) * fill, alpha)
}
