// The track, a step at a time, and the shadows of its viaducts.
import shading {
  Quad, Rgb, Rgba, Vec2, black, clamp, fract, mix, rgb, saturate, smoothstep, sqrt, vec2,
}
import ../rules/point { wagon_length }
import ../rules/track { Track }
import ../valley { meters, on_map }
import ./ground { Ground }
import ./light { Light }
import ./shapes { with_opacity }

// The step of track that begins at `place`. Each end has the direction of the track there, so that
// neighboring spans join smoothly.
pub data Span { from: Vec2, to: Vec2, from_way: Vec2, to_way: Vec2, height: F32, place: F32 }

// A span for each place from `first` to `last`. The last one runs straight on, to hold the engine.
pub fn spans_of(track: Track, first: Size, last: Size) -> List<Span> {
  List.filled_by(last + 1 - first, step => {
    place = first + step
    (from, from_way) = (on_map(track.at(place)), way_at(track, place, last))
    Span {
      from,
      to: if place < last {
        on_map(track.at(place + 1))
      } else {
        from + from_way * meters(wagon_length)
      },
      from_way,
      to_way: way_at(track, min(place + 1, last), last),
      height: meters(track.at(place).z),
      place: F32(place),
    }
  })
}

fn way_at(track: Track, place: Size, last: Size) -> Vec2 {
  (on_map(track.at(min(place + 1, last))) - on_map(track.at(max(place - 1, 0)))).normalize_or_zero()
}

pub fn Span.lift_above(self, ground: Ground) -> F32 { max(@height - ground.height_at(@from), 0) }

// From -1 on a curve to the left, to 1 on a curve to the right.
fn Span.bend(self) -> F32 { clamp(@from_way.cross(@to_way) * 60, -1, 1) }

// Curves are banked, so the far side of a coil is in shade and it looks like the hill that it is.
pub fn Span.lighting(self, light: Light) -> Rgb {
  light.on(@from_way.perpendicular() * (@bend() * 0.45))
}

const half_width: F32 = 2.2

// The width of the dark fringe that sets a bridge apart from whatever it crosses. On a curve it's
// narrow, so as not to smother the next ring.
fn Span.fringe(self, light: Light) -> F32 {
  1.8 + light.pixel * 2.2 * smoothstep(0.7, 0.3, @bend().abs())
}

pub fn Span.quad(self, light: Light) -> Quad {
  half = (@to - @from) / 2
  reach = half_width + @fringe(light) + light.pixel
  Quad {
    center: @from + half,
    across: half * (1.05 + reach * 0.06),
    down: half.perpendicular() * (reach / 2),
  }
}

// How far along the span a place is, from 0 to 1, and how many meters it is to one side. It's none
// past either end, where the next span takes over.
pub fn Span.locate(self, at: Vec2) -> Vec2? {
  (past, before) = ((at - @from).dot(@from_way), (@to - at).dot(@to_way))
  if past < -0.002 or before < -0.002 { return none }
  along = past / (past + before)
  bulge = @from_way.cross(@to_way) * along * (1 - along) * 2
  vec2(along, @from_way.mix(@to_way, along).cross(at - @from.mix(@to, along)) + bulge)
}

// `lift` is the height above the ground. The higher the track, the paler its stone.
pub fn Span.color_at(self, at: Vec2, lift: F32, light: Light) -> Rgba? {
  local = try @locate(at)
  (along, aside) = (local.x, local.y.abs())
  stone = rgb(0.15, 0.125, 0.105).mix(rgb(0.36, 0.32, 0.28), saturate(@height / 220))
  parapet = light.coverage(half_width - 0.35 - aside) * smoothstep(2, 4, lift)
  sleeper = light.coverage(max((fract(along * 4) - 0.5).abs() - 0.2, aside - 1.3))
  rail = light.coverage((aside - 0.8).abs() - 0.08)
  bed = (stone * 0.75).mix(stone * 1.4, parapet)
  close_up = bed.mix(rgb(0.09, 0.055, 0.035), sleeper).mix(rgb(0.62, 0.64, 0.68), rail)
  deck = stone.mix(close_up, light.detail(0.9)) * @lighting(light)

  solid = light.coverage(aside - half_width)
  fringe = smoothstep(half_width + @fringe(light), half_width - 0.5, aside)
    * mix(0.25, 0.8, smoothstep(2, 6, lift))
  with_opacity(deck * solid, mix(fringe, 1, solid))
}

// ## Shadows

// Shadows are drawn at half their true length, so that a tall coil's stays near it.
fn shadow_offset(lift: F32, light: Light) -> Vec2 {
  light.to_sun.xy() * (lift * -0.5 / light.to_sun.z)
}

pub fn Span.deck_shadow(self, lift: F32, light: Light) -> Quad {
  half = (@to - @from) / 2
  Quad {
    center: @from + half + shadow_offset(lift, light),
    across: half * 1.25,
    down: half.perpendicular() * (1.1 + light.pixel * 0.7),
  }
}

// The shadow of the wall below the span. It runs from the ground, where `uv.y` is 0, up to the
// deck.
pub fn Span.wall_shadow(self, lift: F32, light: Light) -> Quad {
  half = shadow_offset(lift, light) / 2
  Quad { center: @from.mix(@to, 0.5) + half, across: (@to - @from) / 2, down: half }
}

const spans_per_arch = 6

pub fn Span.arches_at(self, uv: Vec2, lift: F32, light: Light) -> Rgba {
  from_crown = (fract((@place + uv.x) / spans_per_arch) - 0.5).abs() * 24
  below_springing = min((1 - uv.y) * lift - 13, 0)
  opening = 10 - sqrt(from_crown * from_crown + below_springing * below_springing)
  black.with_alpha(light.coverage(opening * 0.4) * 0.75)
}
