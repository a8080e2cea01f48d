// The piece that the player is considering, as a dashed line.
import gpu
import graphics as g
import shading { Rgba, black, fract, rgb, smoothstep }
import ../game { Game }
import ./ground { Ground }
import ./light { Light }
import ./rails { Span, spans_of }

// The draft is red from the place `doomed_from`, since the train would never get further.
pub type Draft { spans: gpu.Buffer<Span>, doomed_from: F32 }

pub fn Draft.new(game: Game) -> Draft {
  (track, opened) = (game.railway.track, game.railway.opened)
  spans = if game.draft_size() > 0 { spans_of(track, opened - 1, track.size() - 1) } else { [] }
  doomed_from = if game.fit.is_refused() { 0 } else { game.meeting?.place else track.size() }
  Draft { spans: gpu.Buffer.of(spans), doomed_from: F32(doomed_from) }
}

// The shadow shows how high the piece would be.
pub fn Draft.cast_shadows(self, edit pass: g.RenderPass, ground: Ground, light: Light) {
  pass.draw_quads(
    @spans,
    :max,
    span => span.deck_shadow(span.lift_above(ground), light),
    (_, _) => black.with_alpha(0.4),
  )
}

pub fn Draft.draw(self, edit pass: g.RenderPass, light: Light) {
  doomed_from = @doomed_from
  pass.draw_quads(
    @spans,
    :alpha,
    span => span.quad(light),
    (pixel, span) => {
      local = try span.locate(pixel.position_2d())
      color = if span.place < doomed_from { rgb(1, 1, 0.92) } else { rgb(1, 0.07, 0.05) }
      dash =
        smoothstep(0.1, 0.3, (fract((span.place + local.x) / 6 - light.time * 1.5) - 0.5).abs())
      color.with_alpha(
        light.coverage(local.y.abs() - max(0.9, light.pixel * 0.65)) * (0.55 + dash * 0.4)
      )
    },
  )
}
