// The laid track as the GPU keeps it, and the order in which it's drawn.
import gpu
import graphics as g
import shading { black }
import ../rules/point { headroom }
import ../valley { meters }
import ./ground { Ground }
import ./light { Light }
import ./rails { Span }
import ./wagons { Train }

// Each span is drawn twice: once for its deck, and once for the vehicle that's on it.
data Layer { span: Span, is_vehicle: Bool }

// A vehicle is drawn just before any deck that has headroom over it. So it passes under bridges,
// but over both roads of a flat crossing.
fn Layer.height(self) -> F32 {
  @span.height + if @is_vehicle { meters(headroom) - 0.005 } else { 0 }
}

pub type Line { pub readonly spans: gpu.Buffer<Span>, layers: gpu.Buffer<Layer> }

pub fn Line.new(spans: [Span]) -> Line {
  var layers = spans.map(span => Layer { span, is_vehicle: false })
    + spans.map(span => Layer { span, is_vehicle: true })
  layers.sort_by(layer => layer.height())
  Line { spans: gpu.Buffer.of(spans), layers: gpu.Buffer.of(layers) }
}

pub fn Line.cast_shadows(self, edit pass: g.RenderPass, ground: Ground, light: Light) {
  pass.draw_quads(
    @spans,
    :max,
    span => span.wall_shadow(span.lift_above(ground), light),
    (pixel, span) => span.arches_at(pixel.uv, span.lift_above(ground), light),
  )
  pass.draw_quads(
    @spans,
    :max,
    span => span.deck_shadow(span.lift_above(ground), light),
    (_, _) => black.with_alpha(0.75),
  )
}

pub fn Line.cast_lamplight(self, edit pass: g.RenderPass, train: Train, light: Light) {
  pass.draw_quads(
    @spans,
    :max,
    span => train.glow_quad(span),
    (pixel, span) => train.glow_on(span, pixel.uv, light),
  )
}

pub fn Line.draw(self, edit pass: g.RenderPass, ground: Ground, train: Train, light: Light) {
  pass.draw_quads(
    @layers,
    :alpha,
    layer => if layer.is_vehicle {
      train.quad_on(layer.span, light)
    } else {
      layer.span.quad(light)
    },
    (pixel, layer) => if layer.is_vehicle {
      train.color_on(layer.span, pixel.uv, light)
    } else {
      layer.span.color_at(pixel.position_2d(), layer.span.lift_above(ground), light)
    },
  )
}
