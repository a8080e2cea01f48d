// Draws the side view. It has a few hundred strokes, so a canvas's pen is enough.
import browser
import graphics
import math { tau }
import shading { Rgb, Vec2, vec2 }
import ../side_view { Figure, Plot }
import ../words

const ink = "#10151f"
const cyan = "#3ff3ff"

pub fn draw_side_view(canvas: HTMLCanvasElement, figure: Figure) {
  graphics.resize_to_display(canvas)

  // This option keeps the drawing off the GPU, which has the map to draw, and is slow at jagged
  // lines.
  pen = canvas.get_context("2d", will_read_frequently: true) else return
  size = figure.plot.size
  pen.reset()
  pen.scale(F64(canvas.width) / F64(size.x), F64(canvas.height) / F64(size.y))
  pen.line_join = :round

  draw_scales(pen, figure.plot)
  if figure.draft.first() is some(railhead) { shade_draft(pen, railhead.x, figure.plot) }
  draw_ground(pen, figure)

  // The level lines stick out at both ends, where no track can hide them.
  stroke(pen, level_line(figure.far_tunnel, size), "#59f395", 1.5)
  if figure.aim is some(aim) {
    pen.set_line_dash([4.0, 4.0])
    stroke(pen, level_line(aim, size), "#ffc94d", 1.5)
    pen.set_line_dash([])
  }

  if figure.reading is some(at) { stroke(pen, upright_line(at, figure.plot), cyan, 1) }
  stroke(pen, figure.laid, "#a9a49a", 2)
  stroke(pen, figure.draft, "white", 1.5)
  for band in figure.train { stroke(pen, band.line, css_color(band.paint), 3.5) }
  if figure.meeting is some(at) {
    stroke(pen, upright_line(at, figure.plot), "#ff2730", 2)
    draw_ring(pen, at, 7, "#ff2730")
  }

  // Diamonds may be crowded, so none has its dark edge over another.
  for at in figure.roads { fill(pen, diamond(at, 5.5), ink) }
  for at in figure.roads { fill(pen, diamond(at, 4), "#ffc94d") }
  if figure.engine is some(at) { draw_ring(pen, at, 5, "white") }
  if figure.reading is some(at) { draw_ring(pen, at, 3, cyan) }
}

fn level_line(left: Vec2, size: Vec2) -> List<Vec2> { [left - vec2(6, 0), vec2(size.x, left.y)] }

fn upright_line(through: Vec2, plot: Plot) -> List<Vec2> {
  [vec2(through.x, 0), vec2(through.x, plot.pixel_of(0, plot.lowest).y)]
}

fn draw_scales(pen: CanvasRenderingContext2D, plot: Plot) {
  pen.font = "10px system-ui, sans-serif"
  pen.fill_style = "#aab2c2"
  pen.text_align = :right
  pen.text_baseline = :middle
  for height in [0, plot.highest] {
    at = plot.pixel_of(0, height)
    pen.fill_text(words.height(height), F64(at.x) - 8.0, F64(at.y))
  }

  pen.text_baseline = :bottom
  parts = if plot.size.x < 400 { 2 } else { 4 }
  for part in 1..=parts {
    place = plot.steps * part / parts
    if place == 0 { continue }
    pen.text_align = if part == parts { :right } else { :center }
    pen.fill_text(words.length(place), F64(plot.pixel_of(place, 0).x), F64(plot.size.y))
  }
}

fn shade_draft(pen: CanvasRenderingContext2D, from: F32, plot: Plot) {
  corner = plot.pixel_of(plot.steps, plot.lowest)
  pen.fill_style = "rgb(255 255 255 / 0.12)"
  pen.fill_rect(F64(from), 0, F64(corner.x - from), F64(corner.y))
}

// Under a coil, the ground rises and falls within a pixel, and its edge thickens to show how far.
fn draw_ground(pen: CanvasRenderingContext2D, figure: Figure) {
  plot = figure.plot
  floor = [plot.pixel_of(plot.steps, plot.lowest), plot.pixel_of(0, plot.lowest)]
  fill(pen, [plot.pixel_of(0, 0), plot.pixel_of(plot.steps, 0)][..] + floor[..], "#2c6a99")
  fill(pen, figure.ground[..] + floor[..], "#33502f")
  stroke(pen, figure.ground, "#6f9a55", 1)
}

// A crossing, the meeting, the engine and the reading can all be at one place, so the last three
// are rings of different sizes.
fn draw_ring(pen: CanvasRenderingContext2D, at: Vec2, radius: F64, color: Str) {
  pen.begin_path()
  pen.arc(F64(at.x), F64(at.y), radius, 0, tau)
  pen.stroke_style = color
  pen.line_width = 1.5
  pen.stroke()
}

fn diamond(at: Vec2, radius: F32) -> List<Vec2> {
  [vec2(0, -1), vec2(1, 0), vec2(0, 1), vec2(-1, 0)].map(corner => at + corner * radius)
}

fn stroke(pen: CanvasRenderingContext2D, line: [Vec2], color: Str, width: F64) {
  trace_line(pen, line)
  pen.stroke_style = color
  pen.line_width = width
  pen.stroke()
}

fn fill(pen: CanvasRenderingContext2D, corners: [Vec2], color: Str) {
  trace_line(pen, corners)
  pen.fill_style = color
  pen.fill()
}

fn trace_line(pen: CanvasRenderingContext2D, line: [Vec2]) {
  pen.begin_path()
  for at in line { pen.line_to(F64(at.x), F64(at.y)) }
}

fn css_color(light: Rgb) -> Text {
  color = light.to_srgb() * 255
  "rgb({color.r.round()} {color.g.round()} {color.b.round()})"
}
