// Draws a frame, from the ground up.
import browser
import gpu
import graphics as g
import shading { black, transparent }
import ../camera { Camera }
import ../game { Game }
import ./draft { Draft }
import ./ground { Ground }
import ./light { Light }
import ./line { Line }
import ./marks { marks_of }
import ./props { Prop, props_of }
import ./rails { spans_of }
import ./smoke { Puff, puff }
import ./tunnels { tunnel_color, tunnel_quad }
import ./wagons { Train }

// What the GPU keeps from one frame to the next, and the game's counts when it was sent.
pub type Scene {
  ground: Ground,
  props: gpu.Buffer<Prop>,
  line: Line,
  draft: Draft,
  layings: Int,
  drafts: Int,
  puffs: List<Puff> = [],
}

pub fn Scene.new(game: Game) -> Scene {
  Scene {
    ground: Ground(game.valley.land),
    props: gpu.Buffer.of(props_of(game.valley.land)),
    line: line_of(game),
    draft: Draft(game),
    layings: game.layings,
    drafts: game.drafts,
  }
}

fn line_of(game: Game) -> Line {
  Line(spans_of(game.railway.track, 0, game.railway.opened - 1))
}

// Sends the GPU whatever track has changed, and lets the engine smoke.
pub fn Scene.update(edit self, game: Game, time: F32) {
  puff(edit @puffs, game.spot_of(0), time)
  if @layings != game.layings { (@line, @layings) = (line_of(game), game.layings) }
  if @drafts != game.drafts { (@draft, @drafts) = (Draft(game), game.drafts) }
}

pub fn Scene.draw(
  self,
  canvas: HTMLCanvasElement,
  game: Game,
  camera: Camera,
  place_read: Size?,
  time: F32,
) {
  var frame = g.Frame.new(canvas)
  view = camera.view()
  light = Light(F32(game.hour()), view.size.y / F32(frame.height), time)
  train = Train(game)

  // Shadows and lamplight are soft, so half as many pixels each way are enough.
  (width, height) = (frame.width.ceil_div(2), frame.height.ceil_div(2))
  cast = frame.render_to_texture(width, height, transparent, (edit pass) => {
    pass.camera = view
    pass.fill_with_alpha(
      :replace,
      pixel => black.with_alpha(@ground.shade_at(pixel.position_2d(), light)),
    )
    @line.cast_shadows(edit pass, @ground, light)
    @draft.cast_shadows(edit pass, @ground, light)
    if light.night > 0 { @line.cast_lamplight(edit pass, train, light) }
  })

  frame.render_to_screen(black, (edit pass) => {
    pass.camera = view
    pass.fill(pixel => @ground.color_at(pixel.position_2d(), cast.sample(pixel.uv), light))
    pass.draw_quads(
      @props,
      :alpha,
      prop => prop.quad(),
      (pixel, prop) => {
        at = pixel.position_2d()
        prop.color_at(at, cast.sample((at - view.top_left) / view.size), light)
      },
    )

    @line.draw(edit pass, @ground, train, light)
    draw_tunnels(edit pass, game, light)
    pass.draw_quads(
      gpu.Buffer.of(@puffs),
      :alpha,
      one => one.quad(light),
      (pixel, one) => one.color_at(pixel.uv, light),
    )
    @draft.draw(edit pass, light)
    draw_marks(edit pass, game, camera, place_read, time)
  })
}

fn draw_tunnels(edit pass: g.RenderPass, game: Game, light: Light) {
  portals = gpu.Buffer.of([game.valley.entrance, game.valley.exit])
  pass.draw_quads(
    portals,
    :alpha,
    portal => tunnel_quad(portal),
    (pixel, portal) => tunnel_color(portal, pixel.uv, light),
  )
}

fn draw_marks(edit pass: g.RenderPass, game: Game, camera: Camera, place_read: Size?, time: F32) {
  scale = camera.meters_per_pixel()
  marks = gpu.Buffer.of(marks_of(game, camera.is_close_up(), place_read))
  pass.draw_quads(
    marks,
    :alpha,
    mark => mark.quad(scale),
    (pixel, mark) => mark.color_at(pixel.uv, time),
  )
}
