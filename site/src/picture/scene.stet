// Draws a frame, from the ground up.
import browser
import graphics as g
import shading { black, transparent }
import ../camera { Camera }
import ../valley { Valley }
import ./ground { Ground }
import ./light { Light }

// What the GPU keeps from one frame to the next.
pub type Scene { ground: Ground }

pub fn Scene.new(valley: Valley) -> Scene { Scene { ground: Ground(valley.land) } }

pub fn Scene.draw(self, canvas: HTMLCanvasElement, camera: Camera, hour: F32, time: F32) {
  var frame = g.Frame.new(canvas)
  view = camera.view()
  light = Light(hour, view.size.y / F32(frame.height), time)

  // Shadows and lamplight are soft, so half as many pixels each way are enough.
  (width, height) = (frame.width.ceil_div(2), frame.height.ceil_div(2))
  cast = frame.render_to_texture(width, height, transparent, (edit pass) => {
    pass.camera = view
    pass.fill_with_alpha(
      :replace,
      pixel => black.with_alpha(@ground.shade_at(pixel.position_2d(), light)),
    )
  })

  frame.render_to_screen(black, (edit pass) => {
    pass.camera = view
    pass.fill(pixel => @ground.color_at(pixel.position_2d(), cast.sample(pixel.uv), light))
  })
}
