// Which part of the map the window shows. Places in the window are in CSS pixels.
import shading { Camera2d, Vec2, clamp, exp, mix, vec2 }
import extra/gestures { Motion }

// At a zoom of 1, this many meters just fit in the window.
const overview = vec2(1900, 1200)
const closest_zoom: F32 = 40

pub data Camera { center: Vec2 = Vec2.zero(), zoom: F32 = 1, window: Vec2 = vec2(1280, 800) }

pub fn Camera.meters_per_pixel(self) -> F32 {
  max(overview.x / @window.x, overview.y / @window.y) / @zoom
}

pub fn Camera.is_close_up(self) -> Bool { @meters_per_pixel() < 0.4 }

pub fn Camera.is_overview(self) -> Bool { @zoom < 1.02 and @center.length() < 10 }

pub fn Camera.to_map(self, pixel: Vec2) -> Vec2 {
  @center + (pixel - @window / 2) * @meters_per_pixel()
}

pub fn Camera.to_window(self, at: Vec2) -> Vec2 {
  (at - @center) / @meters_per_pixel() + @window / 2
}

pub fn Camera.view(self) -> Camera2d {
  Camera2d { top_left: @to_map(Vec2.zero()), size: @window * @meters_per_pixel() }
}

// Pans and zooms, so that what was under the gesture stays under it until the map's edge stops it.
pub fn Camera.follow(edit self, motion: Motion) {
  pixel = vec2(F32(motion.x), F32(motion.y))
  held = @to_map(pixel - vec2(F32(motion.dx), F32(motion.dy)))
  @zoom = clamp(@zoom * F32(motion.scale), 1, closest_zoom)
  slack = overview * (0.55 - 0.45 / @zoom)
  @center = (@center + held - @to_map(pixel)).max(slack * -1).min(slack)
}

// Eases toward a view. It's the width of the view that's eased, so a zoom looks like a straight
// dive.
pub fn Camera.glide(edit self, center: Vec2, zoom: F32, seconds: F32) {
  share = 1 - exp(seconds * -4)
  @center = @center.mix(center, share)
  @zoom = 1 / mix(1 / @zoom, 1 / zoom, share)
}

// The zoom at which a wagon is large enough to see what it carries.
pub fn Camera.close_up(self) -> F32 { min(@meters_per_pixel() * @zoom / 0.11, closest_zoom) }
