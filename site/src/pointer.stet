// The mouse, fingers and the keyboard's cross. The main button or one finger draws, and the others
// move the camera.
import browser
import shading { Vec2, vec2 }
import extra/gestures
import ./session
import ./session/gaze
import ./session/stroke
import ./session/toolbox

// After a press, the pointer is `resting` until it has moved away, so that the next draft doesn't
// cover the piece that was just laid.
type Hand = hovering | drawing | panning | resting(at: Vec2)

const resting_pixels: F32 = 40

var pointers = gestures.Pointers.new()
var hand = Hand.hovering

// The pixel that the keyboard points at, until the mouse takes over or the map loses the focus.
pub var cross: Vec2? = none

fn pixel_of(event: PointerEvent) -> Vec2 { vec2(F32(event.x), F32(event.y)) }
fn spot_of(event: PointerEvent) -> Vec2 { gaze.camera.to_map(pixel_of(event)) }

pub fn press(event: PointerEvent) {
  // A finger doesn't take the focus until it's lifted, which is too late for a height that's typed.
  if document.active_element?.as<HTMLInputElement>() is some(field) { field.blur() }

  @pointers.press(event)
  @cross = none
  is_drawing = event.button == 0 and @pointers.count() == 1 and toolbox.tool_in_hand != :look
  @hand = if is_drawing { :drawing } else { :panning }
  stroke.point_at(if is_drawing or toolbox.tool_in_hand == :look { spot_of(event) } else { none })
}

pub fn move(event: PointerEvent) {
  motion = @pointers.move(event)
  match @hand {
    :hovering => {
      @cross = none
      stroke.hover(pixel_of(event))
    }
    :drawing => if motion is not none { stroke.extend(spot_of(event)) }
    :panning => if motion is some(drag) { gaze.move_camera(drag) }
    :resting(at) => if (pixel_of(event) - at).length() > resting_pixels { @hand = :hovering }
  }
}

pub fn lift(event: PointerEvent) {
  was_tap = @pointers.lift(event)
  if @hand == :drawing {
    session.lay_stroke()
    @hand = :resting(pixel_of(event))
  } else if @pointers.count() == 0 {
    // Once the map has been moved, a finger points at nothing, and a mouse at wherever it is now.
    if not was_tap and event.touch {
      stroke.point_at(none)
    } else if not was_tap and @hand == :panning {
      stroke.hover(pixel_of(event))
    }

    @hand = :hovering
  }
}

pub fn cancel(event: PointerEvent) {
  @pointers.cancel(event)
  drop_stroke()
}

// A finger leaves whenever it's lifted, and what it tapped should still be shown.
pub fn leave(event: PointerEvent) {
  if not event.touch and @pointers.count() == 0 { drop_stroke() }
}

pub fn drop_stroke() {
  @hand = :hovering
  stroke.point_at(none)
}

// ## The keyboard

const pixels_per_press: F32 = 10

fn cross_or_middle() -> Vec2 { @cross else gaze.camera.window / 2 }

pub fn move_cross(way: Vec2) {
  pixel = (cross_or_middle() + way * pixels_per_press).max(Vec2.zero()).min(gaze.camera.window)
  @cross = pixel
  if @hand == :drawing { stroke.extend(gaze.camera.to_map(pixel)) } else { stroke.hover(pixel) }
}

pub fn drag_from_cross() {
  if toolbox.tool_in_hand == :look { return }
  pixel = cross_or_middle()
  (@cross, @hand) = (pixel, :drawing)
  stroke.point_at(gaze.camera.to_map(pixel))
}

pub fn lay_draft() {
  session.lay_stroke()
  @hand = :hovering
}

pub fn put_away_cross() {
  if @cross.take() is not none { drop_stroke() }
}
