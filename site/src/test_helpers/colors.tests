// Reads back the picture's colors, and says what each is the color of.
import shading { Vec2, vec2 }
import test_tabs { BrowserTab, TestColor }
import ../game { Game }
import ./playing { laptop, map, pixel_of }
import ./sights { riding_camera }

// ## On the map
//
// Light and shade change these colors, so each has a wide range.

pub fn is_meadow(color: TestColor) -> Bool { color.g > color.r + 10 and color.g > color.b + 25 }
pub fn is_deck(color: TestColor) -> Bool { color.r >= color.g and 0 <= color.r - color.b < 40 }

// The stop sign, or the ring round the wagon that's in the way.
pub fn is_meeting_mark(color: TestColor) -> Bool { color.r > 230 and color.g < 90 and color.b < 90 }

pub fn darkest(color: TestColor) -> Int { min(color.r, min(color.g, color.b)) }

// This expects the whole valley to be in view.
pub fn color_on_map(tab: BrowserTab, at: Vec2) -> TestColor {
  (x, y) = pixel_of(at)
  tab.color_at(map(), x, y)
}

// The colors at each pixel of a short line, which is sure to cross any track that's in the way.
pub fn colors_along(tab: BrowserTab, from: Vec2, way: Vec2) -> List<TestColor> {
  List.filled_by(6, step => color_on_map(tab, from + way * F32(2 * step)))
}

// The color at a place on the map, from Ride.
pub fn color_from_ride(tab: BrowserTab, game: Game, at: Vec2) -> TestColor {
  pixel = riding_camera(game, laptop).to_window(at)
  tab.color_at(map(), F64(pixel.x), F64(pixel.y))
}

// The colors on a circle of this many pixels around the middle of the window.
pub fn pixels_round(tab: BrowserTab, radius: F64) -> List<TestColor> {
  List.filled_by(20, k => {
    (middle, angle) = (laptop / 2, F64(k) * 0.314)
    tab.color_at(map(), F64(middle.x) + angle.cos() * radius, F64(middle.y) + angle.sin() * radius)
  })
}

// ## In the side view

fn is_about(color: TestColor, r: Int, g: Int, b: Int) -> Bool {
  (color.r - r).abs() + (color.g - g).abs() + (color.b - b).abs() < 50 and color.a > 150
}

pub fn is_ground(color: TestColor) -> Bool { is_about(color, 51, 80, 47) }
pub fn is_laid_line(color: TestColor) -> Bool { is_about(color, 169, 164, 154) }
pub fn is_draft_line(color: TestColor) -> Bool { is_about(color, 255, 255, 255) }
pub fn is_tunnel_line(color: TestColor) -> Bool { is_about(color, 89, 243, 149) }
pub fn is_meeting_line(color: TestColor) -> Bool { is_about(color, 255, 39, 48) }

// The aim's line, or a flat crossing's diamond.
pub fn is_gold(color: TestColor) -> Bool { is_about(color, 255, 201, 77) }

// The reading's ring on the map has this color too.
pub fn is_reading_mark(color: TestColor) -> Bool { is_about(color, 63, 243, 255) }
