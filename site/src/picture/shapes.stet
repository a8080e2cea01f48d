// Helpers that the shaders share.
import shading { Rgb, Rgba, Vec2 }

// The distance from the edge of a box that's centered on the origin, which is negative inside it.
pub fn box(at: Vec2, half: Vec2) -> F32 {
  beyond = at.abs() - half
  beyond.max(Vec2.zero()).length() + min(max(beyond.x, beyond.y), 0)
}

// A pixel that gives out this much light, and hides `alpha` of what's behind it. Whatever it hides
// and doesn't replace is a shadow.
pub fn with_opacity(light: Rgb, alpha: F32) -> Rgba {
  (light / max(alpha, 0.001)).with_alpha(alpha)
}
