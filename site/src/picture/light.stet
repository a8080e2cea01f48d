// The light at one moment of the valley's day. Everything is colored by it.
import math { tau }
import shading { Rgb, Vec2, Vec3, direction, rgb, saturate, smoothstep, vec2 }

// `to_sun` points at the sun, or at the moon by night. `night` runs from 0 to 1. `pixel` is the
// width of one pixel in meters, and `time` is the viewer's own, in seconds.
pub data Light { to_sun: Vec3, sun: Rgb, sky: Rgb, night: F32, pixel: F32, time: F32 }

pub fn Light.new(hour: F32, pixel: F32, time: F32) -> Light {
  // It's midsummer, so the night is short.
  turn = (hour - 13) / 24 * tau
  altitude = turn.cos() * 0.7 + 0.3
  (day, night) = (smoothstep(0.05, 0.6, altitude), smoothstep(0.08, -0.16, altitude))

  // The sun keeps to the top of the map, since hills that are lit from below look like hollows.
  bearing = direction(-1.75 - turn.sin() * 1.1)
  Light {
    to_sun: Vec3.of(bearing, 0.55 + altitude.abs() * 0.55).normalize_or_zero(),
    sun: rgb(1.15, 0.55, 0.25).mix(rgb(1.0, 0.92, 0.76), day).mix(rgb(0.08, 0.13, 0.26), night),
    sky: rgb(0.25, 0.24, 0.4).mix(rgb(0.3, 0.38, 0.5), day).mix(rgb(0.04, 0.06, 0.17), night),
    night,
    pixel,
    time,
  }
}

// The light on a surface that tilts by `slope`, when `shade` of the sun is hidden from it.
pub fn Light.on(self, slope: Vec2, shade: F32 = 0) -> Rgb {
  normal = Vec3.of(slope * -1, 1).normalize_or_zero()
  @sky * (0.55 + normal.z * 0.45) + @sun * (saturate(normal.dot(@to_sun)) * (1 - shade))
}

pub fn Light.on_level(self) -> Rgb { @on(vec2(0, 0)) }

// How much of a pixel a shape covers, if the pixel is `outside` meters beyond its edge.
pub fn Light.coverage(self, outside: F32) -> F32 { saturate(0.5 - outside / @pixel) }

// Fades a pattern whose features are this many meters wide, before it gets small enough to shimmer.
pub fn Light.detail(self, width: F32) -> F32 { smoothstep(width, width * 0.3, @pixel) }
