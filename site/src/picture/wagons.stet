// The engine and its wagons. Each span of track draws whichever vehicle is leaving it.
import math { tau }
import shading {
  Quad, Rgb, Rgba, Vec2, cos, fract, mix, noise, random, rgb, saturate, smoothstep, srgb, step,
  vec2, white,
}
import ../game { Game }
import ./light { Light }
import ./rails { Span }
import ./shapes { box, with_opacity }

// `engine` is the engine's place, and `progress` is how far it is toward the next one.
pub data Train { engine: F32, progress: F32, wagons: F32 }

pub fn Train.new(game: Game) -> Train {
  Train {
    engine: F32(game.railway.engine),
    progress: F32(game.progress),
    wagons: F32(game.railway.wagons()),
  }
}

// The vehicle's number, or none if the span is empty.
pub fn Train.vehicle_on(self, span: Span) -> F32? {
  number = @engine - span.place
  if 0 <= number <= @wagons { number } else { none }
}

pub const wagons_per_rake = 20
const wagons_per_color = 500

// There's little green, which would be lost against the meadows.
const rainbow: [Rgb; 10] = [
  srgb(0xf2353c), srgb(0xff7a21), srgb(0xffb81f), srgb(0xffe95c), srgb(0x2fe0b0),
  srgb(0x1fb6f0), srgb(0x2f6df5), srgb(0x7a48f0), srgb(0xc840e0), srgb(0xff4f9e),
]

// The train runs through the rainbow four times. Each rake has a shade of its own, so that the eye
// can follow it.
pub fn paint_of(number: F32) -> Rgb {
  rake = rake_of(number)
  hue = F32(rake) * wagons_per_rake / wagons_per_color + random(rake) * 0.7
  band = hue.to_int_clamped(0, 1000)
  vivid = rainbow[band % 10].mix(rainbow[(band + 1) % 10], fract(hue))
  if rake % 17 == 16 { vivid.mix(white, 0.55) } else { vivid * (0.7 + random(rake + 5000) * 0.35) }
}

fn rake_of(number: F32) -> Int { (number / wagons_per_rake).to_int_clamped(0, 10_000) }

// From far away a wagon is drawn a little larger, so that the train is a band of color and doesn't
// shimmer.
fn half_size(light: Light) -> Vec2 {
  vec2(2 + light.pixel * 0.4, 2.15).mix(vec2(1.75, 1.35), light.detail(1.5))
}

fn quad_size(light: Light) -> Vec2 { half_size(light) + light.pixel + 0.5 }

pub fn Train.quad_on(self, span: Span, light: Light) -> Quad {
  way = span.from_way.mix(span.to_way, @progress)
  size = if @vehicle_on(span) is none { Vec2.zero() } else { quad_size(light) }
  Quad {
    center: span.from.mix(span.to, @progress),
    across: way * size.x,
    down: way.perpendicular() * size.y,
  }
}

pub fn Train.color_on(self, span: Span, uv: Vec2, light: Light) -> Rgba? {
  number = try @vehicle_on(span)

  // x is forward and y is to the right, in meters from the middle of the vehicle.
  at = (uv * 2 - 1) * quad_size(light)
  outside = box(at, half_size(light) - 0.25) - 0.25
  coupling = box(at, vec2(2.1, 0.16))
  solid = light.coverage(outside)
  alpha = max(
    solid,
    max(light.coverage(coupling), smoothstep(0.5, 0, outside) * 0.55) * light.detail(0.8),
  )

  paint = paint_of(number)
  sun = light.to_sun.xy()
  roof = if number == 0 {
    engine_at(at, light)
  } else {
    wagon_at(at, rake_of(number), paint, light)
  }

  camber = 1 + at.y * span.from_way.cross(sun) * 0.3 * light.detail(1)
  color = paint.mix(roof, light.detail(0.55)) * camber * (span.lighting(light) + light.night * 0.2)
  lamp = lamp_at(at, number, paint, light)
  with_opacity((color + lamp) * solid, alpha)
}

fn wagon_at(at: Vec2, rake: Int, paint: Rgb, light: Light) -> Rgb {
  hold = light.coverage(box(at, vec2(1.35, 0.85)))
  match rake % 4 {
    0 => paint
      * (0.85 + 0.15 * cos(at.x * 11) * light.detail(0.3) + light.coverage(at.y.abs() - 0.14) * 0.4)
    1 => tank_at(at, paint, light)
    2 => paint.mix(
      rgb(0.42, 0.24, 0.1) * (0.35 + 0.65 * cos(at.y * 5.5).abs()),
      hold * step(0.14, (at.x.abs() - 0.7).abs()),
    )
    else => paint.mix(paint * (0.2 + noise(at * 4) * 0.45), hold)
  }
}

fn tank_at(at: Vec2, paint: Rgb, light: Light) -> Rgb {
  shine = smoothstep(0.5, 0, at.y.abs()) * 0.22
  hatch = light.coverage(at.length() - 0.4)
  (paint * (1.1 - at.y * at.y * 0.42) + shine).mix(paint * 0.3, hatch)
}

fn engine_at(at: Vec2, light: Light) -> Rgb {
  (brass, iron) = (rgb(0.9, 0.6, 0.15), rgb(0.015, 0.015, 0.02))
  boiler = rgb(0.02, 0.2, 0.09) * (1.5 - at.y * at.y * 1.6)
  bands = light.coverage((fract(at.x * 1.4) - 0.5).abs() * 0.7 - 0.05)
  rgb(0.5, 0.03, 0.02)
    .mix(boiler.mix(brass, bands), light.coverage(box(at - vec2(0.4, 0), vec2(1.15, 0.75))))
    .mix(iron * 3, light.coverage(at.x + 0.55))
    .mix(brass, light.coverage((at - vec2(1.05, 0)).length() - 0.42))
    .mix(iron, light.coverage((at - vec2(1.05, 0)).length() - 0.28))
}

// At night each wagon carries a lantern of its own color. From far away they blur into one glow.
fn lamp_at(at: Vec2, number: F32, paint: Rgb, light: Light) -> Rgb {
  flame = saturate(0.22 / (at.length_squared() + 0.05) - 0.05)
  pulse = 0.65 + 0.35 * cos(number * tau / 170 + light.time)
  (paint * mix(0.6, flame * 1.5 + 0.15, light.detail(1)) + flame * 0.5 * light.detail(1))
    * (pulse * light.night)
}

// The lanterns' light on the ground.
pub fn Train.glow_quad(self, span: Span) -> Quad {
  Quad.square(span.from.mix(span.to, @progress), if @vehicle_on(span) is none { 0 } else { 17 })
}

pub fn Train.glow_on(self, span: Span, uv: Vec2, light: Light) -> Rgba {
  nearness = saturate(1 - (uv * 2 - 1).length())
  (paint_of(@engine - span.place) * (nearness * nearness * light.night * 2)).with_alpha(0)
}
