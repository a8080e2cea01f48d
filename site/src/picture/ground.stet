// The meadows, the lake and the mountains.
import graphics as g
import shading {
  Camera2d, Rgb, Rgba, Vec2, floor, fract, noise, rgb, rgba, saturate, smoothstep, transparent,
  vec2,
}
import ../valley { Land }
import ./light { Light }

// The part of the map that has ground. Beyond it there's only cloud.
const extent = Camera2d { top_left: vec2(-1400, -1050), size: vec2(2800, 2100) }

// `relief` holds the height, and the slope to the east and to the south.
pub type Ground { relief: g.Texture }

pub fn Ground.new(land: Land) -> Ground {
  sampler = g.Sampler { repeats: false, mipmaps: false }
  relief = g.create_texture_by_drawing(
    1024,
    768,
    transparent,
    sampler: sampler,
    draw: (edit pass) => {
      pass.camera = extent
      pass.fill_with_alpha(:replace, pixel => survey(land, pixel.position_2d()))
    },
  )

  Ground { relief }
}

fn survey(land: Land, at: Vec2) -> Rgba {
  height = land.height(at)
  slope = (vec2(land.height(at + vec2(2, 0)), land.height(at + vec2(0, 2))) - height) / 2
  rgba(height, slope.x, slope.y, 1)
}

fn Ground.relief_at(self, at: Vec2) -> Rgba { @relief.sample((at - extent.top_left) / extent.size) }

pub fn Ground.height_at(self, at: Vec2) -> F32 { max(@relief_at(at).r, 0) }

// How much of the sun the mountains and the clouds hide from a place, from 0 to 1.
pub fn Ground.shade_at(self, at: Vec2, light: Light) -> F32 {
  height = @height_at(at)
  var shade: F32 = 0
  for step in 1..=7 {
    distance = F32(step * step) * 7 + 6
    ray = light.to_sun * distance
    shade =
      max(shade, smoothstep(-0.08, 0.08, (@relief_at(at + ray.xy()).r - height - ray.z) / distance))
  }

  drift = at + vec2(light.time * 7, light.time * 2)
  cloud = smoothstep(0.6, 0.8, noise(drift / 330) * 0.75 + noise(drift / 90) * 0.25)
  max(shade, cloud * 0.45)
}

// `cast` has the shade in its alpha, and the light of the lamps in its color.
pub fn Ground.color_at(self, at: Vec2, cast: Rgba, light: Light) -> Rgb {
  relief = @relief_at(at)
  (height, slope) = (relief.r, relief.gb())
  wet = smoothstep(0.15, -0.15, height)
  surface = soil(at, height, slope.length(), light).mix(water(at, -height, light), wet)
  lit = surface * (light.on(slope * (1 - wet), cast.a) + cast.rgb())
  lit.mix(light.on_level() * rgb(0.66, 0.68, 0.72), mist(at, height, light))
}

fn soil(at: Vec2, height: F32, steepness: F32, light: Light) -> Rgb {
  (broad, fine) = (noise(at / 120), noise(at.rotate(vec2(0.8, 0.6)) / 17))
  tufts = (noise(at.rotate(vec2(0.6, 0.8)) / 1.6) - 0.5) * light.detail(1.5)
  grass = rgb(0.075, 0.17, 0.065).mix(rgb(0.17, 0.25, 0.08), broad * 0.8 + fine * 0.2)
  pasture = grass
    .mix(crop(at, light), farmed(at, height))
    .mix(rgb(0.045, 0.105, 0.06), smoothstep(9, 45, height))
  rock = rgb(0.13, 0.135, 0.17).mix(rgb(0.27, 0.245, 0.235), fine * 0.5 + broad * 0.5)
  bare = smoothstep(1.15, 1.4, steepness * 0.35 + height / 190 + fine * 0.25)
  snow = smoothstep(0, 14, height - 130 - broad * 50 - fine * 25 - steepness * 45)
  sand = smoothstep(1.5, 0.6, height)
  color = pasture.mix(rock, bare).mix(rgb(0.46, 0.41, 0.27), sand) * (1 + tufts * 0.22)
  color.mix(rgb(0.78, 0.82, 0.88), snow) * (1 - contour(height, steepness, light) * 0.16)
}

fn farmed(at: Vec2, height: F32) -> F32 {
  smoothstep(0.42, 0.62, noise(field_at(at).map(floor) * 0.37)) * smoothstep(11, 9, height)
    * smoothstep(2, 3, height) * 0.75
}

// The fields are the cells of a grid that's turned and a little bent.
fn field_at(at: Vec2) -> Vec2 {
  (at.rotate(vec2(0.93, 0.37)) + vec2((at.y / 130).sin(), (at.x / 170).sin()) * 18) / vec2(74, 46)
}

fn crop(at: Vec2, light: Light) -> Rgb {
  field = field_at(at)
  ripeness = noise(field.map(floor) * 7)
  hedge = smoothstep(0.46, 0.49, (field.map(fract) - 0.5).abs().max_abs_component())
  furrows = (field.y * 140).sin() * 0.09 * light.detail(1.2)
  (rgb(0.09, 0.22, 0.07).mix(rgb(0.36, 0.32, 0.1), ripeness) * (1 + furrows)).mix(
    rgb(0.04, 0.1, 0.04),
    hedge,
  )
}

// A hairline for each 20 meters of height, which helps in judging where track can go.
fn contour(height: F32, steepness: F32, light: Light) -> F32 {
  meters_away = (fract(height / 20 + 0.5) - 0.5).abs() * 20 / max(steepness, 0.02)
  saturate(1 - meters_away / light.pixel) * smoothstep(10, 15, height)
}

fn water(at: Vec2, depth: F32, light: Light) -> Rgb {
  drift = vec2(light.time * 0.3, light.time * 0.2)
  ripples = noise(at / vec2(9, 3.5) + drift) * noise(at / vec2(6, 4) - drift)
  rgb(0.13, 0.42, 0.4).mix(rgb(0.015, 0.13, 0.27), smoothstep(0, 13, depth))
    + smoothstep(0.5, 0.8, ripples) * 0.1
}

fn mist(at: Vec2, height: F32, light: Light) -> F32 {
  billows = noise(at / 210 + vec2(light.time * 0.02, 0)) * 0.13 + noise(at / 60) * 0.03
  edge = (at / extent.size * 2).abs().max_abs_component()
  max(smoothstep(0.84, 1, edge + billows), saturate(height / 2600))
}
