// The engine's smoke, which drifts by the viewer's clock whatever the pace of the train.
import shading { Quad, Rgba, Vec2, direction, fract, noise, random, smoothstep, sqrt, vec2 }
import ./light { Light }

const lifetime: F32 = 1.8
const seconds_between_puffs: F32 = 0.015
const wind = vec2(5, 1.5)

pub data Puff { from: Vec2, born: F32, luck: F32 }

// `chimney` is none while the engine is in a tunnel.
pub fn puff(edit puffs: List<Puff>, chimney: Vec2?, time: F32) {
  puffs.retain(other => time - other.born < lifetime)
  if chimney is some(from) and time - (puffs.last()?.born else -1) >= seconds_between_puffs {
    puffs.push(Puff { from, born: time, luck: random((time * 1000).to_int_clamped()) })
  }
}

pub fn Puff.quad(self, light: Light) -> Quad {
  age = max(light.time - @born, 0)
  drift = (wind + direction(@luck * 6.3) * (0.6 + fract(@luck * 13) * 1.6)) * age
  Quad.square(@from + drift, (0.4 + sqrt(age) * 2.6) * max(1, light.pixel * 2.6))
}

pub fn Puff.color_at(self, uv: Vec2, light: Light) -> Rgba {
  body = smoothstep(1, 0.2, (uv * 2 - 1).length()) * (0.4 + noise(uv * 4 + @luck * 90) * 0.6)
  chuff = smoothstep(-0.6, 0.8, (@born * 22).sin())
  (light.on_level() * 0.8 + 0.1).with_alpha(
    body * chuff * smoothstep(lifetime, 0, light.time - @born) * 0.45
  )
}
