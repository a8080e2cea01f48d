// The two tunnels. Each is a stone gallery that juts out of the mountain, over the end of the
// track.
import shading { Quad, Rgba, Vec2, direction, floor, fract, noise, rgb, smoothstep, vec2 }
import ../valley { Portal }
import ./light { Light }
import ./shapes { box, with_opacity }

const half_quad = vec2(44, 24)

pub fn tunnel_quad(portal: Portal) -> Quad {
  Quad.rectangle(portal.at, half_quad * 2, portal.inward)
}

pub fn tunnel_color(portal: Portal, uv: Vec2, light: Light) -> Rgba {
  // x is how many meters further in than the mouth a place is.
  at = (uv * 2 - 1) * half_quad
  sideways = direction(portal.inward).perpendicular()
  vault = light.coverage(box(at - vec2(17, 0), vec2(23, 8)))
    * smoothstep(40, 24, at.x + at.y * at.y * 0.2)
  headwall = light.coverage(box(at + vec2(5, 0), vec2(2, 12)))
  towers = light.coverage(box(vec2(at.x + 6, at.y.abs() - 12), vec2(3.5, 3.5)))
  front = max(headwall, towers)

  slope = sideways * (at.y * -0.16 * (1 - front))
  stone = rgb(0.4, 0.33, 0.27).mix(rgb(0.7, 0.62, 0.5), front) * masonry(at, light)
  walls = stone.mix(rgb(0.5, 0.12, 0.07), towers) * light.on(slope)
  lantern =
    rgb(1, 0.6, 0.2) * (light.night * smoothstep(7, 0, vec2(at.x + 7, at.y.abs() - 6).length()))

  // The train is swallowed by the dark just before the arch.
  gloom = smoothstep(-19, -7, at.x) * smoothstep(0, -5, at.x) * smoothstep(9, 4, at.y.abs())
  solid = max(vault, front)
  with_opacity((walls + lantern) * solid, max(solid, gloom * 0.95))
}

fn masonry(at: Vec2, light: Light) -> F32 {
  course = floor(at.y / 1.3)
  block = vec2(at.x / 2.4 + course * 0.5, at.y / 1.3)
  mortar = smoothstep(0.4, 0.48, (block.map(fract) - 0.5).abs().max_abs_component())
  1 + (noise(block.map(floor) * 3) * 0.4 - 0.2 - mortar * 0.3) * light.detail(0.8)
}
