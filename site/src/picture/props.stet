// The woods and the village, which give the train its scale.
import shading {
  Quad, Rgb, Rgba, Vec2, direction, fract, mix, noise, random, rgb, sign, smoothstep, sqrt, vec2,
}
import ../valley { Land }
import ./light { Light }
import ./shapes { box, with_opacity }

// `luck` is a random number from 0 to 1, which makes each one a little different.
pub data Prop { at: Vec2, size: F32, is_house: Bool, luck: F32 }

pub fn props_of(land: Land) -> List<Prop> { trees(land) + houses(land) }

// Trees grow thickly at the foot of the walls, and in a few copses on the floor.
fn trees(land: Land) -> List<Prop> {
  var found = List<Prop>()
  for seed in 0..18_000 {
    at = (vec2(random(seed * 4), random(seed * 4 + 1)) * 2 - 1) * (land.reach + 170)
    (height, clump) = (land.height(at), noise(at / 75 + land.seed))
    on_slopes = smoothstep(7, 14, height) * smoothstep(105, 50, height) * (0.35 + clump)
    density = max(on_slopes, smoothstep(0.76, 0.9, clump) * 0.7 + 0.006)
    if 2 < height < 105 and random(seed * 4 + 2) < density and land.village.nearness(at) == 0 {
      luck = random(seed * 4 + 3)
      found.push(Prop { at, size: 3.8 + luck * 2.8, is_house: false, luck })
    }
  }

  found
}

// Turning by this much each time spreads the houses evenly, like the seeds of a sunflower.
const golden_angle: F32 = 2.4

fn houses(land: Land) -> List<Prop> {
  List
    .filled_by(34, k => {
      at = land.village.at
        + direction(F32(k) * golden_angle) * (sqrt(F32(k) + 1) * land.village.radius / 6.6)
      Prop { at, size: 4.4 + random(k + 50) * 2, is_house: true, luck: random(k) }
    })
    .filter(house => 2 < land.height(house.at) < 14)
}

// The quad has room for the prop's shadow.
pub fn Prop.quad(self) -> Quad { Quad.square(@at, @size * 2) }

// `cast` has the shade in its alpha, and the light of the lamps in its color.
pub fn Prop.color_at(self, at: Vec2, cast: Rgba, light: Light) -> Rgba {
  offset = at - @at
  solid = light.coverage(@outside(offset))
  shadow =
    smoothstep(1, -1, @outside(offset + light.to_sun.xy() * (@size * 0.8))) * 0.5 * (1 - cast.a)
  color = if @is_house { @roof_at(offset, cast, light) } else { @crown_at(offset, cast, light) }
  windows = if @is_house {
    smoothstep(@size * 0.8, -1, @outside(offset)).powi(3) * light.night
  } else {
    0
  }

  with_opacity((rgb(1, 0.5, 0.12) * windows).mix(color, solid), max(solid, max(shadow, windows)))
}

fn Prop.turn(self) -> Vec2 { direction(@luck * 20) }

// How many meters beyond the prop's outline a place is.
fn Prop.outside(self, offset: Vec2) -> F32 {
  if @is_house {
    return box(offset.rotate(@turn()), vec2(@size, @size * 0.68))
  }

  offset.length() - @size * (0.75 + noise(offset / @size * 2.2 + @luck * 90) * 0.35)
}

fn Prop.crown_at(self, offset: Vec2, cast: Rgba, light: Light) -> Rgb {
  leaves = rgb(0.02, 0.085, 0.05).mix(rgb(0.1, 0.2, 0.045), fract(@luck * 7).powi(2))
  dapple = mix(1, 0.65 + noise(offset * 1.1 + @luck * 50) * 0.7, light.detail(1.2))
  leaves * dapple * (light.on(offset / @size * -1.6, cast.a) + cast.rgb())
}

fn Prop.roof_at(self, offset: Vec2, cast: Rgba, light: Light) -> Rgb {
  ridge = @turn()
  pitch = vec2(ridge.y, ridge.x) * (sign(offset.rotate(ridge).y) * -0.8)
  tiles = if @luck < 0.75 { rgb(0.55, 0.13, 0.06) * (0.7 + @luck) } else { rgb(0.5, 0.47, 0.44) }
  tiles * (light.on(pitch, cast.a) + cast.rgb())
}
