// The valleys, and the shape of their ground. Lengths here are in meters from the middle of the
// map. The planner and the GPU both call `height`, so the ground that's drawn is the one that's
// built on.
import shading { Vec2, direction, noise, smoothstep, vec2 }
import ./rules/point { Centimeters, Point }

// A round feature of the map.
pub data Patch { at: Vec2, radius: F32 }

pub fn patch(x: F32, y: F32, radius: F32) -> Patch { Patch { at: vec2(x, y), radius } }

// From 1 in the middle of the patch to 0 at its edge.
pub fn Patch.nearness(self, at: Vec2) -> F32 { max(1 - (at - @at).length() / @radius, 0) }

// How many meters inside the patch a place is.
fn Patch.depth(self, at: Vec2) -> F32 { @radius - (at - @at).length() }

// `reach` is how far the floor extends to the east and to the south.
pub data Land { seed: F32, reach: Vec2, crags: [Patch; 2], lake: Patch, village: Patch }

// A tunnel's mouth. `inward` is the angle of the way into the mountain.
pub data Portal { at: Vec2, height: F32, inward: F32 }

pub data Valley { name: Text, blurb: Text, land: Land, entrance: Portal, exit: Portal }

const east: F32 = 0
const west: F32 = 3.1415927

pub const valley_count = 3

pub fn Valley.numbered(number: Int) -> Valley {
  match number {
    0 => long_meadow()
    1 => kettle()
    else => horseshoe()
  }
}

fn long_meadow() -> Valley {
  land = Land {
    seed: 3,
    reach: vec2(760, 440),
    crags: [patch(-170, -430, 170), patch(250, 430, 170)],
    lake: patch(-330, 240, 150),
    village: patch(150, -320, 75),
  }

  Valley {
    name: "Long Meadow",
    blurb: "There's room to spare, but the way out is high on the eastern wall.",
    land,
    entrance: land.portal(vec2(-500, -170), west, 24),
    exit: land.portal(vec2(500, -110), east, 110),
  }
}

fn kettle() -> Valley {
  land = Land {
    seed: 17,
    reach: vec2(560, 420),
    crags: [patch(-40, -430, 150), patch(60, 430, 150)],
    lake: patch(230, 60, 190),
    village: patch(-300, 250, 70),
  }

  Valley {
    name: "The Kettle",
    blurb: "The floor is cramped, and the way out is up by the snow line.",
    land,
    entrance: land.portal(vec2(-400, -150), west, 24),
    exit: land.portal(vec2(400, -130), east, 210),
  }
}

fn horseshoe() -> Valley {
  land = Land {
    seed: 42,
    reach: vec2(780, 460),
    crags: [patch(-30, 10, 130), patch(-790, 10, 170)],
    lake: patch(480, -230, 150),
    village: patch(60, 340, 75),
  }

  Valley {
    name: "Horseshoe",
    blurb: "The way out is as low as the way in. What goes up has to come down.",
    land,
    entrance: land.portal(vec2(-500, -250), west, 24),
    exit: land.portal(vec2(-500, 260), west, 24),
  }
}

// Goes from a place on the floor until the ground is nearly as high as the track.
fn Land.portal(self, from: Vec2, inward: F32, height: F32) -> Portal {
  var at = from
  while @height(at + direction(inward) * 6) < height - 2 { at += direction(inward) }
  Portal { at, height, inward }
}

// The water's surface is at 0, and its bed is below that.
pub fn Land.height(self, at: Vec2) -> F32 {
  spot = at + vec2(@seed * 531, @seed * 277)
  warped = at + vec2(noise(spot / 130) - 0.5, noise(spot / 130 + 40) - 0.5) * 90
  meadow = 3 + noise(spot / 240) * 6
  bed = min(meadow - smoothstep(0, 0.7, @lake.nearness(warped)) * 24, @off_river(warped) * 0.5 - 4)

  // Spurs reach out from the walls and the crags, and gullies cut back into them.
  inside = max(@beyond_floor(warped), max(@crags[0].depth(warped), @crags[1].depth(warped)))
  if inside < -90 { return bed }
  rise = max(inside + (ridges(spot) - 0.62) * (130 + inside * 0.8), 0)
  bed + 1.35 * rise * rise / (rise + 25) / (1 + rise / 900)
}

// The river winds from west to east, through the lake.
fn Land.off_river(self, at: Vec2) -> F32 {
  along = at.x - @lake.at.x
  course = @lake.at.y * (1 - along.abs() / 700) + (along / 75).sin() * 42 + (along / 210).sin() * 50
  (at.y - course).abs()
}

// Roughly how many meters a place is outside the floor, which is a rounded oblong.
fn Land.beyond_floor(self, at: Vec2) -> F32 {
  share = (at / @reach).abs()
  ((share.x.powi(3) + share.y.powi(3)).pow(0.3333) - 1) * (@reach.x + @reach.y) / 2
}

// Folding noise about its middle makes sharp crests. Turning each scale hides the noise's grid.
fn ridges(spot: Vec2) -> F32 {
  var sum: F32 = 0, weight: F32 = 0.56, at = spot / 190
  for _ in 0..5 {
    sum += weight * (1 - (noise(at) * 2 - 1).abs())
    weight *= 0.45
    at = at.rotate(vec2(1.7, 1.2))
  }

  sum
}

const rooftops: F32 = 22

// Track has to stay above the ground, the water and the village's roofs.
pub fn Land.lowest_track(self, at: Vec2) -> Int {
  centimeters(max(@height(at), if @village.nearness(at) > 0 { rooftops } else { 1 }))
}

pub fn centimeters(meters: F32) -> Centimeters {
  Centimeters((meters * 100).round().to_int_clamped(-1_000_000, 1_000_000))
}

pub fn meters(centimeters: Int) -> F32 { F32(centimeters) / 100 }

pub fn on_map(point: Point) -> Vec2 { vec2(meters(point.x), meters(point.y)) }

pub fn Portal.point(self) -> Point {
  Point { x: centimeters(@at.x), y: centimeters(@at.y), z: centimeters(@height) }
}
