// How large a coil a place has room for.
import math { tau }
import shading { Vec2, direction }
import ../rules/railway { Railway }
import ../valley { Land, on_map }

pub const smallest_coil: F32 = 60
pub const largest_coil: F32 = 260

// Radii are tried this many meters apart.
const notch: F32 = 10
const notches = 26

// The largest radius that's clear of the mountains, and of other track too if that's possible.
pub fn roomiest_radius(center: Vec2, railway: Railway, land: Land) -> F32 {
  (by_rock, by_track) = (room_among_rocks(center, railway, land), room_among_track(center, railway))
  max(if by_track >= smallest_coil { min(by_rock, by_track) } else { by_rock }, smallest_coil)
}

// A coil may overhang the foot of a slope, if it's high enough to.
pub fn room_among_rocks(center: Vec2, railway: Railway, land: Land) -> F32 {
  highest_ground = Int(railway.railhead().z).clamp(2400, 4500)
  for ring in 0..=notches {
    for spoke in 0..24 {
      at = center + direction(F32(spoke) * tau / 24) * (F32(ring) * notch)
      if land.lowest_track(at) > highest_ground { return F32(ring - 1) * notch }
    }
  }

  largest_coil
}

// A coil can span a stray line or two, so this many places of track don't count against it.
const spanned_places = 110

pub fn room_among_track(center: Vec2, railway: Railway) -> F32 {
  var places_in_ring = [0; notches]
  for point in railway.track.atlas.points[..railway.opened] {
    ring = ((on_map(point) - center).length() / notch).to_int_clamped(0, notches)
    if ring < notches { places_in_ring[ring] += 1 }
  }

  var inside = 0
  for ring, places in places_in_ring {
    inside += places
    if inside > spanned_places { return F32(ring - 1) * notch }
  }

  largest_coil
}
