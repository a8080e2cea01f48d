// Why a flat crossing always stops the engine if the train is still on it. Meetings are between the
// ends of steps, and a crossing is somewhere along them, so this takes some geometry.
part of crossing

proof fn short_flat_loop_has_a_meeting(track: Track, crossing: Crossing) {
  require crossing.is_true_of(track) and crossing.is_flat
  require crossing.second - crossing.first < track.wagons
  claim has_meeting_on(track, crossing.second)

  (first, second) = (crossing.first, crossing.second)
  (a, b) = (track.at(first - 1), track.at(first))
  (c, d) = (track.at(second - 1), track.at(second))
  prove every spot: Spot {
    if spot.is_on_both(a, b, c, d)
        and spot.difference(a.z, b.z, c.z, d.z).abs() < (crossing.gap + 1) * spot.parts {
      ends_collide(a, b, c, d)
    }
  } by {
    low_crossing_has_ends_that_collide(spot, a, b, c, d)
  }
}

// If `b` and `c` are coupled, they don't count, so it takes another pair.
spec fn ends_collide(a: Point, b: Point, c: Point, d: Point) -> Bool {
  collide(a, c) or collide(b, d) or collide(a, d) or (collide(b, c) and not is_step(b, c))
}

// Of the four pairs of ends, three are close on the map, and the gap is a mean of those three's.
// Which three depends on whether the steps run the same way, and on where they cross.
proof fn low_crossing_has_ends_that_collide(spot: Spot, a: Point, b: Point, c: Point, d: Point) {
  require is_step(a, b) and is_step(c, d) and spot.is_on_both(a, b, c, d)
  require spot.difference(a.z, b.z, c.z, d.z).abs() < 500 * spot.parts
  claim ends_collide(a, b, c, d)

  (n, p, q) = (spot.parts, spot.first, spot.second)
  starts_are_close(n, p, q, a, b, c, d)
  starts_are_close(n, p, n - q, a, b, d, c)
  starts_are_close(n, n - p, q, b, a, c, d)
  starts_are_close(n, n - p, n - q, b, a, d, c)

  (ac, ad, bc, bd) = (a.z - c.z, a.z - d.z, b.z - c.z, b.z - d.z)
  if dot(a, b, c, d) >= 0 and p >= q {
    one_is_level(n - p, q, p - q, ac, bd, bc)
  } else if dot(a, b, c, d) >= 0 {
    one_is_level(n - q, p, q - p, ac, bd, ad)
  } else if p + q <= n {
    one_is_level(q, p, n - p - q, ad, bc, ac)
  } else {
    one_is_level(n - p, n - q, p + q - n, ad, bc, bd)
  }
}

spec fn dot(a: Point, b: Point, c: Point, d: Point) -> Int {
  (b.x - a.x) * (d.x - c.x) + (b.y - a.y) * (d.y - c.y)
}

// If a mean of three similar gaps is under 5 m, so is one of them. `i`, `j` and `k` are weights.
proof fn one_is_level(i: Int, j: Int, k: Int, x: Int, y: Int, z: Int) {
  require i >= 0 and j >= 0 and k >= 0
  require (i * x + j * y + k * z).abs() < 500 * (i + j + k)
  require (x - y).abs() <= 32 and (x - z).abs() <= 32
  claim x.abs() < 500 or y.abs() < 500 or z.abs() < 500
}

// Two steps that cross start close together if they run the same way, or cross near their starts.
proof fn starts_are_close(n: Int, p: Int, q: Int, a: Point, b: Point, c: Point, d: Point) {
  require Spot { parts: n, first: p, second: q }.is_on_both(a, b, c, d)
  require is_step(a, b) and is_step(c, d)
  claim if dot(a, b, c, d) >= 0 or p + q <= n { distance_squared(a, c) < 600 * 600 }

  if dot(a, b, c, d) >= 0 or p + q <= n {
    third_side_is_short(n, p, q, b.x - a.x, b.y - a.y, d.x - c.x, d.y - c.y, a.x - c.x, a.y - c.y)
  }
}

// The triangle's sides are `u * p / n`, `v * q / n` and `w`.
proof fn third_side_is_short(
  n: Int,
  p: Int,
  q: Int,
  ux: Int,
  uy: Int,
  vx: Int,
  vy: Int,
  wx: Int,
  wy: Int,
) {
  require n > 0 and 0 <= p <= n and 0 <= q <= n
  require n * wx == q * vx - p * ux and n * wy == q * vy - p * uy
  require ux * ux + uy * uy <= 403 * 403 and vx * vx + vy * vy <= 403 * 403
  require ux * vx + uy * vy >= 0 or p + q <= n
  claim wx * wx + wy * wy < 600 * 600

  (uu, vv, uv, ww) = (ux * ux + uy * uy, vx * vx + vy * vy, ux * vx + uy * vy, wx * wx + wy * wy)

  // The law of cosines.
  prove n * n * ww == p * p * uu + q * q * vv - 2 * p * q * uv

  // The cosine is at least -1.
  prove uv >= -403 * 403 by { prove (ux + vx) * (ux + vx) + (uy + vy) * (uy + vy) >= 0 }
  square_is_small(n, p, q, uu, vv, uv, ww)
}

proof fn square_is_small(n: Int, p: Int, q: Int, uu: Int, vv: Int, uv: Int, ww: Int) {
  require n > 0 and 0 <= p <= n and 0 <= q <= n
  require uu <= 403 * 403 and vv <= 403 * 403 and uv >= -403 * 403
  require uv >= 0 or p + q <= n
  require n * n * ww == p * p * uu + q * q * vv - 2 * p * q * uv
  claim ww < 600 * 600
}
