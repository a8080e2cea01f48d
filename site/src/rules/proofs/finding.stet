// Why the search finds every crossing: its test of sides is exact, and it looks far enough.
part of crossing

proof fn steps_cross_just_when_roads_do(a: Point, b: Point, c: Point, d: Point) {
  require is_step(a, b) and is_step(c, d)
  claim steps_cross(a, b, c, d) == roads_cross(a, b, c, d)

  (oa, ob) = (moved_offset(c, d, a, -1), moved_offset(c, d, b, -1))
  (oc, od) = (moved_offset(a, b, c, 1), moved_offset(a, b, d, 1))
  hair_only_settles_ties(offset(c, d, a), d.x - c.x, d.y - c.y, -1)
  hair_only_settles_ties(offset(a, b, c), b.x - a.x, b.y - a.y, 1)

  // The same goes for each step's other end.
  hair_only_settles_ties(offset(c, d, b), d.x - c.x, d.y - c.y, -1)
  hair_only_settles_ties(offset(a, b, d), b.x - a.x, b.y - a.y, 1)
  if steps_cross(a, b, c, d) {
    opposite_sides_give_a_spot(a, b, c, d)
  } else {
    prove every spot: Spot { not spot.is_on_both_once_moved(a, b, c, d) } by {
      spot_balances_the_offsets(spot, a, b, c, d)
      balance_needs_both_sides(spot.parts - spot.first, spot.first, oa, ob)
      balance_needs_both_sides(spot.parts - spot.second, spot.second, oc, od)
    }
  }
}

// A million times the offset of a point that has been moved by so many `hairs`.
spec fn moved_offset(from: Point, to: Point, point: Point, hairs: Int) -> Int {
  offset(from, to, point) * 1_000_000 + hairs * ((to.x - from.x) - (to.y - from.y) * 1000)
}

// The hair moves no point across a step's line, and leaves none on it.
proof fn hair_only_settles_ties(before: Int, dx: Int, dy: Int, hairs: Int) {
  spec after = before * 1_000_000 + hairs * (dx - dy * 1000)

  require dx.abs() <= 403 and dy.abs() <= 403 and (dx != 0 or dy != 0) and hairs.abs() == 1

  claim after != 0 and (before == 0 or (after > 0) == (before > 0))
  claim if before == 0 {
    (after * hairs > 0) == if dy == 0 { dx > 0 } else { dy < 0 }
  }
}

proof fn opposite_sides_give_a_spot(a: Point, b: Point, c: Point, d: Point) {
  spec (oa, ob) = (moved_offset(c, d, a, -1), moved_offset(c, d, b, -1))
  spec (oc, od) = (moved_offset(a, b, c, 1), moved_offset(a, b, d, 1))

  require (oa > 0) != (ob > 0) and (oc > 0) != (od > 0)

  claim roads_cross(a, b, c, d)

  prove Spot { parts: (oa - ob).abs(), first: oa.abs(), second: oc.abs() }.is_on_both_once_moved(
    a, b, c, d,
  )
}

proof fn spot_balances_the_offsets(spot: Spot, a: Point, b: Point, c: Point, d: Point) {
  spec (n, p, q) = (spot.parts, spot.first, spot.second)
  claim if spot.is_on_both_once_moved(a, b, c, d) {
    (n - p) * moved_offset(c, d, a, -1) + p * moved_offset(c, d, b, -1) == 0
      and (n - q) * moved_offset(a, b, c, 1) + q * moved_offset(a, b, d, 1) == 0
  }
}

// `i` and `j` are weights.
proof fn balance_needs_both_sides(i: Int, j: Int, x: Int, y: Int) {
  claim if i >= 0 and j >= 0 and i + j > 0 and i * x + j * y == 0 and x != 0 and y != 0 {
    (x > 0) != (y > 0)
  }
}

proof fn plain_crossing_is_seen(spot: Spot, a: Point, b: Point, c: Point, d: Point) {
  spec (n, p, q) = (spot.parts, spot.first, spot.second)

  require spot.is_on_both(a, b, c, d) and 0 < p < n and 0 < q < n
  require (b.x - a.x) * (d.y - c.y) != (b.y - a.y) * (d.x - c.x)

  claim steps_cross(a, b, c, d)

  (oa, ob, oc, od) = (offset(c, d, a), offset(c, d, b), offset(a, b, c), offset(a, b, d))
  prove (n - p) * oa + p * ob == 0 and (n - q) * oc + q * od == 0
  prove oa != 0 and ob != 0 and oc != 0 and od != 0
  balance_needs_both_sides(n - p, p, oa, ob)
  balance_needs_both_sides(n - q, q, oc, od)
}

// The spot is at most half a step from one end of the first road, and from the second's middle.
proof fn an_end_is_near_the_middle(a: Point, b: Point, c: Point, d: Point, middle: Point) {
  require is_step(a, b) and is_step(c, d)
  require middle.x == (c.x + d.x) / 2 and middle.y == (c.y + d.y) / 2
  claim if roads_cross(a, b, c, d) { are_close(a, middle) or are_close(b, middle) }

  prove every spot: Spot {
    if spot.is_on_both_once_moved(a, b, c, d) { are_close(a, middle) or are_close(b, middle) }
  } by {
    (n, p, q) = (spot.parts, spot.first, spot.second)
    if 2 * p <= n {
      start_is_near(n, p, q, a.x, b.x, c.x, d.x)
      start_is_near(n, p, q, a.y, b.y, c.y, d.y)
      near_both_ways_is_close(a, middle)
    } else {
      start_is_near(n, n - p, q, b.x, a.x, c.x, d.x)
      start_is_near(n, n - p, q, b.y, a.y, c.y, d.y)
      near_both_ways_is_close(b, middle)  // This is the same case, from the step's other end.
    }
  }
}

// This is along one axis.
proof fn start_is_near(n: Int, p: Int, q: Int, a: Int, b: Int, c: Int, d: Int) {
  require n > 0 and 0 <= 2 * p <= n and 0 <= q <= n
  require (b - a).abs() <= 403 and (d - c).abs() <= 403
  require Spot { parts: n, first: p, second: q }.difference(a, b, c, d).abs() <= n
  claim (a - (c + d) / 2).abs() <= 410

  prove (2 * p * (b - a)).abs() <= 403 * n
  prove ((2 * q - n) * (d - c)).abs() <= 403 * n
}

proof fn near_both_ways_is_close(a: Point, b: Point) {
  require (a.x - b.x).abs() <= 410 and (a.y - b.y).abs() <= 410
  claim are_close(a, b)
}
