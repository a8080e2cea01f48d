import shading { vec2 }
import ../rules/crossing { crossings_from }
import ../test_helpers/lines { flat_meadow_loop, meadow_loop, meadow_loop_to }

const meadow = Valley.numbered(0)

fn empty_railway() -> Railway {
  Railway(meadow.entrance.point(), meadow.exit.point(), 20_000)
}

fn lay(edit railway: Railway, piece: Piece) {
  expect piece.draft_on(edit railway, meadow) == :fits
  railway.open_draft()
}

test "a loop meets its own tail on the flat, and clears it by a bridge" {
  var flat = empty_railway(), bridged = empty_railway()
  lay(edit flat, flat_meadow_loop)
  lay(edit bridged, Piece { shape: :line(meadow_loop) })
  expect flat.first_meeting_with_any_draft() is not none
    and bridged.first_meeting_with_any_draft() is none
  expect crossings_from(flat.track, 0).map(crossing => crossing.is_flat) == [true]
  expect crossings_from(bridged.track, 0).map(crossing => crossing.gap) == [500]
}

test "a bridge can't be had without room for its ramp" {
  var railway = empty_railway()
  lay(edit railway, Piece { shape: :line(meadow_loop_to(-90)) })
  lay(edit railway, Piece { shape: :line([vec2(-450, -250)]) })
  expect railway.first_meeting_with_any_draft() is not none
}

test "a line climbs at the slope limit, and descends no further than the ground" {
  var railway = empty_railway()
  lay(edit railway, Piece { shape: :line([vec2(-300, -100)]), grade: :climb })
  expect railway.railhead().z == 2400 + 16 * (railway.opened - 1)
  lay(edit railway, Piece { shape: :line([vec2(600, 0), vec2(0, 0)]), grade: :descend })
  expect railway.railhead().z - meadow.land.lowest_track(vec2(0, 0)) < 100
}

// The rise of each step of the draft.
fn rises(railway: Railway) -> List<Int> {
  track = railway.track
  List.filled_by(
    track.size() - railway.opened,
    step => track.at(railway.opened + step).z - track.at(railway.opened + step - 1).z,
  )
}

test "Aim goes to its height at the slope limit, holds it, and is lifted by the village's roofs" {
  var railway = empty_railway()
  up = Piece { shape: :line([vec2(0, 0)]), grade: :aim(40) }
  expect up.draft_on(edit railway, meadow) == :fits
  expect rises(railway) == List.filled(100, 16) + List.filled(113, 0)
  railway.open_draft()
  expect railway.railhead().z == 4000

  down = Piece { shape: :line([vec2(400, 0)]), grade: :aim(30) }
  expect down.draft_on(edit railway, meadow) == :fits
  expect rises(railway) == List.filled(62, -16) + [-8] + List.filled(36, 0)
  railway.open_draft()

  to_village = Piece { shape: :line([vec2(150, -320)]), grade: :aim(1), bridges: false }
  expect to_village.draft_on(edit railway, meadow) == :fits
  heights = railway.track.atlas.points[railway.opened..].map(point => Int(point.z))
  expect heights.size == 124 and heights.min() == 1752 and heights.find(1752) == 77
  expect heights.last() == 2200
}

test "after a bridge, Aim comes back to its height at the same rate" {
  var railway = empty_railway()
  through = meadow_loop_to(-200) + [vec2(-200, -250)]
  expect Piece { shape: :line(through), grade: :aim(24) }.draft_on(edit railway, meadow) == :fits
  expect railway.first_meeting_with_any_draft() is none
    and railway.track.at(railway.track.size() - 1).z == 2400

  // The bridge is 500 cm up, which is 31 whole steps and a little.
  expect rises(railway).filter(rise => rise < 0) == List.filled(31, -16) + [-4]
}

test "a piece that's bound for the far tunnel ignores Aim" {
  var aimed = empty_railway()
  lay(edit aimed, Piece { shape: :coil(vec2(-400, 0), 190), grade: :climb })
  var level = copy aimed
  lay(edit aimed, Piece { shape: :to_tunnel([]), grade: :aim(each(1, 300)) })
  lay(edit level, Piece { shape: :to_tunnel([]) })
  expect aimed.track.atlas.points == level.track.atlas.points
}

test "a line can leave a coil in any direction" {
  var railway = empty_railway()
  lay(edit railway, Piece {
    shape: :coil(vec2(-100, 0), 110),
    grade: each(Grade.level, Grade.climb, Grade.aim(1), Grade.aim(60)),
  })

  lay(edit railway, Piece {
    shape: :line([vec2(-100, 0) + shading.direction(F32(each(0..6))) * 200]),
  })

  expect railway.first_meeting_with_any_draft() is none
    and crossings_from(railway.track, 0).size >= 10
}

test "track stops short of a mountain" {
  var railway = empty_railway()
  expect Piece { shape: :line([vec2(-400, 1000)]) }.draft_on(edit railway, meadow) == :hits_rock
  expect 100 < railway.track.size() < 220
}

test "the far tunnel is too high for a straight run, but not after a coil" {
  var railway = empty_railway()
  home = Piece { shape: :to_tunnel([]) }
  expect home.draft_on(edit railway, meadow) is :misses_tunnel(by) and -3000 < by < -1000

  lay(edit railway, Piece { shape: :coil(vec2(-400, 0), 190), grade: :climb })
  lay(edit railway, home)
  expect railway.is_through() and railway.first_meeting_with_any_draft() is none
}

test "the rails run out at 60,000 places" {
  var railway = empty_railway()
  coil = Piece { shape: :coil(vec2(330, -20), 260) }
  for _ in 0..7 { lay(edit railway, coil) }

  // Each of these coils takes some 8,100.
  expect 52_000 < railway.opened <= 60_000
  expect coil.draft_on(edit railway, meadow) == :out_of_rails
  expect railway.track.size() == railway.opened
}

type Meters = Int where -1200 <= it <= 1200

test "no piece goes under the ground or above the clouds" (
  orders: [(Meters, Meters, Grade, Bool); 3],
) {
  var railway = empty_railway()
  for (x, y, grade, is_coil) in orders {
    at = vec2(F32(x), F32(y) / 2)
    _ = Piece { shape: if is_coil { :coil(at, 60) } else { :line([at]) }, grade }.draft_on(
      edit railway,
      meadow,
    )
    railway.open_draft()
  }

  for point in railway.track.atlas.points {
    expect meadow.land.lowest_track(on_map(point)) <= point.z <= grading.cloud_line
  }
}

// A slow model: each step is as near to the aim as it can have got, or else on the highest of the
// ramps that lead to and from the ground.
test "without bridges, an aimed line is lifted just as far as the ground needs" (
  orders: [(Meters, Meters, AimHeight); 3],
) {
  var railway = empty_railway()
  for (x, y, meters) in orders {
    piece = Piece { shape: :line([vec2(F32(x), F32(y) / 2)]), grade: :aim(meters), bridges: false }
    _ = piece.draft_on(edit railway, meadow)
    (start, draft) = (Int(railway.railhead().z), railway.track.atlas.points[railway.opened..])
    ground = draft.map(point => meadow.land.lowest_track(on_map(point)))
    for step, point in draft {
      reach = 16 * (step + 1)
      var height = start + (meters * 100 - start).clamp(-reach, reach)
      for other, lowest in ground { height = max(height, lowest - 16 * (step - other).abs()) }
      expect point.z == height
    }

    railway.open_draft()
  }
}

test "with nothing in its way, an aimed line is the same with bridges as without" (
  orders: [(Meters, Meters, AimHeight); 3],
) {
  var railway = empty_railway()
  for (x, y, meters) in orders {
    var bridged = copy railway
    piece = Piece { shape: :line([vec2(F32(x), F32(y) / 2)]), grade: :aim(meters) }
    _ = piece.draft_on(edit bridged, meadow)
    _ = Piece { ..piece, bridges: false }.draft_on(edit railway, meadow)
    if railway.first_meeting_with_any_draft() is not none { return }
    expect bridged.track.atlas.points == railway.track.atlas.points
    railway.open_draft()
  }
}

test "an aimed coil gets to its height at the slope limit, and holds it until its last turn" {
  var railway = empty_railway()
  (meters, climb) = each((15, List.filled(56, -16) + [-4]), (300, List.filled(1725, 16)))
  coil = Piece { shape: :coil(vec2(-100, -20), 200), grade: :aim(AimHeight(meters)) }
  expect coil.draft_on(edit railway, meadow) == :fits

  // The last turn rises 6 m, unless that would be in the clouds.
  ramp = if meters < 300 { [8] + List.filled(37, 16) } else { [] }
  level = List.filled(rises(railway).size - climb.size - ramp.size, 0)
  expect rises(railway) == climb + level + ramp
}

// Whether a place is as low as it can be: on the way to `aim`, on the ground, on a ramp, or just 5
// m over a place that it passes.
fn is_held_up(railway: Railway, place: Size, aim: Int) -> Bool {
  (track, point) = (railway.track, railway.track.at(place))
  point.z == max(aim, meadow.land.lowest_track(on_map(point)))
    or [place - 1, place + 1].any(next => track.at(next).z == point.z + 16)
    or track.atlas.places_close_to(point).any(other => track.at(other).z == point.z - 500)
}

type Offset = Int where -25 <= it <= 25

// The centers are in tens of meters, so the coils always overlap.
test "a coil that's clear with Level is clear coming down, and as low as it can be" (
  centers: [(Offset, Offset); 2],
  meters: AimHeight,
) {
  set_time_limit(2m)
  var railway = empty_railway()
  coils = centers.map(((x, y)) => Shape.coil(vec2(F32(x) * 10, F32(y) * 2), 240))
  _ = Piece { shape: coils[0], grade: :climb }.draft_on(edit railway, meadow)
  railway.open_draft()
  _ = Piece { shape: coils[1] }.draft_on(edit railway, meadow)
  if railway.first_meeting_with_any_draft() is not none { return }

  below = AimHeight(min(meters, (railway.railhead().z - 1) / 100))
  for (grade, aim) in [(Grade.descend, 0), (Grade.aim(below), below * 100)] {
    _ = Piece { shape: coils[1], grade }.draft_on(edit railway, meadow)
    expect railway.first_meeting_with_any_draft() is none
    for place in railway.opened..railway.track.size() - 1 { expect is_held_up(railway, place, aim) }
  }
}
