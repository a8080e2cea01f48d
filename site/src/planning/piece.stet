// A piece of track as the player asks for it, and the draft that comes of it.
import math { pi }
import shading { Vec2 }
import ../rules/point { Point, headroom, steepest_rise }
import ../rules/railway { Railway, is_at_tunnel }
import ../valley { Valley, on_map }
import ./grading { Profile, aimed_height, could_bridge, keeps_to_aim }
import ./route { Route, angle_of }

// There are rails for three times the length of the train.
pub const most_places = 60_000

pub type AimHeight = Int where 1 <= it <= 300
pub type Grade = descend | level | climb | aim(meters: AimHeight)

pub type Shape =
  | line(through: List<Vec2>)
  | coil(center: Vec2, radius: F32)
  | to_tunnel(through: List<Vec2>)

// Without `bridges`, the piece crosses other track wherever its grade happens to take it.
pub data Piece { shape: Shape, grade: Grade = :level, bridges: Bool = true }

// A piece that misses the tunnel arrives this many centimeters too high, or too low if it's
// negative.
pub type Fit = fits | hits_rock | misses_tunnel(by: Int) | out_of_rails

// A draft that's refused is drawn and explained, but it can't be laid, so it counts for nothing.
pub fn Fit.is_refused(self) -> Bool { self is :misses_tunnel(_) }

// Replaces the railway's draft with this piece, or with as much of it as fits.
pub fn Piece.draft_on(self, edit railway: Railway, valley: Valley) -> Fit {
  claim railway.is_the_same_but_for_the_draft(old railway)
  claim if @shape is :to_tunnel(_) and result == :fits {
    is_at_tunnel(railway.track.at(railway.track.size() - 1), railway.exit)
      and railway.track.size() > railway.opened
  }

  // Nothing but the ground takes an aimed line that has no bridges off the quickest way.
  claim if @grade is :aim(meters) and @shape is :line(_) and not @bridges {
    is_aimed(railway.drafted(), valley, railway.railhead().z, meters)
  }

  // Bridges and a coil's last turn only lift it.
  claim if @grade is :aim(meters) and @shape is not :to_tunnel(_) {
    every step, point in railway.drafted() {
      point.z >= aimed_height(railway.railhead().z, meters * 100, step + 1)
    }
  }

  claim if @bridges and @shape is not :to_tunnel(_) { bridges_all_it_can(railway) }

  if not (@bridges and @is_coil_coming_down(railway)) {
    return @draft_at_grade(edit railway, valley)
  }

  // A lower coil can end up higher: it may have to climb over its own track where a level one would
  // pass under. If there's no room for that, it stays level.
  var level = copy railway
  fit = @draft_at_grade(edit railway, valley)
  if is_clear(railway) { return fit }
  level_fit = Piece { ..self, grade: :level }.draft_at_grade(edit level, valley)
  if not is_clear(level) { return fit }
  railway = level
  level_fit
}

fn Piece.is_coil_coming_down(self, railway: Railway) -> Bool {
  @shape is :coil(_, _)
    and (@grade == :descend or (@grade is :aim(meters) and meters * 100 < railway.railhead().z))
}

// Whether the draft has no meeting of its own.
fn is_clear(railway: Railway) -> Bool {
  claim result == every place in railway.opened..railway.track.size() {
    railway.track.forecasts[place] is none
  }

  railway.track.forecasts[railway.opened..].all(forecast => forecast is none)
}

fn Piece.draft_at_grade(self, edit railway: Railway, valley: Valley) -> Fit {
  claim railway.is_the_same_but_for_the_draft(old railway)
  claim if @bridges and @shape is not :to_tunnel(_) { bridges_all_it_can(railway) }
  claim if @shape is not :to_tunnel(_) {
    @is_never_below_grade(railway.drafted(), railway.railhead().z)
  }

  railway.erase_draft()
  route = @route_from(railway, valley)
  if railway.is_through() or railway.opened + route.spots.size > most_places {
    return :out_of_rails
  }

  var profile = @profile_of(route, railway, valley)
  is_whole = profile.points.size == route.spots.size
  profile.draft_on(edit railway, @bridges)
  if @shape is :coil(_, _) and is_whole {
    foot = ramp_out_of_coil(edit profile)
    profile.draft_on(edit railway, @bridges, from: foot)
  }

  prove if @bridges { profile.has_bridged(railway, railway.drafted().size) }
  if @shape is :to_tunnel(_) { return fit_at_tunnel(railway, route, is_whole) }
  if is_whole { :fits } else { :hits_rock }
}

// A coil that's clear with Level is clear with Descend, and with Aim below the railhead. The Coil
// tool always asks for bridges.
pub proof fn coming_down_adds_no_meeting(
  railway: Railway,
  valley: Valley,
  coil: Piece,
  grade: Grade,
) {
  require coil.shape is :coil(_, _) and coil.grade == :level and coil.bridges
  require grade == :descend or (grade is :aim(meters) and meters * 100 < railway.railhead().z)
  claim if after_drafting(railway, valley, coil) returns level
      and after_drafting(railway, valley, Piece { ..coil, grade }) returns lower {
    if is_clear(level) { is_clear(lower) }
  }
}

fn after_drafting(railway: Railway, valley: Valley, piece: Piece) -> Railway {
  var drafted = railway
  _ = piece.draft_on(edit drafted, valley)
  drafted
}

// Whether a meeting is left only for want of run-up, or of room below the clouds.
spec fn bridges_all_it_can(railway: Railway) -> Bool {
  every step in 0..railway.drafted().size {
    not could_bridge(railway, step, min(railway.railhead().z + 16 * (step + 1), 30_000))
  }
}

// This only says anything of Aim and Level.
spec fn Piece.is_never_below_grade(self, points: [Point], start: Int) -> Bool {
  aim = match @grade {
    :aim(meters) => meters * 100
    :level => min(start, 30_000)
    :descend | :climb => return true
  }

  every step, point in points { point.z >= aimed_height(start, aim, step + 1) }
}

spec fn is_aimed(points: [Point], valley: Valley, start: Int, meters: Int) -> Bool {
  lowest = points.map(point => valley.land.lowest_track(on_map(point)))
  keeps_to_aim(points, lowest, start, meters * 100)
}

// A piece that's bound for the tunnel ignores its grade, and makes for the tunnel's height.
fn Piece.profile_of(self, route: Route, railway: Railway, valley: Valley) -> Profile {
  claim if @grade is :aim(meters) and @shape is not :to_tunnel(_) {
    is_aimed(result.points, valley, railway.railhead().z, meters)
  }

  claim if @shape is not :to_tunnel(_) {
    @is_never_below_grade(result.points, railway.railhead().z)
  }

  claim result.start == railway.railhead().z
    and (result.end is none) == (@shape is not :to_tunnel(_))

  start = railway.railhead().z
  end = if @shape is :to_tunnel(_) { some(Int(railway.exit.z)) } else { none }
  lowest = route.spots.map(spot => valley.land.lowest_track(on_map(spot)))
  Profile(route.spots, lowest, start, end, steps => {
    if end is some(height) { return start + (height - start) * steps / route.spots.size }
    @wished_height(start, steps)
  })
}

fn fit_at_tunnel(railway: Railway, route: Route, is_whole: Bool) -> Fit {
  last = railway.track.at(railway.track.size() - 1)
  if is_at_tunnel(last, railway.exit) { return :fits }
  if is_whole { return :misses_tunnel(last.z - railway.exit.z) }

  // A piece that's too low runs into the wall below the tunnel, and its height is the thing to say.
  shortfall = railway.exit.z - railway.railhead().z - route.spots.size * steepest_rise
  if shortfall > 0 { :misses_tunnel(-shortfall) } else { :hits_rock }
}

pub fn Piece.route_from(self, railway: Railway, valley: Valley) -> Route {
  var route = Route(railway.railhead(), heading_at_railhead(railway, valley))
  match @shape {
    :line(through) => {
      for target in through { route.pass(target) }
      if through.last() is some(target) { route.reach(target) }
    }
    :coil(center, radius) => route.coil(center, radius)
    :to_tunnel(through) => {
      for target in through { route.pass(target) }
      route.enter(valley.exit.at, valley.exit.inward)
    }
  }

  route
}

pub fn heading_at_railhead(railway: Railway, valley: Valley) -> F32 {
  if railway.opened == 1 { return valley.entrance.inward + pi }
  angle_of(on_map(railway.railhead()) - on_map(railway.track.at(railway.opened - 2)))
}

// The profile makes for this height as fast as the slope limit lets it. A coil is so long that it
// would be in the clouds if it climbed that steeply. Descend stops at the water, since lifting a
// profile from far under the ground is slow.
fn Piece.wished_height(self, start: Int, steps: Int) -> Int {
  match @grade {
    :descend => 0
    :level => start
    :climb => start + steps * if @shape is :coil(_, _) { 1 } else { steepest_rise }
    :aim(meters) => meters * 100
  }
}

// The last turn climbs clear of the inner rings, so that the next piece can leave over them. This
// comes after any bridges, which may have lifted those rings. Returns where the ramp begins.
fn ramp_out_of_coil(edit profile: Profile) -> Size {
  last = profile.points.size - 1
  summit = profile.points[last / 2..].map(point => Int(point.z)).max() else return 0
  profile.raise(last, min(summit + headroom + 100, profile.highest_at(last)))
}
