// A piece of track as the player asks for it, and the draft that comes of it.
import math { pi }
import shading { Vec2 }
import ../rules/point { Point, headroom, steepest_rise }
import ../rules/railway { Railway, is_at_tunnel }
import ../valley { Valley, on_map }
import ./grading { Profile, aimed_height, could_bridge, keeps_to_aim }
import ./route { Route, angle_of }

part proofs/piece

// There are rails for three times the length of the train.
pub const most_places = 60_000

pub type AimHeight = Int where 1 <= it <= 300
pub type Grade = descend | level | climb | aim(meters: AimHeight)

pub type Shape =
  | line(through: List<Vec2>)
  | coil(center: Vec2, radius: F32)
  | to_tunnel(through: List<Vec2>)

// Without `bridges`, the piece crosses other track wherever its grade happens to take it.
pub data Piece { shape: Shape, grade: Grade = :level, bridges: Bool = true }

// A piece that misses the tunnel arrives this many centimeters too high, or too low if it's
// negative.
pub type Fit = fits | hits_rock | misses_tunnel(by: Int) | out_of_rails

// A draft that's refused is drawn and explained, but it can't be laid, so it counts for nothing.
pub fn Fit.is_refused(self) -> Bool { self is :misses_tunnel(_) }

// Replaces the railway's draft with this piece, or with as much of it as fits.
pub fn Piece.draft_on(self, edit railway: Railway, valley: Valley) -> Fit {
  claim railway.is_the_same_but_for_the_draft(old railway)

  spec is_for_tunnel = @shape is :to_tunnel(_)
  claim if is_for_tunnel and result == :fits {
    is_at_tunnel(railway.track.at(railway.track.size() - 1), railway.exit)
      and railway.track.size() > railway.opened
  }

  // Nothing but the ground takes an aimed line that has no bridges off the quickest way.
  claim if @grade is :aim(meters) and @shape is :line(_) and not @bridges {
    is_aimed(railway.drafted(), valley, railway.railhead().z, meters)
  }

  // Bridges and a coil's last turn only lift it.
  claim is_for_tunnel or @is_never_below_level_or_aim(railway.drafted(), railway.railhead().z)
  claim if @bridges and not is_for_tunnel { bridges_all_it_can(railway) }

  match @shape {
    :line(_) => @draft_at_grade(edit railway, valley)
    :coil(_, _) => @draft_coil(edit railway, valley)
    :to_tunnel(_) => @draft_to_tunnel(edit railway, valley)
  }
}

// ## Routes

pub fn Piece.route_from(self, railway: Railway, valley: Valley) -> Route {
  var route = Route(railway.railhead(), heading_at_railhead(railway, valley))
  match @shape {
    :line(through) => {
      for target in through { route.pass(target) }
      if through.last() is some(target) { route.reach(target) }
    }
    :coil(center, radius) => route.coil(center, radius)
    :to_tunnel(through) => {
      for target in through { route.pass(target) }
      route.enter(valley.exit.at, valley.exit.inward)
    }
  }

  route
}

pub fn heading_at_railhead(railway: Railway, valley: Valley) -> F32 {
  if railway.opened == 1 { return valley.entrance.inward + pi }
  angle_of(on_map(railway.railhead()) - on_map(railway.track.at(railway.opened - 2)))
}

fn has_rails_for(route: Route, railway: Railway) -> Bool {
  not railway.is_through() and railway.opened + route.spots.size <= most_places
}

// The lowest that the track can be at each spot.
fn ground_under(route: Route, valley: Valley) -> List<Int> {
  route.spots.map(spot => valley.land.lowest_track(on_map(spot)))
}

// ## Lines and coils, which keep to a grade

fn Piece.draft_at_grade(self, edit railway: Railway, valley: Valley) -> Fit {
  claim railway.is_the_same_but_for_the_draft(old railway)
  claim if @bridges { bridges_all_it_can(railway) }
  claim @is_never_below_level_or_aim(railway.drafted(), railway.railhead().z)

  railway.erase_draft()
  route = @route_from(railway, valley)
  if not has_rails_for(route, railway) { return :out_of_rails }

  var profile = @profile_at_grade(route, railway, valley)
  is_whole = profile.points.size == route.spots.size
  profile.draft_on(edit railway, @bridges)
  if @shape is :coil(_, _) and is_whole {
    foot = ramp_out_of_coil(edit profile)
    profile.draft_on(edit railway, @bridges, from: foot)
  }

  prove if @bridges { profile.has_bridged(railway, railway.drafted().size) }
  if is_whole { :fits } else { :hits_rock }
}

fn Piece.profile_at_grade(self, route: Route, railway: Railway, valley: Valley) -> Profile {
  claim if @grade is :aim(meters) {
    is_aimed(result.points, valley, railway.railhead().z, meters)
  }

  claim @is_never_below_level_or_aim(result.points, railway.railhead().z)
  claim result.start == railway.railhead().z and result.end is none

  start = railway.railhead().z
  Profile(
    route.spots,
    ground_under(route, valley),
    start,
    none,
    steps => @wished_height(start, steps),
  )
}

// The profile makes for this height as fast as the slope limit lets it. A coil is so long that it
// would be in the clouds if it climbed that steeply. Descend stops at the water, since lifting a
// profile from far under the ground is slow.
fn Piece.wished_height(self, start: Int, steps: Int) -> Int {
  match @grade {
    :descend => 0
    :level => start
    :climb => start + steps * if @shape is :coil(_, _) { 1 } else { steepest_rise }
    :aim(meters) => meters * 100
  }
}

// The last turn climbs clear of the inner rings, so that the next piece can leave over them. This
// comes after any bridges, which may have lifted those rings. Returns where the ramp begins.
fn ramp_out_of_coil(edit profile: Profile) -> Size {
  last = profile.points.size - 1
  summit = profile.points[last / 2..].map(point => Int(point.z)).max() else return 0
  profile.raise(last, min(summit + headroom + 100, profile.highest_at(last)))
}

// A lower coil can end up higher: it may have to climb over its own track where a level one would
// pass under. So one that's coming down stays level, if only that keeps it clear.
fn Piece.draft_coil(self, edit railway: Railway, valley: Valley) -> Fit {
  if not (@bridges and @grade.comes_down_from(railway.railhead().z)) {
    return @draft_at_grade(edit railway, valley)
  }

  var level = copy railway
  fit = @draft_at_grade(edit railway, valley)
  if is_clear(railway) { return fit }
  level_fit = Piece { ..self, grade: :level }.draft_at_grade(edit level, valley)
  if not is_clear(level) { return fit }
  railway = level
  level_fit
}

fn Grade.comes_down_from(self, height: Int) -> Bool {
  self == :descend or (self is :aim(meters) and meters * 100 < height)
}

// Whether the draft has no meeting of its own.
fn is_clear(railway: Railway) -> Bool {
  claim result == every place in railway.opened..railway.track.size() {
    railway.track.forecasts[place] is none
  }

  railway.track.forecasts[railway.opened..].all(forecast => forecast is none)
}

// ## The piece for the far tunnel

// It ignores its grade, and makes for the tunnel's height at an even slope.
fn Piece.draft_to_tunnel(self, edit railway: Railway, valley: Valley) -> Fit {
  railway.erase_draft()
  route = @route_from(railway, valley)
  if not has_rails_for(route, railway) { return :out_of_rails }

  var profile = profile_to_tunnel(route, railway, valley)
  profile.draft_on(edit railway, @bridges)
  fit_at_tunnel(railway, route, is_whole: profile.points.size == route.spots.size)
}

fn profile_to_tunnel(route: Route, railway: Railway, valley: Valley) -> Profile {
  claim result.start == railway.railhead().z and result.end == Int(railway.exit.z)

  (start, end) = (railway.railhead().z, Int(railway.exit.z))
  Profile(
    route.spots,
    ground_under(route, valley),
    start,
    end,
    steps => start + (end - start) * steps / route.spots.size,
  )
}

fn fit_at_tunnel(railway: Railway, route: Route, is_whole: Bool) -> Fit {
  last = railway.track.at(railway.track.size() - 1)
  if is_at_tunnel(last, railway.exit) { return :fits }
  if is_whole { return :misses_tunnel(last.z - railway.exit.z) }

  // A piece that's too low runs into the wall below the tunnel, and its height is the thing to say.
  shortfall = railway.exit.z - railway.railhead().z - route.spots.size * steepest_rise
  if shortfall > 0 { :misses_tunnel(-shortfall) } else { :hits_rock }
}

// ## What the claims mean

// Whether a meeting is left only for want of run-up, or of room below the clouds.
spec fn bridges_all_it_can(railway: Railway) -> Bool {
  every step in 0..railway.drafted().size {
    not could_bridge(railway, step, min(railway.railhead().z + 16 * (step + 1), 30_000))
  }
}

// Level and Aim each make for one height. Whether no point is below the quickest way there, which
// is taken to be so with any other grade.
spec fn Piece.is_never_below_level_or_aim(self, points: [Point], start: Int) -> Bool {
  aim = match @grade {
    :aim(meters) => meters * 100
    :level => min(start, 30_000)
    :descend | :climb => return true
  }

  every step, point in points { point.z >= aimed_height(start, aim, step + 1) }
}

spec fn is_aimed(points: [Point], valley: Valley, start: Int, meters: Int) -> Bool {
  lowest = points.map(point => valley.land.lowest_track(on_map(point)))
  keeps_to_aim(points, lowest, start, meters * 100)
}
