// Chooses a height for each spot of a route. This only proposes heights: the track itself refuses
// any step that's too steep.
import ../rules/point { Point, headroom, steepest_rise }
import ../rules/railway { Railway }

part proofs/grading

// No pier is built higher than this, in centimeters.
pub const cloud_line = 30_000

// When rock is in the way, the track stops this many steps short, to leave room to turn.
const turning_room = 25

// `start` is the railhead's height. If there's an `end`, nothing is raised so high that it couldn't
// come down to that.
pub type Profile {
  pub readonly points: List<Point>,
  pub readonly start: Int,
  pub readonly end: Int?,
}

// Keeps as near to the `wished` height of each step as the ground allows, and leaves out whatever
// comes after ground that's too high to climb to.
pub fn Profile.new(
  spots: [Point],
  lowest: [Int],
  start: Int,
  end: Int?,
  wished: fn(Int) -> Int,
) -> Profile {
  // A piece is whole unless it comes to rock, and then it stops just 25 steps before the first.
  claim match range_list(0, lowest.size).first_where(step => is_rock(lowest, start, step)) {
    some(rock) => result.points.size == max(rock - 25, 0)
    none => result.points.size == lowest.size
  }

  claim every step, point in result.points { point.x == spots[step].x and point.y == spots[step].y }

  spec has_aim = spots.size > 0 and every steps in 1..=spots.size { wished(steps) == wished(1) }
  claim if has_aim {
    keeps_to_aim(result.points, lowest, start, min(wished(1), 30_000))
  }

  size = steps_before_rock(lowest, start)
  var points = List<Point>(), height = start
  for step, spot in spots[..size] {
    invariant points.size == step
    invariant if has_aim { height == aimed_height(start, min(wished(1), 30_000), step) }
    invariant if has_aim {
      every at, point in points {
        point.z == aimed_height(start, min(wished(1), 30_000), at + 1)
      }
    }

    height += (min(wished(step + 1), cloud_line) - height).clamp(-steepest_rise, steepest_rise)
    points.push(Point { ..spot, z: height })
  }

  var profile = Profile { points, start, end }
  for step in 0..size { _ = profile.raise(step, lowest[step]) }
  profile
}

// The height after so many steps of 16 cm toward `aim`, and none past it.
pub spec fn aimed_height(start: Int, aim: Int, steps: Int) -> Int {
  if aim >= start { min(start + 16 * steps, aim) } else { max(start - 16 * steps, aim) }
}

// Whether each point is on the quickest way to `aim`, or else above it, on a ramp that just clears
// the ground at some step.
pub spec fn keeps_to_aim(points: [Point], lowest: [Int], start: Int, aim: Int) -> Bool {
  points.size <= lowest.size and every step, point in points {
    point.z == aimed_height(start, aim, step + 1)
      or (point.z > aimed_height(start, aim, step + 1)
        and any other in 0..points.size { point.z == lowest[other] - 16 * (step - other).abs() })
  }
}

// Whether the ground at this step is above the clouds, or too high to reach at 16 cm a step.
spec fn is_rock(lowest: [Int], start: Int, step: Int) -> Bool {
  lowest[step] > 30_000 or lowest[step] > start + 16 * (step + 1)
}

fn steps_before_rock(lowest: [Int], start: Int) -> Size {
  for step, height in lowest {
    if height > highest_after(start, step + 1) { return max(step - turning_room, 0) }
  }

  lowest.size
}

fn highest_after(start: Int, steps: Int) -> Int { min(start + steps * steepest_rise, cloud_line) }

pub fn Profile.highest_at(self, step: Int) -> Int {
  steps_left = @points.size - 1 - step
  min(highest_after(@start, step + 1), highest_after(@end else cloud_line, steps_left))
}

// Lifts one step to at least this height, with a ramp on each side. Returns where the ramp begins.
pub fn Profile.raise(edit self, step: Size, height: Int) -> Size {
  claim @points.size == old @points.size
  claim result <= step
    and every at in 0..min(result, @points.size) { @points[at] == (old @points)[at] }
  claim every at, point in @points {
    point == (old @points)[at]
      or (point == Point { ..(old @points)[at], z: point.z }
        and (old @points)[at].z < point.z == height - 16 * (at - step).abs())
  }

  var ahead = step, behind = step
  while ahead < @points.size and @lift(ahead, height - (ahead - step) * steepest_rise) {
    ahead += 1
  }

  while behind > 0 and @lift(behind - 1, height - (step - behind + 1) * steepest_rise) {
    behind -= 1
  }

  behind
}

fn Profile.lift(edit self, step: Size, height: Int) -> Bool {
  if @points[step].z >= height { return false }
  @points[step].z = height
  true
}

// Drafts the profile from one step on, and keeps the railway's draft of the earlier steps. With
// `bridges`, wherever the engine would meet a wagon, it goes back and ramps up over it if there's
// room to.
pub fn Profile.draft_on(edit self, edit railway: Railway, bridges: Bool, from: Size = 0) {
  claim railway.is_the_same_but_for_the_draft(old railway)

  spec were_earlier_steps_drafted = (old self).has_drafted(old railway, from)
  claim if were_earlier_steps_drafted { railway.drafted() == @points }

  claim @points.size == old @points.size
    and every at, point in @points { point.z >= (old @points)[at].z }
  claim if not bridges { @points == old @points }

  // However many ramps it takes, it never leaves a meeting that one could clear.
  spec were_earlier_steps_bridged =
    bridges and were_earlier_steps_drafted and (old self).has_bridged(old railway, from)
  claim if were_earlier_steps_bridged { @has_bridged(railway, @points.size) }

  // One ramp can get in the way of another. But each lifts a step, and none goes above the clouds,
  // so this comes to an end.
  var step = from
  railway.erase_draft(keep: from)
  while step < @points.size {
    invariant if were_earlier_steps_drafted {
      @has_drafted(railway, step) and railway.drafted().size == step
    }

    invariant if were_earlier_steps_bridged { @has_bridged(railway, step) }

    spec (before, reached) = (railway, step)
    step = @draft_step(edit railway, step, bridges)
    proof kept_steps_stay_bridged(self, before, railway, min(step, reached))
  }
}

// Returns the step to draft next, which is the foot of the ramp if this one needed a bridge.
fn Profile.draft_step(edit self, edit railway: Railway, step: Size, bridges: Bool) -> Size {
  claim railway.is_the_same_but_for_the_draft(old railway)
  claim if (old railway).drafted().size == step {
    railway.starts_like(old railway, railway.opened + min(step, result))
  }

  if not railway.draft(@points[step]) { panic("The track refused a step that was planned.") }
  if bridges and height_to_clear(railway) is some(height) and height <= @highest_at(step) {
    foot = @raise(step, height)
    railway.erase_draft(keep: foot)
    return foot
  }

  step + 1
}

// How high the last point of the draft would have to be to pass over the wagon that's in its way.
fn height_to_clear(railway: Railway) -> Int? {
  place = railway.track.size() - 1
  wagon = try railway.track.forecasts[place]

  // On so short a loop, the ramp would lift the wagon too.
  if wagon * steepest_rise < headroom { return none }
  railway.track.at(place - wagon).z + headroom
}

// Whether the railway's draft begins with so many of the profile's steps.
spec fn Profile.has_drafted(self, railway: Railway, steps: Int) -> Bool {
  steps <= @points.size
    and steps <= railway.drafted().size
    and every at in 0..steps { railway.track.at(railway.opened + at) == @points[at] }
}

// Whether the first so many steps of the draft leave no meeting that a ramp could clear.
pub spec fn Profile.has_bridged(self, railway: Railway, steps: Int) -> Bool {
  every step in 0..steps { not could_bridge(railway, step, @highest_at(step)) }
}

// Whether the engine would meet a wagon at this step of the draft, and could pass 5 m over it
// without going above `highest`. That takes a loop of 32 steps or more.
pub spec fn could_bridge(railway: Railway, step: Int, highest: Int) -> Bool {
  place = railway.opened + step
  railway.track.forecasts[place] is some(wagon)
    and wagon >= 32
    and railway.track.at(place - wagon).z + 500 <= highest
}
